# While the server is down, changes and moves are refused whole.
device a
group cold
assign a cold
set cold low 2
crash server
group warm
set cold low 3 high 9
clear cold low
set a low 1 high 5
assign a warm
unassign a
show cold
restart server
show warm
set cold high 8
