# A move only makes a new version if the desired settings come out different.
device a
group cold
group cool
group warm
set cold low 2 high 8
set cool high 8 low 2
set warm low 15
set a rate 5
unassign a
assign a cold
assign a cold
assign a cool
set cold low 0
assign a warm
show cold
show warm
unassign a
