# A group's change waits for each member, and `show cold` says who hasn't confirmed it.
group cold
device a
device b
device c
assign b cold
assign a cold
set b low 1 high 9
set cold low 2 high 8
show cold
sync a
show cold
set cold rate 60
show cold
show
