# A move or a group's change leaves nothing to undo only if it makes a new version.
device a
group cold
set cold low 2
set a high 9
assign a cold
undo a
set a high 7
set cold low 3
undo a
set a high 70
assign a cold
set cold low 3
undo a
show cold
