# An undo names the change that it took back, which isn't a later one that was refused.
device a
set a high 8
sync a
crash server
set a high 80
undo a
restart server
undo a
set a low 2 high 8
clear a low high
undo a
undo a
