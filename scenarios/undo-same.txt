# A change that alters no desired setting still makes a version, and is the one that's undone.
device a
group g
assign a g
set g high 8
set a high 8
sync a
undo a
show g
set a low 2
set a low 2
undo a
undo a
show g
