# An undo warns of a change that was sent, though it hasn't arrived, and of no other.
device a
group g
assign a g
set a high 8
sync a
set a low 1 high 80
wake a
deliver a 6
undo a
deliver a 7
sync a
set a high 7
set g high 80
reset a
undo a
