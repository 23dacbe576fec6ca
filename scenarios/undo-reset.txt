# A change can be undone after a factory reset.
device a
set a rate 5
sync a
sleep a
set a rate 50
reset a
undo a
sync a
show
