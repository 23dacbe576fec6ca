# A change can be undone after a crash, but not while the server is down.
device a
device b
set a rate 5
set a rate 50
crash server
undo a
undo b
set a rate 500
restart server
crash a
undo a
restart a
sync a
show
