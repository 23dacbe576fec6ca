# Any node can be restarted while it's up, and a device can be reset while it's down.
device a
set a rate 5
sync a
restart server
restart a
crash a
reset a
crash server
sync a
show
restart server
sync a
show
