# A sensor sleeps through a mistake, so the undo costs it nothing.
device a
group cold
assign a cold
set cold low 2 high 8
sync a
sleep a
set a high 80
show cold
undo a
show cold
show
sync a
set cold high 6
sync a
