# An undo takes back one whole change to one device, and goes no further.
device a
device b
undo a
set a low 1 high 9
set a high 90 rate 5
set b rate 7
undo a
undo a
clear a low high
undo a
set a rate 6
sync a
show
