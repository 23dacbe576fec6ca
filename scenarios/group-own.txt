# A device's own settings hide its group's, even when they're equal, until they're cleared.
device a
group cold
set cold low 2 high 8
assign a cold
set a low 2
set cold low 3
set cold high 8
clear cold gain
show cold
clear a low high
clear cold low high
show cold
