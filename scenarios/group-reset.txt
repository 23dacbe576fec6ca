# A device is moved and then reset, and its first group's update arrives late.
device a
group cold
group warm
set cold low 2
set cold high 8
set warm low 15
set a rate 5
assign a cold
sync a
assign a warm
sync a
reset a
show warm
deliver a 4
deliver a 9
deliver a 10
deliver a 11
deliver a 4
deliver a 8
show warm
deliver a 12
deliver a 13
show warm
show
