# A mistake hides a group's change, and then a move. Each undo uncovers what the group has now.
device a
group cold
group warm
set cold high 8
set warm high 30
assign a cold
set a high 80
set cold high 6
undo a
set a high 60
assign a warm
undo a
show warm
