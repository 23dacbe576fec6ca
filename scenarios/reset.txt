# Messages from before a factory reset turn up after it.
device porch
set porch rate 60
sync porch

# The device takes v2, but its report, #8, is held up.
set porch rate 30
wake porch
deliver porch 6
deliver porch 7

# The device forgets everything. Its old welcome and the update to v1 arrive again.
reset porch
deliver porch 2
deliver porch 4

# It joins again and reports that it's blank, while the server survives a crash.
deliver porch 9
crash server
restart server
deliver porch 10
deliver porch 11

# If the server believed #8, it would think that this blank device had v2.
deliver porch 8
deliver porch 4
show

sync porch
show
