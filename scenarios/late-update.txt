# The device takes rate=60, which reaches it as message #4.
device porch
set porch rate 60
sync porch

# The operator changes the rate, the device is reset, and a late copy of #4 turns up.
set porch rate 30
reset porch
deliver porch 4
show

sync porch
show
