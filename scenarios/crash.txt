# A welcome outlives the boot that asked for it.

device a
set a rate 5
wake a
deliver a 1
sleep a
deliver a 2
crash a
crash a
sleep a
sync a
deliver a 2
show

  # It draws a new nonce.
restart a
deliver a 2
sync a
show
