a: operator sets rate=5: wants v1 [rate=5]
a: operator sets rate=50: wants v2 [rate=50]
server: crashes
a: operator undoes its last change: fails, the server is down
b: operator undoes its last change: fails, the server is down
a: operator sets rate=500: fails, the server is down
server: restarts
a: crashes
a: operator undoes its last change (set rate=50): wants v1 [rate=5]
a: restarts; sends #1 hello(1a5f849d4933e6e0)
a: wakes; sends #2 hello(1a5f849d4933e6e0)
a: delivery of #2 hello(1a5f849d4933e6e0): server issues an epoch; sends #3 welcome(1a5f849d4933e6e0, epoch 1)
a: delivery of #3 welcome(1a5f849d4933e6e0, epoch 1): device joins; sends #4 report(epoch 1, v0)
a: delivery of #4 report(epoch 1, v0): server records it; sends #5 update(epoch 1, v1)
a: delivery of #5 update(epoch 1, v1): device applies it; sends #6 report(epoch 1, v1)
a: delivery of #6 report(epoch 1, v1): server records it
device  power   in sync  desired  reported     running
a       awake   yes      v1       epoch 1, v1  v1 [rate=5]
b       asleep  no       v0       nothing      v0 []
