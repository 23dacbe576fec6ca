a: operator sets rate=5: wants v1 [rate=5]
a: wakes; sends #1 hello(99ec5f36cb75f2b4)
a: delivery of #1 hello(99ec5f36cb75f2b4): server issues an epoch; sends #2 welcome(99ec5f36cb75f2b4, epoch 1)
a: delivery of #2 welcome(99ec5f36cb75f2b4, epoch 1): device joins; sends #3 report(epoch 1, v0)
a: delivery of #3 report(epoch 1, v0): server records it; sends #4 update(epoch 1, v1)
a: delivery of #4 update(epoch 1, v1): device applies it; sends #5 report(epoch 1, v1)
a: delivery of #5 report(epoch 1, v1): server records it
server: restarts
a: restarts; sends #6 report(epoch 1, v1)
a: crashes
a: is factory reset; sends #7 hello(1a5f849d4933e6e0)
server: crashes
a: wakes; sends #8 hello(1a5f849d4933e6e0)
a: delivery of #8 hello(1a5f849d4933e6e0): fails, the server is down
device  power  in sync  desired  reported     running
a       awake  no       v1       epoch 1, v1  v0 []
server: restarts
a: wakes; sends #9 hello(1a5f849d4933e6e0)
a: delivery of #9 hello(1a5f849d4933e6e0): server issues an epoch; sends #10 welcome(1a5f849d4933e6e0, epoch 2)
a: delivery of #10 welcome(1a5f849d4933e6e0, epoch 2): device joins; sends #11 report(epoch 2, v0)
a: delivery of #11 report(epoch 2, v0): server records it; sends #12 update(epoch 2, v1)
a: delivery of #12 update(epoch 2, v1): device applies it; sends #13 report(epoch 2, v1)
a: delivery of #13 report(epoch 2, v1): server records it
device  power  in sync  desired  reported     running
a       awake  yes      v1       epoch 2, v1  v1 [rate=5]
