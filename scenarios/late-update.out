porch: operator sets rate=60: wants v1 [rate=60]
porch: wakes; sends #1 hello(99ec5f36cb75f2b4)
porch: delivery of #1 hello(99ec5f36cb75f2b4): server issues an epoch; sends #2 welcome(99ec5f36cb75f2b4, epoch 1)
porch: delivery of #2 welcome(99ec5f36cb75f2b4, epoch 1): device joins; sends #3 report(epoch 1, v0)
porch: delivery of #3 report(epoch 1, v0): server records it; sends #4 update(epoch 1, v1)
porch: delivery of #4 update(epoch 1, v1): device applies it; sends #5 report(epoch 1, v1)
porch: delivery of #5 report(epoch 1, v1): server records it
porch: operator sets rate=30: wants v2 [rate=30]
porch: is factory reset; sends #6 hello(bf6e1f784956452a)
porch: delivery of #4 update(epoch 1, v1): device ignores it as meant for its past self
device  power  in sync  desired  reported     running
porch   awake  no       v2       epoch 1, v1  v0 []
porch: wakes; sends #7 hello(bf6e1f784956452a)
porch: delivery of #7 hello(bf6e1f784956452a): server issues an epoch; sends #8 welcome(bf6e1f784956452a, epoch 2)
porch: delivery of #8 welcome(bf6e1f784956452a, epoch 2): device joins; sends #9 report(epoch 2, v0)
porch: delivery of #9 report(epoch 2, v0): server records it; sends #10 update(epoch 2, v2)
porch: delivery of #10 update(epoch 2, v2): device applies it; sends #11 report(epoch 2, v2)
porch: delivery of #11 report(epoch 2, v2): server records it
device  power  in sync  desired  reported     running
porch   awake  yes      v2       epoch 2, v2  v2 [rate=30]
