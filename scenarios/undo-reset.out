a: operator sets rate=5: wants v1 [rate=5]
a: wakes; sends #1 hello(99ec5f36cb75f2b4)
a: delivery of #1 hello(99ec5f36cb75f2b4): server issues an epoch; sends #2 welcome(99ec5f36cb75f2b4, epoch 1)
a: delivery of #2 welcome(99ec5f36cb75f2b4, epoch 1): device joins; sends #3 report(epoch 1, v0)
a: delivery of #3 report(epoch 1, v0): server records it; sends #4 update(epoch 1, v1)
a: delivery of #4 update(epoch 1, v1): device applies it; sends #5 report(epoch 1, v1)
a: delivery of #5 report(epoch 1, v1): server records it
a: sleeps
a: operator sets rate=50: wants v2 [rate=50]
a: is factory reset; sends #6 hello(bf6e1f784956452a)
a: operator undoes its last change (set rate=50): wants v1 [rate=5]
a: wakes; sends #7 hello(bf6e1f784956452a)
a: delivery of #7 hello(bf6e1f784956452a): server issues an epoch; sends #8 welcome(bf6e1f784956452a, epoch 2)
a: delivery of #8 welcome(bf6e1f784956452a, epoch 2): device joins; sends #9 report(epoch 2, v0)
a: delivery of #9 report(epoch 2, v0): server records it; sends #10 update(epoch 2, v1)
a: delivery of #10 update(epoch 2, v1): device applies it; sends #11 report(epoch 2, v1)
a: delivery of #11 report(epoch 2, v1): server records it
device  power  in sync  desired  reported     running
a       awake  yes      v1       epoch 2, v1  v1 [rate=5]
