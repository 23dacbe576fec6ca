a: operator sets high=8: wants v1 [high=8]
a: wakes; sends #1 hello(99ec5f36cb75f2b4)
a: delivery of #1 hello(99ec5f36cb75f2b4): server issues an epoch; sends #2 welcome(99ec5f36cb75f2b4, epoch 1)
a: delivery of #2 welcome(99ec5f36cb75f2b4, epoch 1): device joins; sends #3 report(epoch 1, v0)
a: delivery of #3 report(epoch 1, v0): server records it; sends #4 update(epoch 1, v1)
a: delivery of #4 update(epoch 1, v1): device applies it; sends #5 report(epoch 1, v1)
a: delivery of #5 report(epoch 1, v1): server records it
a: sleeps
a: operator sets high=80: wants v2 [high=80]
a: delivery of #5 report(epoch 1, v1): server knew that; sends #6 update(epoch 1, v2)
a: operator undoes its last change (set high=80): wants v3 [high=8]; the change was already sent
a: wakes; sends #7 report(epoch 1, v1)
a: delivery of #6 update(epoch 1, v2): device applies it; sends #8 report(epoch 1, v2)
a: delivery of #8 report(epoch 1, v2): server records it; sends #9 update(epoch 1, v3)
a: delivery of #9 update(epoch 1, v3): device applies it; sends #10 report(epoch 1, v3)
a: delivery of #10 report(epoch 1, v3): server records it
a: delivery of #6 update(epoch 1, v2): device ignores it as nothing new
device  power  in sync  desired  reported     running
a       awake  yes      v3       epoch 1, v3  v3 [high=8]
