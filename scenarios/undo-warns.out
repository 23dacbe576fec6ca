a: operator assigns it to g: still wants v0 []
a: operator sets high=8: wants v1 [high=8]
a: wakes; sends #1 hello(99ec5f36cb75f2b4)
a: delivery of #1 hello(99ec5f36cb75f2b4): server issues an epoch; sends #2 welcome(99ec5f36cb75f2b4, epoch 1)
a: delivery of #2 welcome(99ec5f36cb75f2b4, epoch 1): device joins; sends #3 report(epoch 1, v0)
a: delivery of #3 report(epoch 1, v0): server records it; sends #4 update(epoch 1, v1)
a: delivery of #4 update(epoch 1, v1): device applies it; sends #5 report(epoch 1, v1)
a: delivery of #5 report(epoch 1, v1): server records it
a: operator sets low=1 high=80: wants v2 [high=80 low=1]
a: wakes; sends #6 report(epoch 1, v1)
a: delivery of #6 report(epoch 1, v1): server knew that; sends #7 update(epoch 1, v2)
a: operator undoes its last change (set low=1 high=80): wants v3 [high=8]; the change was already sent
a: delivery of #7 update(epoch 1, v2): device applies it; sends #8 report(epoch 1, v2)
a: wakes; sends #9 report(epoch 1, v2)
a: delivery of #9 report(epoch 1, v2): server records it; sends #10 update(epoch 1, v3)
a: delivery of #10 update(epoch 1, v3): device applies it; sends #11 report(epoch 1, v3)
a: delivery of #11 report(epoch 1, v3): server records it
a: operator sets high=7: wants v4 [high=7]
g: operator sets high=80: has [high=80]
a: still wants v4 [high=7]
a: is factory reset; sends #12 hello(bf6e1f784956452a)
a: operator undoes its last change (set high=7): wants v3 [high=8]
