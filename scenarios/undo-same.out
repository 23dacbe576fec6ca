a: operator assigns it to g: still wants v0 []
g: operator sets high=8: has [high=8]
a: wants v1 [high=8]
a: operator sets high=8: wants v2 [high=8]
a: wakes; sends #1 hello(99ec5f36cb75f2b4)
a: delivery of #1 hello(99ec5f36cb75f2b4): server issues an epoch; sends #2 welcome(99ec5f36cb75f2b4, epoch 1)
a: delivery of #2 welcome(99ec5f36cb75f2b4, epoch 1): device joins; sends #3 report(epoch 1, v0)
a: delivery of #3 report(epoch 1, v0): server records it; sends #4 update(epoch 1, v2)
a: delivery of #4 update(epoch 1, v2): device applies it; sends #5 report(epoch 1, v2)
a: delivery of #5 report(epoch 1, v2): server records it
a: operator undoes its last change (set high=8): wants v2 [high=8]; the change was already sent
g: has [high=8], confirmed by 1 of 1
a: confirmed v2 [high=8], own []
a: operator sets low=2: wants v3 [high=8 low=2]
a: operator sets low=2: wants v4 [high=8 low=2]
a: operator undoes its last change (set low=2): wants v3 [high=8 low=2]
a: operator undoes its last change: fails, there is nothing to undo
g: has [high=8], confirmed by 0 of 1
a: awaits v3 [high=8 low=2], own [low=2]
