a: operator undoes its last change: fails, there is nothing to undo
a: operator sets low=1 high=9: wants v1 [high=9 low=1]
a: operator sets high=90 rate=5: wants v2 [high=90 low=1 rate=5]
b: operator sets rate=7: wants v1 [rate=7]
a: operator undoes its last change (set high=90 rate=5): wants v1 [high=9 low=1]
a: operator undoes its last change: fails, there is nothing to undo
a: operator clears low high: wants v2 []
a: operator undoes its last change (clear low high): wants v1 [high=9 low=1]
a: operator sets rate=6: wants v2 [high=9 low=1 rate=6]
a: wakes; sends #1 hello(99ec5f36cb75f2b4)
a: delivery of #1 hello(99ec5f36cb75f2b4): server issues an epoch; sends #2 welcome(99ec5f36cb75f2b4, epoch 1)
a: delivery of #2 welcome(99ec5f36cb75f2b4, epoch 1): device joins; sends #3 report(epoch 1, v0)
a: delivery of #3 report(epoch 1, v0): server records it; sends #4 update(epoch 1, v2)
a: delivery of #4 update(epoch 1, v2): device applies it; sends #5 report(epoch 1, v2)
a: delivery of #5 report(epoch 1, v2): server records it
device  power   in sync  desired  reported     running
a       awake   yes      v2       epoch 1, v2  v2 [high=9 low=1 rate=6]
b       asleep  no       v1       nothing      v0 []
