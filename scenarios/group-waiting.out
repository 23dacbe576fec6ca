b: operator assigns it to cold: still wants v0 []
a: operator assigns it to cold: still wants v0 []
b: operator sets low=1 high=9: wants v1 [high=9 low=1]
cold: operator sets low=2 high=8: has [high=8 low=2]
a: wants v1 [high=8 low=2]
b: still wants v1 [high=9 low=1]
cold: has [high=8 low=2], confirmed by 0 of 2
a: awaits v1 [high=8 low=2], own []
b: awaits v1 [high=9 low=1], own [high=9 low=1]
a: wakes; sends #1 hello(99ec5f36cb75f2b4)
a: delivery of #1 hello(99ec5f36cb75f2b4): server issues an epoch; sends #2 welcome(99ec5f36cb75f2b4, epoch 1)
a: delivery of #2 welcome(99ec5f36cb75f2b4, epoch 1): device joins; sends #3 report(epoch 1, v0)
a: delivery of #3 report(epoch 1, v0): server records it; sends #4 update(epoch 1, v1)
a: delivery of #4 update(epoch 1, v1): device applies it; sends #5 report(epoch 1, v1)
a: delivery of #5 report(epoch 1, v1): server records it
cold: has [high=8 low=2], confirmed by 1 of 2
a: confirmed v1 [high=8 low=2], own []
b: awaits v1 [high=9 low=1], own [high=9 low=1]
cold: operator sets rate=60: has [high=8 low=2 rate=60]
a: wants v2 [high=8 low=2 rate=60]
b: wants v2 [high=9 low=1 rate=60]
cold: has [high=8 low=2 rate=60], confirmed by 0 of 2
a: awaits v2 [high=8 low=2 rate=60], own []
b: awaits v2 [high=9 low=1 rate=60], own [high=9 low=1]
device  power   in sync  desired  reported     running
a       awake   no       v2       epoch 1, v1  v1 [high=8 low=2]
b       asleep  no       v2       nothing      v0 []
c       asleep  no       v0       nothing      v0 []
