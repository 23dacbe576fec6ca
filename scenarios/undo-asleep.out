a: operator assigns it to cold: still wants v0 []
cold: operator sets low=2 high=8: has [high=8 low=2]
a: wants v1 [high=8 low=2]
a: wakes; sends #1 hello(99ec5f36cb75f2b4)
a: delivery of #1 hello(99ec5f36cb75f2b4): server issues an epoch; sends #2 welcome(99ec5f36cb75f2b4, epoch 1)
a: delivery of #2 welcome(99ec5f36cb75f2b4, epoch 1): device joins; sends #3 report(epoch 1, v0)
a: delivery of #3 report(epoch 1, v0): server records it; sends #4 update(epoch 1, v1)
a: delivery of #4 update(epoch 1, v1): device applies it; sends #5 report(epoch 1, v1)
a: delivery of #5 report(epoch 1, v1): server records it
a: sleeps
a: operator sets high=80: wants v2 [high=80 low=2]
cold: has [high=8 low=2], confirmed by 0 of 1
a: awaits v2 [high=80 low=2], own [high=80]
a: operator undoes its last change (set high=80): wants v1 [high=8 low=2]
cold: has [high=8 low=2], confirmed by 1 of 1
a: confirmed v1 [high=8 low=2], own []
device  power   in sync  desired  reported     running
a       asleep  yes      v1       epoch 1, v1  v1 [high=8 low=2]
a: wakes; sends #6 report(epoch 1, v1)
a: delivery of #6 report(epoch 1, v1): server knew that
cold: operator sets high=6: has [high=6 low=2]
a: wants v2 [high=6 low=2]
a: wakes; sends #7 report(epoch 1, v1)
a: delivery of #7 report(epoch 1, v1): server knew that; sends #8 update(epoch 1, v2)
a: delivery of #8 update(epoch 1, v2): device applies it; sends #9 report(epoch 1, v2)
a: delivery of #9 report(epoch 1, v2): server records it
