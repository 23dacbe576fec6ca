cold: operator sets low=2: has [low=2]
cold: operator sets high=8: has [high=8 low=2]
warm: operator sets low=15: has [low=15]
a: operator sets rate=5: wants v1 [rate=5]
a: operator assigns it to cold: wants v2 [high=8 low=2 rate=5]
a: wakes; sends #1 hello(99ec5f36cb75f2b4)
a: delivery of #1 hello(99ec5f36cb75f2b4): server issues an epoch; sends #2 welcome(99ec5f36cb75f2b4, epoch 1)
a: delivery of #2 welcome(99ec5f36cb75f2b4, epoch 1): device joins; sends #3 report(epoch 1, v0)
a: delivery of #3 report(epoch 1, v0): server records it; sends #4 update(epoch 1, v2)
a: delivery of #4 update(epoch 1, v2): device applies it; sends #5 report(epoch 1, v2)
a: delivery of #5 report(epoch 1, v2): server records it
a: operator assigns it to warm: wants v3 [low=15 rate=5]
a: wakes; sends #6 report(epoch 1, v2)
a: delivery of #6 report(epoch 1, v2): server knew that; sends #7 update(epoch 1, v3)
a: delivery of #7 update(epoch 1, v3): device applies it; sends #8 report(epoch 1, v3)
a: delivery of #8 report(epoch 1, v3): server records it
a: is factory reset; sends #9 hello(bf6e1f784956452a)
warm: has [low=15], confirmed by 1 of 1
a: confirmed v3 [low=15 rate=5], own [rate=5]
a: delivery of #4 update(epoch 1, v2): device ignores it as meant for its past self
a: delivery of #9 hello(bf6e1f784956452a): server issues an epoch; sends #10 welcome(bf6e1f784956452a, epoch 2)
a: delivery of #10 welcome(bf6e1f784956452a, epoch 2): device joins; sends #11 report(epoch 2, v0)
a: delivery of #11 report(epoch 2, v0): server records it; sends #12 update(epoch 2, v3)
a: delivery of #4 update(epoch 1, v2): device ignores it as meant for its past self
a: delivery of #8 report(epoch 1, v3): server ignores it as stale
warm: has [low=15], confirmed by 0 of 1
a: awaits v3 [low=15 rate=5], own [rate=5]
a: delivery of #12 update(epoch 2, v3): device applies it; sends #13 report(epoch 2, v3)
a: delivery of #13 report(epoch 2, v3): server records it
warm: has [low=15], confirmed by 1 of 1
a: confirmed v3 [low=15 rate=5], own [rate=5]
device  power  in sync  desired  reported     running
a       awake  yes      v3       epoch 2, v3  v3 [low=15 rate=5]
