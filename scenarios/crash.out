a: operator sets rate=5: wants v1 [rate=5]
a: wakes; sends #1 hello(99ec5f36cb75f2b4)
a: delivery of #1 hello(99ec5f36cb75f2b4): server issues an epoch; sends #2 welcome(99ec5f36cb75f2b4, epoch 1)
a: sleeps
a: delivery of #2 welcome(99ec5f36cb75f2b4, epoch 1): fails, the device is asleep
a: crashes
a: crashes: fails, the device is down
a: sleeps: fails, the device is down
a: wakes: fails, the device is down
a: delivery of #2 welcome(99ec5f36cb75f2b4, epoch 1): fails, the device is down
device  power  in sync  desired  reported  running
a       down   no       v1       nothing   v0 []
a: restarts; sends #3 hello(bf6e1f784956452a)
a: delivery of #2 welcome(99ec5f36cb75f2b4, epoch 1): device ignores it as meant for its past self
a: wakes; sends #4 hello(bf6e1f784956452a)
a: delivery of #4 hello(bf6e1f784956452a): server issues an epoch; sends #5 welcome(bf6e1f784956452a, epoch 2)
a: delivery of #5 welcome(bf6e1f784956452a, epoch 2): device joins; sends #6 report(epoch 2, v0)
a: delivery of #6 report(epoch 2, v0): server records it; sends #7 update(epoch 2, v1)
a: delivery of #7 update(epoch 2, v1): device applies it; sends #8 report(epoch 2, v1)
a: delivery of #8 report(epoch 2, v1): server records it
device  power  in sync  desired  reported     running
a       awake  yes      v1       epoch 2, v1  v1 [rate=5]
