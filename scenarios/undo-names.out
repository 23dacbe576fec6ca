a: operator sets high=8: wants v1 [high=8]
a: wakes; sends #1 hello(99ec5f36cb75f2b4)
a: delivery of #1 hello(99ec5f36cb75f2b4): server issues an epoch; sends #2 welcome(99ec5f36cb75f2b4, epoch 1)
a: delivery of #2 welcome(99ec5f36cb75f2b4, epoch 1): device joins; sends #3 report(epoch 1, v0)
a: delivery of #3 report(epoch 1, v0): server records it; sends #4 update(epoch 1, v1)
a: delivery of #4 update(epoch 1, v1): device applies it; sends #5 report(epoch 1, v1)
a: delivery of #5 report(epoch 1, v1): server records it
server: crashes
a: operator sets high=80: fails, the server is down
a: operator undoes its last change: fails, the server is down
server: restarts
a: operator undoes its last change (set high=8): wants v2 []; the change was already sent
a: operator sets low=2 high=8: wants v3 [high=8 low=2]
a: operator clears low high: wants v4 []
a: operator undoes its last change (clear low high): wants v3 [high=8 low=2]
a: operator undoes its last change: fails, there is nothing to undo
