a: operator assigns it to cold: still wants v0 []
cold: operator sets low=2: has [low=2]
a: wants v1 [low=2]
server: crashes
cold: operator sets low=3 high=9: fails, the server is down
cold: operator clears low: fails, the server is down
a: operator sets low=1 high=5: fails, the server is down
a: operator assigns it to warm: fails, the server is down
a: operator unassigns it: fails, the server is down
cold: has [low=2], confirmed by 0 of 1
a: awaits v1 [low=2], own []
server: restarts
warm: has [], confirmed by 0 of 0
cold: operator sets high=8: has [high=8 low=2]
a: wants v2 [high=8 low=2]
