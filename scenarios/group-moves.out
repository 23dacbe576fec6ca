cold: operator sets low=2 high=8: has [high=8 low=2]
cool: operator sets high=8 low=2: has [high=8 low=2]
warm: operator sets low=15: has [low=15]
a: operator sets rate=5: wants v1 [rate=5]
a: operator unassigns it: still wants v1 [rate=5]
a: operator assigns it to cold: wants v2 [high=8 low=2 rate=5]
a: operator assigns it to cold: still wants v2 [high=8 low=2 rate=5]
a: operator assigns it to cool: still wants v2 [high=8 low=2 rate=5]
cold: operator sets low=0: has [high=8 low=0]
a: operator assigns it to warm: wants v3 [low=15 rate=5]
cold: has [high=8 low=0], confirmed by 0 of 0
warm: has [low=15], confirmed by 0 of 1
a: awaits v3 [low=15 rate=5], own [rate=5]
a: operator unassigns it: wants v4 [rate=5]
