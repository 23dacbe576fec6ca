cold: operator sets low=2 high=8: has [high=8 low=2]
a: operator assigns it to cold: wants v1 [high=8 low=2]
a: operator sets low=2: wants v2 [high=8 low=2]
cold: operator sets low=3: has [high=8 low=3]
a: still wants v2 [high=8 low=2]
cold: operator sets high=8: has [high=8 low=3]
a: still wants v2 [high=8 low=2]
cold: operator clears gain: has [high=8 low=3]
a: still wants v2 [high=8 low=2]
cold: has [high=8 low=3], confirmed by 0 of 1
a: awaits v2 [high=8 low=2], own [low=2]
a: operator clears low high: wants v3 [high=8 low=3]
cold: operator clears low high: has []
a: wants v4 []
cold: has [], confirmed by 0 of 1
a: awaits v4 [], own []
