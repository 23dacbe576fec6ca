cold: operator sets low=2: has [low=2]
a: operator sets high=9: wants v1 [high=9]
a: operator assigns it to cold: wants v2 [high=9 low=2]
a: operator undoes its last change: fails, there is nothing to undo
a: operator sets high=7: wants v3 [high=7 low=2]
cold: operator sets low=3: has [low=3]
a: wants v4 [high=7 low=3]
a: operator undoes its last change: fails, there is nothing to undo
a: operator sets high=70: wants v5 [high=70 low=3]
a: operator assigns it to cold: still wants v5 [high=70 low=3]
cold: operator sets low=3: has [low=3]
a: still wants v5 [high=70 low=3]
a: operator undoes its last change (set high=70): wants v4 [high=7 low=3]
cold: has [low=3], confirmed by 0 of 1
a: awaits v4 [high=7 low=3], own [high=7]
