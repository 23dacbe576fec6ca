cold: operator sets high=8: has [high=8]
warm: operator sets high=30: has [high=30]
a: operator assigns it to cold: wants v1 [high=8]
a: operator sets high=80: wants v2 [high=80]
cold: operator sets high=6: has [high=6]
a: still wants v2 [high=80]
a: operator undoes its last change (set high=80): wants v2 [high=6]
a: operator sets high=60: wants v3 [high=60]
a: operator assigns it to warm: still wants v3 [high=60]
a: operator undoes its last change (set high=60): wants v3 [high=30]
warm: has [high=30], confirmed by 0 of 1
a: awaits v3 [high=30], own []
