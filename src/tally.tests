import ./samples { setting }

test "each count is printed beside its own label" {
  counts = Tally {
    sent: 1,
    lost: 2,
    extra_copies: 3,
    delayed: 4,
    missed: 5,
    changes: 6,
    refused_changes: 7,
    server_crashes: 8,
    device_crashes: 9,
    resets: 10,
    updates_applied: 11,
    past_life_messages: 12,
    stale_reports: 13,
  }

  expect counts.summary().lines() == [
    "messages sent                               1",
    "  lost                                      2",
    "  extra copies                              3",
    "  copies delayed                            4",
    "  copies that found a node down             5",
    "changes accepted                            6",
    "changes refused while the server was down   7",
    "server crashes                              8",
    "device crashes                              9",
    "factory resets                             10",
    "updates applied                            11",
    "messages for a past self, ignored          12",
    "stale reports, ignored                     13",
  ]
}

test "with groups, two more rows follow the changes" {
  lines = Tally { changes: 1, group_changes: 2, moves: 3, refused_changes: 4 }.summary(true).lines()
  expect lines.size == 15
    and lines[5..9] == [
      "changes accepted                           1",
      "group changes accepted                     2",
      "moves accepted                             3",
      "changes refused while the server was down  4",
    ]
}

test "a copy counts as delayed if it takes over 500 ms" {
  var counts = Tally {}
  counts.count_copies([20ms, 500ms, 501ms])
  expect counts == Tally { sent: 1, extra_copies: 2, delayed: 1 }
}

test "refused changes and missed messages are counted apart" {
  var counts = Tally {}
  blocked = Effect { outcome: :blocked(:server_down) }
  counts.count(:change(setting("rate", "1")), blocked)
  expect counts == Tally { refused_changes: 1 }
  counts.count(:deliver(1), blocked)
  expect counts == Tally { refused_changes: 1, missed: 1 }
}
