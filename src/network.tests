fn thousand_messages(faults: Faults) -> List<List<Duration>> {
  var rng = random.new(1)
  List.filled_by(1000, _ => faults.travel_times(edit rng))
}

test "a settled network delivers each message once, and promptly" {
  for times in thousand_messages(Faults {}) { expect times is [time] and 20ms <= time <= 500ms }
}

test "messages are lost at the given rate" {
  expect thousand_messages(Faults { loss: 100 }).all(times => times.is_empty())
  expect 250 <= thousand_messages(Faults { loss: 30 }).count(times => times.is_empty()) <= 350
}

test "a repeated message arrives two to four times" {
  counts = thousand_messages(Faults { repeat: 100 }).map(times => times.size)
  expect counts.min() == 2 and counts.max() == 4
}

test "a delay can reach the limit, but not pass it" {
  times = thousand_messages(Faults { delay: 100, max_delay: 1h }).map(each_time => each_time[0])
  expect times.max() is some(longest) and 59m <= longest <= 1h + max_latency
}
