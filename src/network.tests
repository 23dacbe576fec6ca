fn thousand_messages(faults: Faults) -> List<List<Duration>> {
  var rng = random.new(1)
  List.filled_by(1000, _ => faults.travel_times(edit rng))
}

test "a settled network delivers each message once, and promptly" {
  for times in thousand_messages(Faults {}) { expect times is [time] and 20ms <= time <= 500ms }
}

test "messages are lost at the given rate" {
  expect thousand_messages(Faults { loss: 100 }).all(times => times.is_empty())
  expect 250 <= thousand_messages(Faults { loss: 30 }).count(times => times.is_empty()) <= 350
}

test "a repeated message arrives two to four times" {
  counts = thousand_messages(Faults { repeat: 100 }).map(times => times.size)
  expect counts.min() == 2 and counts.max() == 4
}

test "a delay can reach the limit, but not pass it" {
  times = thousand_messages(Faults { delay: 100, max_delay: 1h }).map(each_time => each_time[0])
  expect times.max() is some(longest) and 59m <= longest <= 1h + max_latency
}

test "latency takes every value from 20 to 500 ms" {
  var rng = random.new(1)
  times = List.filled_by(10_000, _ => latency(edit rng).ms())
  expect Set.of(times) == Set.of(List.filled_by(481, i => 20 + i))
}

test "messages are repeated and delayed, each at its own rate" {
  messages = thousand_messages(Faults { repeat: 30, delay: 60, max_delay: 1h })
  expect 250 <= messages.count(times => times.size > 1) <= 350
  copies = messages.flat_map(times => times)
  expect 55 <= copies.count(time => time > 500ms) * 100 / copies.size <= 65
}
