import ./network { Percent }

fn rough_plan(seed: Int) -> Plan {
  Plan {
    seed,
    devices: 2,
    duration: 1h,
    faults: Faults { loss: 20, repeat: 30, delay: 30, max_delay: 20m },
    changes: 20,
    crashes: 10,
    resets: 10,
  }
}

fn traced(plan: Plan) -> (Ending, Text) {
  var lines = ""
  ending = run(plan, true, text => lines.add(text))
  (ending, lines)
}

test "a seed repeats its run, traced or not, and another seed doesn't" {
  (ending, lines) = traced(rough_plan(1))
  expect traced(rough_plan(1)).1 == lines
  expect traced(rough_plan(2)).1 != lines
  expect run(rough_plan(1), false, _ => panic("nothing should be printed")).tally == ending.tally
}

test "a rough run meets every kind of fault, and its tally agrees with its trace" {
  (ending, lines) = traced(Plan { ..rough_plan(1), duration: 3h })
  counts = ending.tally
  for (count, words) in [
    (counts.sent, "; sends"),
    (counts.lost, "is lost"),
    (counts.changes, ": wants"),
    (counts.missed + counts.refused_changes, "is down"),
    (counts.server_crashes, "server: crashes"),
    (counts.server_crashes + counts.device_crashes, ": crashes"),
    (counts.resets, "is factory reset"),
    (counts.updates_applied, "applies it"),
    (counts.stale_reports, "as stale"),
    (counts.past_life_messages, "past self"),
  ] {
    expect count > 0 and lines.count(words) == count
  }

  expect counts.delayed > 0 and counts.extra_copies > 0
  expect lines.count("delivery of") == counts.sent - counts.lost + counts.extra_copies
}

test "devices that never got a message through catch up once the network settles" {
  (ending, _) = traced(Plan { ..rough_plan(1), faults: Faults { loss: 100 } })
  expect ending.tally.updates_applied == 2
  expect ending.catch_up_time is some(time) and 100ms <= time <= 2.5s
}

type Minutes = Int where 0 <= it <= 15
type Rate = Int where 0 <= it <= 120

test "every run ends in sync, within five hops of settling" (
  seed: Int,
  duration: Minutes,
  chances: (Percent, Percent, Percent),
  max_delay: Minutes,
  rates: (Rate, Rate, Rate),
) {
  (loss, repeat, delay) = chances
  (changes, crashes, resets) = rates
  faults = Faults { loss, repeat, delay, max_delay: 1m * max_delay }
  plan = Plan { seed, devices: 2, duration: 1m * duration, faults, changes, crashes, resets }
  ending = run(plan, false, _ => {})
  expect ending.catch_up_time is some(time) and time <= network.max_latency * 5
  expect ending.world.sensors.all(sensor => sensor.link.in_flight.is_empty())
  expect ending.world.sensors.sum(sensor => sensor.link.device.config().version)
    == ending.tally.changes
}

test "a device that's behind at the deadline fails the run, even if it catches up later" {
  var simulation = Simulation.new(Plan { ..rough_plan(1), duration: 0s }, false)
  while simulation.agenda.next() is some(event) {
    if event is :settle { simulation.handle(:deadline) }
    if event is not :deadline { simulation.handle(event) }
  }

  expect simulation.is_in_sync() and simulation.ending().catch_up_time is none
}
