// The times and rates that these tests expect come from NOTES.md, and not from the simulation's
// constants.
import ./network { Percent }
import ./trace_reader { Line, parse_line, spells }

type Minutes = Int where 0 <= it <= 15
type Rate = Int where 0 <= it <= 120

// One device and no trouble.
fn calm_plan(duration: RunLength) -> Plan {
  Plan { seed: 1, devices: 1, duration, faults: Faults {}, changes: 0, crashes: 0, resets: 0 }
}

fn rough_plan(seed: Int) -> Plan {
  Plan {
    seed,
    devices: 2,
    duration: 1h,
    faults: Faults { loss: 20, repeat: 30, delay: 30, max_delay: 20m },
    changes: 20,
    crashes: 10,
    resets: 10,
  }
}

fn traced(plan: Plan) -> (Ending, Text) {
  var lines = ""
  ending = run(plan, true, text => lines.add(text))
  (ending, lines)
}

fn trace_lines(plan: Plan) -> List<Line> {
  traced(plan).1.lines().map(line => parse_line(line) else panic("not a line of a trace"))
}

fn tally_of(plan: Plan) -> Tally {
  run(plan, false, _ => {}).tally
}

// Leaves the devices asleep until the network settles, so that even the longest run is quick.
fn run_asleep(plan: Plan) -> Ending {
  var simulation = Simulation.new(plan, false)
  while simulation.agenda.next() is some(event) {
    if simulation.is_settled or event is not :alarm(_, _) { simulation.handle(event) }
  }

  simulation.ending()
}

// Watches a run from outside, for the last moment at which its devices all came into sync.
fn time_of_sync(plan: Plan) -> Duration {
  var simulation = Simulation.new(plan, false), synced_at = 0s
  while simulation.agenda.next() is some(event) {
    for sensor in simulation.world.sensors {
      twin = sensor.link.twin
      if twin.reported != sensor.link.device.saved or twin.reported?.config != twin.desired {
        synced_at = simulation.agenda.now
      }
    }

    simulation.handle(event)
  }

  synced_at
}

fn is_within_a_tenth(count: Int, expected: Int) -> Bool {
  (count - expected).abs() * 10 <= expected
}

// Whether the times come within a tenth of both 0 and the limit, and none is over it.
fn ranges_up_to(times: [Duration], limit: Duration) -> Bool {
  times.any(time => time < limit / 10)
    and times.any(time => time > limit * 9 / 10)
    and times.all(time => time <= limit)
}

test "a seed repeats its run, traced or not, and another seed doesn't" {
  (ending, lines) = traced(rough_plan(1))
  expect traced(rough_plan(1)).1 == lines
  expect traced(rough_plan(2)).1 != lines
  expect run(rough_plan(1), false, _ => panic("nothing should be printed")).tally == ending.tally
}

test "a rough run meets every kind of fault, and its tally agrees with its trace" {
  (ending, lines) = traced(Plan { ..rough_plan(1), duration: 3h })
  counts = ending.tally
  for (count, words) in [
    (counts.sent, "; sends"),
    (counts.lost, "is lost"),
    (counts.changes, ": wants"),
    (counts.missed + counts.refused_changes, "is down"),
    (counts.server_crashes, "server: crashes"),
    (counts.server_crashes + counts.device_crashes, ": crashes"),
    (counts.resets, "is factory reset"),
    (counts.updates_applied, "applies it"),
    (counts.stale_reports, "as stale"),
    (counts.past_life_messages, "past self"),
  ] {
    expect count > 0 and lines.count(words) == count
  }

  expect counts.delayed > 0 and counts.extra_copies > 0
  expect lines.count("delivery of") == counts.sent - counts.lost + counts.extra_copies
}

test "devices that never got a message through catch up once the network settles" {
  (ending, _) = traced(Plan { ..rough_plan(1), faults: Faults { loss: 100 } })
  expect ending.tally.updates_applied == 2
  expect ending.catch_up_time is some(time) and 100ms <= time <= 2.5s
}

test "every run ends in sync within five hops, having made just the versions that it shows" (
  seed: Int,
  duration: Minutes,
  chances: (Percent, Percent, Percent),
  max_delay: Minutes,
  rates: (Rate, Rate, Rate, Rate),
) {
  (devices, groups): (DeviceCount, GroupCount) = each((2, 0), (3, 2))
  (loss, repeat, delay) = chances
  (changes, moves, crashes, resets) = rates
  faults = Faults { loss, repeat, delay, max_delay: 1m * max_delay }
  plan = Plan {
    seed,
    devices,
    groups,
    duration: 1m * duration,
    faults,
    changes,
    moves,
    crashes,
    resets,
  }

  (traced_ending, lines) = traced(plan)
  for ending in [traced_ending, run(plan, false, _ => {})] {
    expect ending.catch_up_time is some(time) and time <= 2.5s
    expect ending.world.sensors.all(sensor => sensor.link.in_flight.is_empty())
    versions = ending.world.sensors.sum(sensor => sensor.link.device.config().version)
    expect versions == lines.count(": wants")
    if groups == 0 { expect versions == ending.tally.changes }
  }
}

test "a device that's behind at the deadline fails the run, even if it catches up later" {
  var simulation = Simulation.new(Plan { ..rough_plan(1), duration: 0s }, false)
  while simulation.agenda.next() is some(event) {
    if event is :settle { simulation.handle(:deadline) }
    if event is not :deadline { simulation.handle(event) }
  }

  expect simulation.is_in_sync() and simulation.ending().catch_up_time is none
}

test "a device sleeps for up to 10 minutes" {
  expect ranges_up_to(spells(trace_lines(calm_plan(12h)), "sensor1", :asleep), 10m)
}

test "devices first wake within 5 minutes of the start" {
  lines = trace_lines(Plan { ..calm_plan(6m), devices: 100 })
  firsts = lines.filter(line => line.text.starts_with("wakes; sends #1 "))
  expect firsts.size == 100 and ranges_up_to(firsts.map(line => line.at), 5m)
}

test "a crashed node is down for up to 2 minutes" {
  lines = trace_lines(Plan { ..calm_plan(12h), crashes: 10 })
  for node in ["sensor1", "server"] { expect ranges_up_to(spells(lines, node, :down), 2m) }
}

test "a device that wakes or boots checks in every 2 seconds, and sleeps after 10" {
  plan = Plan { ..rough_plan(1), duration: 3h, resets: 60 }
  deeds = trace_lines(plan).filter(
    line => line.node == "sensor2"
      and line.at < plan.duration
      and (line.state() is not none or line.text.starts_with("checks in"))
  )
  var woke_at = 0s, due: Duration? = none
  for line in deeds {
    // Only a crash or a reset may come before the next thing that's due.
    if line.text == "crashes" or line.text.starts_with("is factory reset") {
      expect line.at <= (due else line.at)
    } else if line.state() == :awake {
      expect due is none
    } else {
      expect due == line.at and (line.text == "sleeps") == (line.at == woke_at + 10s)
    }

    if line.state() == :awake { woke_at = line.at }
    due = if line.state() is some(:asleep | :down) { none } else { line.at + 2s }
  }
}

test "a message for a sleeping device waits, and arrives within 500 ms of its waking" {
  faults = Faults { delay: 100, max_delay: 1h }
  var simulation = Simulation.new(Plan { ..calm_plan(3h), faults }, true)
  var released = List<(Serial, Duration)>()
  while simulation.agenda.next() is some(event) {
    held = simulation.schedules[0].held
    simulation.handle(event)
    if simulation.world.sensors[0].power is :awake {
      for serial in held { released.push((serial, simulation.agenda.now)) }
    }
  }

  expect released.size > 10 and not simulation.unprinted.contains("the device is asleep")
  lines = simulation.unprinted.lines().filter_map(parse_line)
  for (serial, woke_at) in released {
    expect lines.filter(line => line.text.starts_with("delivery of #{serial} ")) is [line]
      and 20ms <= line.at - woke_at <= 500ms
  }
}

test "after settling nothing fails, and each device checks in five times and then only listens" {
  plan = Plan { ..rough_plan(each(1..=10)), duration: 10m, crashes: 60 }
  lines = trace_lines(plan).filter(line => line.at >= plan.duration)
  expect lines[0] == Line { at: 10m, node: "network", text: "settles" }
  for word in ["fails", "lost", "crashes", "sleeps", "reset", "operator"] {
    expect not lines.any(line => line.text.contains(word))
  }

  for node in ["sensor1", "sensor2"] {
    check_ins = lines.filter(line => line.node == node and not line.text.starts_with("delivery"))
    expect check_ins.map(line => line.at - plan.duration) == [0s, 2s, 4s, 6s, 8s]
  }
}

// Crashes are rare here, since a node that's down can't crash again.
test "each rate causes its own kind of trouble, that many times an hour" {
  (changes, crashes, resets) = each((3, 0, 0), (0, 2, 0), (0, 0, 3), (5, 2, 3))
  counts = tally_of(Plan { ..calm_plan(200h), devices: 2, changes, crashes, resets })
  expect is_within_a_tenth(counts.changes + counts.refused_changes, 400 * changes)
  expect is_within_a_tenth(counts.device_crashes, 400 * crashes)
  expect is_within_a_tenth(counts.server_crashes, 200 * crashes)
  expect is_within_a_tenth(counts.resets, 400 * resets)
}

test "a run that's shorter than the gap between troubles still gets its share" {
  counts = tally_of(Plan { ..calm_plan(30m), devices: 2000, changes: 1, crashes: 1, resets: 1 })
  expect is_within_a_tenth(counts.changes + counts.refused_changes, 1000)
  expect is_within_a_tenth(counts.device_crashes, 1000)
  expect is_within_a_tenth(counts.resets, 1000)
}

test "a rate holds even if its gaps are only a millisecond or two" {
  rate = each(1_300_000, 1_900_000, 2_500_000, 3_600_000)
  expect is_within_a_tenth(tally_of(Plan { ..calm_plan(3.6s), changes: rate }).changes, rate / 1000)
}

test "the time to sync ends when the server knows that the last device has caught up" (seed: Int) {
  // Delays of a few seconds make late messages arrive while the devices are catching up.
  faults = Faults { loss: each(20, 100), repeat: 50, delay: 80, max_delay: 5s }
  plan = Plan { seed, devices: 3, duration: 20s, faults, changes: 900, crashes: 30, resets: 600 }
  expect run(plan, false, _ => {}).catch_up_time == max(time_of_sync(plan) - 20s, 0s)
}

test "devices that were in sync before the network settled take no time" {
  expect run(calm_plan(1h), false, _ => {}).catch_up_time == 0s
}

test "one device that's out of sync at the end fails the run, though it met the deadline" {
  var simulation = Simulation.new(Plan { ..calm_plan(0s), devices: 2 }, false)
  while simulation.agenda.next() is some(event) {
    if event is :deadline { expect simulation.agenda.now == 10s }
    simulation.handle(event)
  }

  expect simulation.ending().catch_up_time is not none
  _ = simulation.act(each(0, 1), :reset)
  expect simulation.ending().catch_up_time is none
}

test "the deadline isn't met while a device is behind" {
  var simulation = Simulation.new(calm_plan(0s), false)
  simulation.handle(:deadline)
  expect not simulation.met_deadline
}

test "a settled network loses, repeats and delays nothing" {
  faults = Faults { loss: 100, repeat: 100, delay: 100, max_delay: 1h }
  expect tally_of(Plan { ..calm_plan(0s), faults }) == Tally { sent: 7 }
}

test "the seed chooses the trouble, and not only the nonces" {
  expect tally_of(rough_plan(1)) != tally_of(rough_plan(2))
}

test "the operator sets and clears each of three settings" {
  (_, lines) = traced(Plan { ..calm_plan(1h), changes: 200 })
  for name in ["gain", "rate", "threshold"] {
    expect lines.contains("operator sets {name}=") and lines.contains("operator clears {name}")
  }
}

test "a run that's accepted has time to catch up before the clock runs out" {
  // The second is less than a second short of the longest Duration.
  duration = RunLength.of(each(320_000_000h, 1_152_921_504_606s)) else return
  plan = Plan { ..calm_plan(duration), devices: 20 }
  expect run_asleep(plan).catch_up_time is some(time) and 1s < time <= 2.5s
}

test "the sensors start dealt among the groups in turn, and that isn't a move" {
  (groups, dealt): (GroupCount, List<List<Int>>) =
    each((1, [[0, 1, 2]]), (2, [[0, 2], [1]]), (4, [[0], [1], [2], []]))
  (ending, lines) = traced(Plan { ..calm_plan(1h), devices: 3, groups, moves: 0 })
  expect ending.world.groups.map(group => group.members_in_order()) == dealt
  expect ending.world.groups[groups - 1].name == "group{groups}"
  expect ending.tally.moves == 0 and not lines.contains("operator")
}

test "each group is changed, and each device moved, that many times an hour" {
  (changes, moves) = each((3, 0), (0, 2), (2, 5))
  counts = tally_of(Plan { ..calm_plan(200h), devices: 2, groups: 3, changes, moves })
  expect is_within_a_tenth(counts.changes, 400 * changes)
  expect is_within_a_tenth(counts.group_changes, 600 * changes)
  expect is_within_a_tenth(counts.moves, 400 * moves)
}

test "a run with groups makes every kind of change and move, and its tally agrees with its trace" {
  plan = Plan { ..rough_plan(1), duration: 3h, groups: 2, moves: 20 }
  lines = trace_lines(plan)
  asked = lines.filter(line => line.text.starts_with("operator"))
  accepted = asked.filter(line => not line.text.ends_with("fails, the server is down"))
  counts = tally_of(plan)
  expect counts.group_changes == accepted.count(line => line.node.starts_with("group"))
  expect counts.moves == accepted.count(line => line.text.contains("assigns it"))
  expect counts.changes + counts.group_changes + counts.moves == accepted.size
  expect counts.refused_changes == asked.size - accepted.size

  for start in ["wants", "still wants", "operator unassigns it", "operator assigns it to group2"] {
    expect lines.any(line => line.node == "sensor1" and line.text.starts_with(start))
  }

  changes = asked.filter(line => line.node == "group2").map(line => line.text.cut(':').0)
  expect changes.any(text => text.starts_with("operator clears"))
  for count in 1..=3 { expect changes.any(text => text.count("=") == count) }
}
