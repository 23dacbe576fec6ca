// A random run, which depends on nothing but its Plan. Trouble goes on for the plan's duration.
// Then the network settles, and every node comes up and stays awake. Messages that were already
// held up keep arriving after that.
import random { Rng }
import ./agenda { Agenda }
import ./gaps { PerHour }
import ./link { Serial }
import ./narration
import ./network { Faults }
import ./operator
import ./rules
import ./settings { Change }
import ./tally { Tally }
import ./world { Action, Effect, GroupId, SensorId, ServerAction, World }

part settling

const check_in_period = 2s
const awake_time = 10s
const mean_sleep = 5m
const max_downtime = 2m

// How long devices get to catch up, once the network has settled.
pub const grace = awake_time

pub type DeviceCount = Int where it >= 1
pub type GroupCount = Int where it >= 0

// The clock stops after some 36,000 years, and catching up has to fit in before that.
pub type RunLength = Duration where 0s <= it <= 320_000_000h, "has to be from 0s to 320000000h"

pub data Plan {
  seed: Int,
  devices: DeviceCount,
  groups: GroupCount = 0,
  duration: RunLength,
  faults: Faults,
  changes: PerHour,  // The rates are for each node or group.
  moves: PerHour = 1,
  crashes: PerHour,
  resets: PerHour,
}

pub data Ending {
  world: World,
  tally: Tally,

  // How long after settling every device was in sync. It's none if one wasn't when the grace ran
  // out, or after the last message.
  catch_up_time: Duration?,
}

// These happen again and again, at random.
type Trouble =
  | change(SensorId)
  | change_group(GroupId)
  | move(SensorId)
  | crash(SensorId)
  | reset(SensorId)
  | crash_server

type Event =
  | trouble(Trouble)
  | restart_server
  | alarm(SensorId, Int)  // The number tells a device's current alarm from those it replaced.
  | arrival(SensorId, Serial)
  | settle
  | deadline

// What the simulation keeps beside each device.
type Schedule {
  alarm: Int = 0,
  sleep_at: Duration = 0s,
  copies: Map<Serial, Int> = Map(),  // How many copies of each message have yet to arrive.

  // A gateway holds the messages for a sleeping device, and passes them on when it wakes.
  held: List<Serial> = [],
}

type Simulation {
  plan: Plan,
  world: World,
  rng: Rng,
  is_traced: Bool,
  agenda: Agenda<Event> = Agenda.new(),
  schedules: List<Schedule> = [],
  tally: Tally = Tally {},
  unprinted: Text = "",
  is_settled: Bool = false,
  last_news_at: Duration = 0s,  // When the server last recorded a report.
  met_deadline: Bool = false,
}

// If `is_traced`, this passes `print` a line for each event.
// Rule 7: it uses no port, so no real clock or random number can get into a run.
pub fn run<E>(plan: Plan, is_traced: Bool, print: fn(Str) fails E) -> Ending uses nothing {
  // Rule 6: whatever the trouble was, and whatever late messages still arrive, every device is in
  // sync within 2.5 s of settling, and is still in sync at the end.
  claim if succeeds {
    result.catch_up_time is some(time)
      and time <= 2.5s
      and result.world.sensors.size == plan.devices
      and every sensor in result.world.sensors { sensor.link.is_in_sync() }
  }

  var simulation = Simulation.new(plan, is_traced)
  while simulation.agenda.next() is some(event) {
    invariant simulation.is_on_course(none)

    simulation.handle(event)
    if not simulation.unprinted.is_empty() { print(replace(edit simulation.unprinted, "")) }
  }

  simulation.ending()
}

fn Simulation.new(plan: Plan, is_traced: Bool) -> Simulation {
  claim result.plan == plan
  claim result.is_on_course(none)

  var simulation = Simulation {
    plan,
    world: World.new(random.stream(plan.seed, 0)),
    rng: random.stream(plan.seed, 1),
    is_traced,
  }

  simulation.agenda.schedule(plan.duration, :settle)
  simulation.plan_trouble(:crash_server, is_first: true)
  for id in 0..plan.groups {
    group = simulation.world.add_group("group{id + 1}")
    simulation.plan_trouble(:change_group(group), is_first: true)
  }

  for id in 0..plan.devices {
    invariant simulation.keeps_timetable() and simulation.agenda.has(plan.duration, :settle)

    simulation.add_sensor("sensor{id + 1}")
  }

  simulation
}

fn Simulation.add_sensor(edit self, name: Str) {
  id = @world.add_sensor(name)
  @schedules.push(Schedule {})
  @set_alarm(id, @up_to(mean_sleep))
  @plan_trouble(:change(id), is_first: true)
  @plan_trouble(:crash(id), is_first: true)
  @plan_trouble(:reset(id), is_first: true)
  if @plan.groups > 0 {
    // This is where it starts, so it isn't traced or counted as a move.
    _ = @world.apply(id, :move(id % @plan.groups))
    @plan_trouble(:move(id), is_first: true)
  }
}

fn Simulation.handle(edit self, event: Event) {
  claim @plan == old @plan
  claim if (old self).is_on_course(event) { @is_on_course(none) }

  // Rule 6, by the clock and not by the time that's reported: after 2.5 s, no device is behind.
  claim if (old self).is_on_course(event) and @agenda.now > @plan.duration + 2.5s {
    every sensor in @world.sensors { sensor.link.is_in_sync() }
  }

  match event {
    :trouble(trouble) => {
      @cause(trouble)
      @plan_trouble(trouble)
    }
    :restart_server => @bring_server_up()
    :alarm(id, alarm) => if alarm == @schedules[id].alarm { @ring(id) }
    :arrival(id, serial) => @arrive(id, serial)
    :settle => @settle()
    :deadline => @met_deadline = @is_in_sync()
  }
}

fn Simulation.plan_trouble(edit self, trouble: Trouble, is_first: Bool = false) {
  rate = match trouble {
    :change(_) | :change_group(_) => @plan.changes
    :move(_) => @plan.moves
    :crash(_) | :crash_server => @plan.crashes
    :reset(_) => @plan.resets
  }

  if rate == 0 { return }
  gap = if is_first {
    gaps.random_first_gap(edit @rng, rate)
  } else {
    gaps.random_gap(edit @rng, rate)
  }

  if @agenda.now + gap < @plan.duration { @agenda.schedule(gap, :trouble(trouble)) }
}

fn Simulation.cause(edit self, trouble: Trouble) {
  match trouble {
    :change(id) => _ = @act(id, :change(operator.random_change(edit @rng)))
    :change_group(id) => @change_group(id, operator.random_group_change(edit @rng))
    :move(id) => _ = @act(id, :move(operator.random_group(edit @rng, @plan.groups)))
    :reset(id) => @rouse(id, :reset)

    // A crash that would fail is skipped, so it isn't traced or counted.
    :crash(id) => if @world.obstacle(id, :crash) is none {
      _ = @act(id, :crash)
      @set_alarm(id, @up_to(max_downtime))
    }
    :crash_server => if @world.server_obstacle(:crash) is none {
      @act_on_server(:crash)
      @tally.server_crashes += 1
      @agenda.schedule(@up_to(max_downtime), :restart_server)
    }
  }
}

fn Simulation.change_group(edit self, id: GroupId, change: Change) {
  effect = @world.change_group(id, change)
  @tally.count_group_change(effect)
  if @is_traced {
    for line in narration.group_event(@world, id, change, effect) { @note(line) }
  }
}

// Settling and the end of its downtime both do this, and only the first of them restarts it.
fn Simulation.bring_server_up(edit self) {
  if not @world.is_server_up { @act_on_server(:restart) }
}

fn Simulation.act_on_server(edit self, action: ServerAction) {
  obstacle = @world.apply_to_server(action)
  if @is_traced { @note(narration.server_event(action, obstacle).trim_end()) }
}

// Each device has one alarm, so this replaces any that's set.
fn Simulation.set_alarm(edit self, id: SensorId, delay: Duration) {
  claim @only_touched(id, old self) and identical(@world, old @world)

  @schedules[id].alarm += 1
  @agenda.schedule(delay, :alarm(id, @schedules[id].alarm))
}

fn Simulation.ring(edit self, id: SensorId) {
  claim @only_touched(id, old self)
  claim if (old self).is_connected(id) and (old self).is_catching_up(id, none) {
    @is_connected(id) and @is_catching_up(id, none)
  }

  match @world.sensors[id].power {
    :down => @rouse(id, :restart)
    :asleep => @rouse(id, :wake)
    :awake if @agenda.now < @schedules[id].sleep_at => {
      _ = @act(id, :check_in)
      @set_alarm(id, check_in_period)
    }

    // Once settled, it only listens, so that no check-in could mend what a late message broke.
    :awake => if not @is_settled {
      _ = @act(id, :sleep)
      @set_alarm(id, @up_to(mean_sleep * 2))
    }
  }
}

// Applies an action that leaves the device awake.
fn Simulation.rouse(edit self, id: SensorId, action: Action) {
  claim @only_touched(id, old self)
  claim if (old self).starts_catching_up(id, action) {
    @is_connected(id) and @is_catching_up(id, none)
  }

  _ = @act(id, action)
  @schedules[id].sleep_at = @agenda.now + awake_time
  @set_alarm(id, check_in_period)
  for serial in replace(edit @schedules[id].held, []) {
    invariant if (old self).starts_catching_up(id, action) {
      @is_connected(id) and @is_catching_up(id, none)
    }

    @agenda.schedule(network.latency(edit @rng), :arrival(id, serial))
  }
}

// Applies an action, counts it, traces it and sends any message that it gives rise to.
fn Simulation.act(edit self, id: SensorId, action: Action) -> Effect {
  claim @only_touched(id, old self)
  claim if (old self).starts_catching_up(id, action) {
    @is_connected(id) and @is_catching_up(id, none)
  }

  claim if (old self).is_connected(id) and action is :check_in {
    @is_connected(id) and if (old self).is_catching_up(id, none) { @is_catching_up(id, none) }
  }

  // A message that has been delivered isn't needed again.
  claim if (old self).is_connected(id) and action is :deliver(serial) {
    @is_connected(id)
      and if (old self).is_catching_up(id, none) or (old self).is_in_time(id, serial, @agenda.now) {
        @is_catching_up(id, serial)
      }
  }

  claim if result.outcome is :handled(:at_server(:recorded)) {
    not (old self).has_caught_up(id)
  } else if action is :deliver(_) | :lose(_) {
    @has_caught_up(id) == (old self).has_caught_up(id)
  }

  effect = @world.apply(id, action)
  @tally.count(action, effect)
  if @is_traced { @note(narration.event(@world, id, action, effect)) }
  if effect.sent is some(serial) { @send(id, serial) }
  effect
}

fn Simulation.send(edit self, id: SensorId, serial: Serial) {
  claim @only_touched(id, old self) and @has_caught_up(id) == (old self).has_caught_up(id)
  claim if @is_settled {
    identical(@world, old @world) and any at: Duration {
      at <= @agenda.now + 500ms and @agenda.has(at, :arrival(id, serial))
    }
  }

  faults = if @is_settled { Faults {} } else { @plan.faults }
  times = faults.travel_times(edit @rng)
  @tally.count_copies(times)
  if times.is_empty() {
    _ = @act(id, :lose(serial))
    return
  }

  @schedules[id].copies[serial] = times.size
  for time in times { @agenda.schedule(time, :arrival(id, serial)) }
}

fn Simulation.arrive(edit self, id: SensorId, serial: Serial) {
  claim @only_touched(id, old self)
  claim if (old self).is_connected(id)
      and ((old self).is_catching_up(id, none) or (old self).is_in_time(id, serial, @agenda.now)) {
    @is_connected(id) and @is_catching_up(id, none)
  }

  // The time to sync runs until the server knows, and a device that's in sync adds nothing to it.
  claim if @has_caught_up(id) and not (old self).has_caught_up(id) { @last_news_at == @agenda.now }
  claim @last_news_at == old @last_news_at
    or (@last_news_at == @agenda.now
      and 0 <= id < @world.sensors.size
      and not (old self).has_caught_up(id))

  sensor = @world.sensors[id]
  if sensor.power is :asleep and sensor.link.in_flight[serial] is :to_device(_) {
    @schedules[id].held.push(serial)
    return
  }

  if @act(id, :deliver(serial)).outcome is :handled(:at_server(:recorded)) {
    @last_news_at = @agenda.now
  }

  // Forgetting a message after its last copy keeps a long run's memory flat. No node sees that, so
  // it goes round `act`, which would put it in the trace.
  @schedules[id].copies[serial] -= 1
  if @schedules[id].copies[serial] == 0 {
    _ = @schedules[id].copies.swap_remove(serial)
    _ = @world.apply(id, :forget(serial))
  }
}

fn Simulation.settle(edit self) {
  claim if (old self).is_on_course(:settle) { @is_on_course(none) }

  @is_settled = true
  @note("network: settles")
  @bring_server_up()
  for id in 0..@plan.devices {
    invariant if (old self).is_on_course(:settle) {
      @keeps_timetable()
        and every done in 0..id { @is_connected(done) and @is_catching_up(done, none) }
    }

    @rouse(id, match @world.sensors[id].power {
      :down => :restart
      :asleep => :wake
      :awake => :check_in
    })
  }

  @agenda.schedule(grace, :deadline)
}

fn Simulation.is_in_sync(self) -> Bool { @world.sensors.all(sensor => sensor.link.is_in_sync()) }

fn Simulation.ending(self) -> Ending {
  // A device comes into sync when the server records its last report, which may be before settling.
  time = max(@last_news_at - @plan.duration, 0s)
  catch_up_time: Duration? = if @met_deadline and @is_in_sync() { time } else { none }
  Ending { world: @world, tally: @tally, catch_up_time }
}

fn Simulation.up_to(edit self, longest: Duration) -> Duration {
  network.time_between(edit @rng, 0s, longest)
}

fn Simulation.note(edit self, line: Str) {
  if @is_traced { @unprinted.add("{narration.clock(@agenda.now)} {line}\n") }
}
