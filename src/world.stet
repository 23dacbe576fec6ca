// A server and its devices, any of which may be off. Scripts and random runs both drive this, and
// can only change a Link through `apply` and `change_group`, so their claims hold for all they do.
// Whether an action fails is decided in this module alone.
import random
import ./device { Device }
import ./link { Link, Reaction, Serial }
import ./protocol { Nonce, Settings }
import ./rules
import ./server { Undone }
import ./settings { Change }

// A position in `World.sensors`.
pub type SensorId = Int

// A position in `World.groups`.
pub type GroupId = Int

pub type Power = awake | asleep | down
pub data Sensor { name: Text, power: Power, link: Link, group: GroupId? = none }

// The members are listed here too, so that a group's change needn't look at any other device.
pub data Group { name: Text, settings: Frozen<Settings>, members: Set<SensorId> = Set() }

// Devices are listed in the order that they were added.
pub fn Group.members_in_order(self) -> List<SensorId> {
  claim result.is_sorted() and is_permutation(result, @members.keys())

  @members.keys().sorted()
}

// Something that happens to one device, or to its settings or messages.
pub type Action =
  | change(Change)
  | undo            // The operator takes back its last change.
  | move(GroupId?)  // The operator assigns it to a group, or with none unassigns it.
  | wake
  | check_in
  | sleep
  | crash
  | restart
  | reset
  | deliver(Serial)
  | lose(Serial)    // No copy of the message will ever arrive.
  | forget(Serial)  // Its last copy has arrived, so it needn't be kept.

// Something that happens to the server.
pub type ServerAction = crash | restart

// Why an action did nothing.
pub type Obstacle = server_down | device_asleep | device_down | nothing_to_undo

// How an action on a device turned out.
pub type Outcome = done | undid(Undone) | handled(Reaction) | blocked(Obstacle)
pub data Effect { outcome: Outcome = :done, sent: Serial? = none, is_new_version: Bool = false }

// An accepted change to a group names the members that it made a new version for.
pub type GroupEffect = accepted(Set<SensorId>) | refused

pub type World {
  pub readonly sensors: List<Sensor> = [],
  pub readonly groups: List<Group> = [],

  // The server saves all that a step alters in one write, before it acts on it. So being down is
  // all that a crash does.
  pub readonly is_server_up: Bool = true,
  nonces: random.Rng,
}
  // Rule 8: a device's desired settings are exactly its group's, with its own laid over them.
  claim every sensor in @sensors { rules.follows_group(sensor, @groups) }

  // A group lists exactly the devices that are in it.
  claim every id, sensor in @sensors {
    if sensor.group is some(group) { @groups.get(group) is some(its) and its.members.has(id) }
  }
  claim every id, group in @groups {
    every member in group.members { @sensors.get(member) is some(sensor) and sensor.group == id }
  }

pub fn World.new(take nonces: random.Rng) -> World { World { nonces } }

// The device starts blank and asleep.
pub fn World.add_sensor(edit self, name: Str) -> SensorId {
  claim result == old @sensors.size and @sensors.size == result + 1
  claim identical(@sensors[..result], old @sensors) and @is_server_up == old @is_server_up
  claim @sensors[result].group is none and @sensors[result].link.twin.own.is_empty()
  claim @sensors[result].link.twin.undoable is none
  claim identical(@groups, old @groups)

  @sensors.push(Sensor { name, power: :asleep, link: Link.new(@nonces.next()) })
  @sensors.size - 1
}

// The group starts with no members or settings.
pub fn World.add_group(edit self, name: Str) -> GroupId {
  claim result == old @groups.size and @groups.size == result + 1
  claim @groups[result].members.is_empty() and @groups[result].settings.is_empty()
  claim identical(@groups[..result], old @groups)
  claim identical(@sensors, old @sensors) and @is_server_up == old @is_server_up

  @groups.push(Group { name, settings: Frozen.of(Map()) })
  @groups.size - 1
}

pub fn World.apply(edit self, id: SensorId, action: Action) -> Effect {
  require 0 <= id < @sensors.size

  // An action touches one device, and neither another nor the server's power.
  claim @sensors.size == old @sensors.size and @is_server_up == old @is_server_up
  claim every other in 0..@sensors.size {
    other == id or identical(@sensors[other], (old @sensors)[other])
  }

  // Rule 5: no action alters a group's settings, and only a move alters who is in it.
  claim rules.keeps_groups(old @groups, @groups, none)
  claim @sensors[id].group
    == if rules.is_done(result) and action is :move(group) {
      group
    } else {
      (old @sensors)[id].group
    }

  // It's blocked exactly when a node that it needs is off or there's nothing to undo, and then it
  // does nothing.
  spec was = (old @sensors)[id]
  claim rules.is_done(result) == rules.can_happen(action, was, @is_server_up)
  claim if rules.is_done(result) {
    @sensors[id].power == rules.power_after(action, was.power) and @sensors[id].name == was.name
  } else {
    identical(@sensors[id], was) and result.sent is none
  }

  // A device that boots has its flash, or after a reset nothing, and the next random number. So no
  // counter survives a reset, even as a nonce.
  spec nonce = next_nonce(old @nonces)
  claim if action is :reset {
    identical(@sensors[id].link.device, Device.boot(none, nonce))
  }

  claim if action is :restart {
    identical(@sensors[id].link.device, Device.boot(was.link.device.saved, nonce))
  }

  claim rules.never_goes_back(was.link, @sensors[id].link, action)
  claim rules.ignores_past_lives(was.link, @sensors[id].link, action)
  claim rules.holds_last_report(was.link, @sensors[id].link, action, result)
  claim rules.keeps_changes(was.link, @sensors[id].link, action, result)
  claim rules.remembers_change(was.link, @sensors[id].link, action, result)
  claim rules.names_what_it_undid(was.link, action, result)
  claim rules.is_safe_unless_warned(was.link, result)
  claim rules.knows_what_it_sent(was.link, @sensors[id].link, result)
  claim result.is_new_version == rules.has_new_version(was.link, @sensors[id].link)
  claim rules.keeps_progress(was.link, @sensors[id].link, action, result)
  claim if rules.is_done(result) {
    rules.makes_progress(was.link, @sensors[id].link, action, result)
  }

  if @obstacle(id, action) is some(obstacle) { return Effect { outcome: :blocked(obstacle) } }

  edit sensor = @sensors[id]
  match action {
    :change(change) => {
      sensor.link.change(change, settings_of(@groups, sensor.group))
      return Effect { is_new_version: true }
    }
    :undo => {
      version = sensor.link.twin.desired.version
      undone = sensor.link.undo(settings_of(@groups, sensor.group))
      return Effect {
        outcome: :undid(undone),
        is_new_version: sensor.link.twin.desired.version > version,
      }
    }
    :move(group) => {
      if sensor.group is some(left) { _ = @groups[left].members.swap_remove(id) }
      if group is some(joined) { _ = @groups[joined].members.add(id) }
      sensor.group = group
      return Effect { is_new_version: sensor.link.inherit(settings_of(@groups, group)) }
    }
    :wake | :check_in => return sensor.wake()
    :sleep => sensor.power = :asleep
    :crash => sensor.power = :down
    :restart => {
      sensor.link.restart(@nonces.next())
      return sensor.wake()
    }
    :reset => {
      sensor.link.reset(@nonces.next())
      return sensor.wake()
    }
    :deliver(serial) => {
      delivery = sensor.link.deliver(serial)
      return Effect { outcome: :handled(delivery.reaction), sent: delivery.reply }
    }
    :lose(serial) | :forget(serial) => sensor.link.forget(serial)
  }

  Effect {}
}

// Returns what stopped the action, if anything did.
pub fn World.apply_to_server(edit self, action: ServerAction) -> Obstacle? {
  obstacle = @server_obstacle(action)
  if obstacle is none { @is_server_up = action is :restart }
  obstacle
}

pub fn World.change_group(edit self, id: GroupId, change: Change) -> GroupEffect {
  require 0 <= id < @groups.size

  // Rule 9: it's refused exactly when the server is down, and then it does nothing. Otherwise the
  // group takes all of it, and so by rule 8 does every member.
  claim (result is :refused) == not (old @is_server_up)
  claim if result is :refused {
    identical(self, old self)
  } else {
    settings.is_changed((old @groups)[id].settings.value, @groups[id].settings.value, change)
  }

  // It touches no other group, and no device but its members.
  claim @sensors.size == old @sensors.size and @is_server_up == old @is_server_up
  claim rules.keeps_groups(old @groups, @groups, id)
  claim every at, was in old @sensors { rules.takes_group_change(was, @sensors[at], id) }

  claim if result is :accepted(renewed) {
    every at, was in old @sensors {
      renewed.has(at) == rules.has_new_version(was.link, @sensors[at].link)
    }
  }

  if not @is_server_up { return :refused }

  edit group = @groups[id]
  group.settings = change.applied_to(group.settings.value)
  var renewed = Set<SensorId>()
  for member in group.members {
    invariant every at, was in old @sensors {
      if group.members.has(at) and not _rest.has(at) {
        rules.takes_group_change(was, @sensors[at], id)
          and @sensors[at].link.follows(group.settings.value)
      } else {
        identical(@sensors[at], was)
      }
    }

    invariant every at, was in old @sensors {
      renewed.has(at) == rules.has_new_version(was.link, @sensors[at].link)
    }

    if @sensors[member].link.inherit(group.settings) { renewed.add(member) }
  }

  :accepted(renewed)
}

fn settings_of(groups: [Group], group: GroupId?) -> Frozen<Settings> {
  if group is some(id) { groups[id].settings } else { Frozen.of(Map()) }
}

// For claims: what the generator would give, without drawing it.
fn next_nonce(nonces: random.Rng) -> Nonce {
  var ahead = copy nonces
  ahead.next()
}

fn Sensor.wake(edit self) -> Effect {
  @power = :awake
  Effect { sent: @link.check_in() }
}

// What would stop this action on this device, if anything.
pub fn World.obstacle(self, id: SensorId, action: Action) -> Obstacle? {
  sensor = @sensors[id]
  at_server: Obstacle? = if @is_server_up { none } else { :server_down }
  at_device: Obstacle? = match sensor.power {
    :awake => none
    :asleep => :device_asleep
    :down => :device_down
  }

  match action {
    :undo if @is_server_up and sensor.link.twin.undoable is none => :nothing_to_undo
    :change(_) | :undo | :move(_) => at_server
    :deliver(serial) => if sensor.link.in_flight[serial] is :to_server(_) {
      at_server
    } else {
      at_device
    }
    :check_in => at_device
    :wake | :sleep | :crash => if sensor.power is :down { :device_down } else { none }
    :restart | :reset | :lose(_) | :forget(_) => none
  }
}

// The server is like a device in this: it can't crash while it's down, and can always be restarted.
pub fn World.server_obstacle(self, action: ServerAction) -> Obstacle? {
  match action {
    :crash => if @is_server_up { none } else { :server_down }
    :restart => none
  }
}
