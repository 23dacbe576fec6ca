// Runs a scenario that's written by hand, a line at a time. The script plays the network: a message
// arrives only when a line says so, and can arrive again at any later line.
import random
import ./link { Serial }
import ./narration
import ./protocol { Settings }
import ./setting_syntax { SettingName }
import ./settings { Change }
import ./world { Action, Effect, GroupId, SensorId, ServerAction, World }

pub table Problem | message: LogLine {
  not_utf8        | "the line isn't UTF-8"
  text_after_cr   | "there's text after a CR; a line has to end in LF or CR LF"
  unknown_command | "unknown command, or the wrong number of words"
  unknown_device  | "no such device; add it with `device NAME`"
  unknown_group   | "no such group; add it with `group NAME`"
  unknown_name    | "no such device or group; add it with `device NAME` or `group NAME`"
  not_a_device    | "that's a group, and this needs a device"
  not_a_group     | "that's a device, and this needs a group"
  name_taken      | "that name is taken"
  unknown_message | "no such message has been sent for that device"
  named_twice     | "a setting is named twice"
}

// What a name stands for.
type Target = device(SensorId) | group(GroupId)

pub type Player { pub readonly world: World, targets: Map<Text, Target> = Map() }

// The seed only chooses the nonces.
pub fn Player.new() -> Player { Player { world: World.new(random.new(0)) } }

// Returns the lines to print.
pub fn Player.play(edit self, line: [u8]) -> Text uses nothing {
  // Rule 11: a bad line changes nothing.
  claim if fails { identical(self, old self) }

  text = line.utf8() else fail Problem.not_utf8
  if text.trim_end().has('\r') { fail Problem.text_after_cr }
  if text.is_blank() or text.trim().starts_with("#") { return "" }

  words = text.words().list()
  match words {
    ["device", name] => {
      if @is_taken(name) { fail Problem.name_taken }
      @targets[name] = :device(@world.add_sensor(name))
      ""
    }
    ["group", name] => {
      if @is_taken(name) { fail Problem.name_taken }
      @targets[name] = :group(@world.add_group(name))
      ""
    }
    ["set", name, _, ..] => @change_device_or_group(name, parse_set(words[2..]))
    ["clear", name, _, ..] => @change_device_or_group(name, parse_clear(words[2..]))
    ["undo", name] => @act_on_device(name, :undo)
    ["assign", name, group] => @act_on_device(name, :move(@group_id(group)))
    ["unassign", name] => @act_on_device(name, :move(none))
    ["crash", "server"] => @act_on_server(:crash)
    ["restart", "server"] => @act_on_server(:restart)
    ["wake", name] => @act_on_device(name, :wake)
    ["sleep", name] => @act_on_device(name, :sleep)
    ["crash", name] => @act_on_device(name, :crash)
    ["restart", name] => @act_on_device(name, :restart)
    ["reset", name] => @act_on_device(name, :reset)
    ["deliver", name, number] => @act_on_device(name, :deliver(@serial(name, number)))
    ["sync", name] => @sync(@device_id(name))
    ["show"] => narration.status(@world)
    ["show", group] => narration.group_status(@world, @group_id(group))
    else => fail Problem.unknown_command
  }
}

// Reads SETTING VALUE, any number of times.
fn parse_set(words: [Str]) -> Change {
  var values: Settings = Map()
  for pair in words.chunks(2) {
    // The name comes first, since a flaw in it often explains why there's no value.
    name = setting_syntax.parse_name(pair[0])
    value = setting_syntax.parse_value(pair.get(1) else fail Problem.unknown_command)
    if values.has(name) { fail Problem.named_twice }
    values[name] = value
  }

  :set(values)
}

fn parse_clear(words: [Str]) -> Change {
  var names = Set<SettingName>()
  for word in words {
    if not names.add(setting_syntax.parse_name(word)) { fail Problem.named_twice }
  }

  :clear(names)
}

fn Player.is_taken(self, name: Str) -> Bool { name == "server" or @targets.has(name) }

fn Player.device_id(self, name: Str) -> SensorId {
  target = @targets.get(name) else fail Problem.unknown_device
  :device(id) = target else fail Problem.not_a_device
  id
}

fn Player.group_id(self, name: Str) -> GroupId {
  target = @targets.get(name) else fail Problem.unknown_group
  :group(id) = target else fail Problem.not_a_group
  id
}

fn Player.serial(self, name: Str, number: Str) -> Serial {
  id = @device_id(name)
  serial = number.trim_prefix("#").to_int() else fail Problem.unknown_message
  if not @world.sensors[id].link.in_flight.has(serial) { fail Problem.unknown_message }
  serial
}

fn Player.change_device_or_group(edit self, name: Str, change: Change) -> Text {
  target = @targets.get(name) else fail Problem.unknown_name
  match target {
    :device(id) => @apply_and_narrate(id, :change(change)).line
    :group(id) => {
      effect = @world.change_group(id, change)
      "{narration.group_event(@world, id, change, effect).join("\n")}\n"
    }
  }
}

fn Player.act_on_device(edit self, name: Str, action: Action) -> Text {
  @apply_and_narrate(@device_id(name), action).line
}

fn Player.act_on_server(edit self, action: ServerAction) -> Text {
  obstacle = @world.apply_to_server(action)
  narration.server_event(action, obstacle)
}

// Wakes the device, and delivers each message of the exchange at once.
fn Player.sync(edit self, id: SensorId) -> Text {
  require 0 <= id < @world.sensors.size

  // Rule 6: whatever happened before, one check-in and at most five messages are enough.
  spec was = (old @world).sensors[id]
  spec are_up = (old @world).is_server_up and was.power is not :down
  claim if are_up { @world.sensors[id].link.is_in_sync() }
  claim identical(@world.sensors[id].link.twin.desired, was.link.twin.desired)
  claim @world.sensors[id].link.last_sent <= was.link.last_sent + 5
  claim terminates

  // It gets there without wiping the device.
  claim @world.sensors[id].link.reset_after == was.link.reset_after

  waking = @apply_and_narrate(id, :wake)
  var sent = waking.effect.sent, lines = waking.line
  while sent is some(serial) {
    invariant id < @world.sensors.size and @world.is_server_up == (old @world).is_server_up
    invariant if are_up { @world.sensors[id].power is :awake }

    spec now = @world.sensors[id].link
    spec hops = if sent is some(next) { now.hops_to_sync(next) } else { 0 }

    invariant identical(now.twin.desired, was.link.twin.desired)
    invariant now.reset_after == was.link.reset_after
    invariant now.last_sent + max(hops - 1, 0) <= was.link.last_sent + 5
    invariant if sent is not none { hops > 0 } else if are_up { now.is_in_sync() }
    decreases hops

    delivery = @apply_and_narrate(id, :deliver(serial))
    lines.add(delivery.line)
    sent = delivery.effect.sent
  }

  lines
}

// What an action on a device did, and the line to print for it.
data Narrated { effect: Effect, line: Text }

fn Player.apply_and_narrate(edit self, id: SensorId, action: Action) -> Narrated {
  effect = @world.apply(id, action)
  line = "{narration.event(@world, id, action, effect)}\n"
  Narrated { effect, line }
}
