// Runs a scenario that's written by hand, a line at a time. The script plays the network: a message
// arrives only when a line says so, and can arrive again at any later line.
import random
import ./link { Serial }
import ./narration
import ./world { Action, Effect, SensorId, World }

pub table Problem | message: LogLine {
  not_utf8        | "the line isn't UTF-8"
  unknown_command | "unknown command, or the wrong number of words"
  unknown_device  | "no such device; add it with `device NAME`"
  name_taken      | "that name is taken"
  unknown_message | "no such message has been sent for that device"
}

pub type Player { world: World, ids: Map<Text, SensorId> = Map() }

// The seed only chooses the nonces.
pub fn Player.new() -> Player { Player { world: World.new(random.new(0)) } }

// Returns the lines to print.
pub fn Player.play(edit self, line: [u8]) -> Text {
  text = line.utf8() else fail Problem.not_utf8
  if text.is_blank() or text.trim().starts_with("#") { return "" }

  match text.words().list() {
    ["device", name] => {
      if name == "server" or @ids.has(name) { fail Problem.name_taken }
      @ids[name] = @world.add_sensor(name)
      ""
    }
    ["set", name, setting, value] => @act(name, :change(setting, value))
    ["clear", name, setting] => @act(name, :change(setting, none))
    ["crash", "server"] => @switch_server(false)
    ["restart", "server"] => @switch_server(true)
    ["wake", name] => @act(name, :wake)
    ["sleep", name] => @act(name, :sleep)
    ["crash", name] => @act(name, :crash)
    ["restart", name] => @act(name, :restart)
    ["reset", name] => @act(name, :reset)
    ["deliver", name, number] => @act(name, :deliver(@serial(name, number)))
    ["sync", name] => @sync(name)
    ["show"] => narration.status(@world)
    else => fail Problem.unknown_command
  }
}

fn Player.id(self, name: Str) -> SensorId { @ids.get(name) else fail Problem.unknown_device }

fn Player.serial(self, name: Str, number: Str) -> Serial {
  id = @id(name)
  serial = number.trim_prefix("#").to_int() else fail Problem.unknown_message
  if not @world.sensors[id].link.in_flight.has(serial) { fail Problem.unknown_message }
  serial
}

fn Player.switch_server(edit self, is_up: Bool) -> Text {
  @world.is_server_up = is_up
  "{narration.server_event(@world)}\n"
}

fn Player.act(edit self, name: Str, action: Action) -> Text {
  (_, line) = @apply(@id(name), action)
  line
}

// Wakes the device, and delivers each message of the exchange at once.
fn Player.sync(edit self, name: Str) -> Text {
  id = @id(name)
  var action: Action = :wake, lines = ""
  loop {
    (effect, line) = @apply(id, action)
    lines.add(line)
    action = :deliver(effect.sent else return lines)
  }
}

fn Player.apply(edit self, id: SensorId, action: Action) -> (Effect, Text) {
  effect = @world.apply(id, action)
  (effect, "{narration.event(@world.sensors[id], action, effect)}\n")
}
