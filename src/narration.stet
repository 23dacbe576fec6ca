// Puts what happens in a world, and how things stand, into words.
import printf
import unicode
import ./link { Link, Message, Reaction, Serial }
import ./printing { settings_text }
import ./protocol { Config, Report }
import ./settings { Change }
import ./world {
  Action, Effect, GroupEffect, GroupId, Obstacle, Sensor, SensorId, ServerAction, World,
}

// Describes an action that has just been applied to this sensor.
pub fn event(world: World, id: SensorId, action: Action, effect: Effect) -> Text {
  sensor = world.sensors[id]
  var line = "{sensor.name}: {action_text(world, sensor.link, action)}"
  match effect.outcome {
    :undid(undone) => {
      (verb, named) = change_words(undone.change)
      line.add(" ({verb} {named}): wants {config_text(sensor.link.twin.desired)}")
      if undone.was_sent { line.add("; the change was already sent") }
    }
    :done => if action is :change(_) | :move(_) {
      line.add(": {wants_text(sensor, effect.is_new_version)}")
    }
    :handled(reaction) => line.add(": {reaction_text(reaction)}")
    :blocked(obstacle) => line.add(": fails, {obstacle_text(obstacle)}")
  }

  if effect.sent is some(serial) { line.add("; sends {numbered_message(sensor.link, serial)}") }
  printf.replace_control_chars(line)
}

// Describes a change that has just been tried on this group, in a line for it and for each member.
pub fn group_event(world: World, id: GroupId, change: Change, effect: GroupEffect) -> List<Text> {
  group = world.groups[id]
  attempt = "{group.name}: {change_text(change)}"
  var lines = List<Text>()
  match effect {
    :refused => lines.push("{attempt}: fails, {obstacle_text(:server_down)}")
    :accepted(renewed) => {
      lines.push("{attempt}: has {settings_text(group.settings.value)}")
      for member in group.members_in_order() {
        sensor = world.sensors[member]
        lines.push("{sensor.name}: {wants_text(sensor, renewed.has(member))}")
      }
    }
  }

  lines.map(line => printf.replace_control_chars(line))
}

// Describes an action that has just been tried on the server, and what stopped it, if anything. The
// line ends with a newline.
pub fn server_event(action: ServerAction, obstacle: Obstacle?) -> Text {
  why = obstacle else return "{server_action_text(action)}\n"
  "{server_action_text(action)}: fails, {obstacle_text(why)}\n"
}

// The time since the start of a run, as in 01:02:03.456.
pub fn clock(time: Duration) -> Text {
  hours = time / 1h
  minutes = time / 1m % 60
  seconds = time / 1s % 60
  "{hours.zero_pad(2)}:{minutes.zero_pad(2)}:{seconds.zero_pad(2)}.{(time.ms() % 1000).zero_pad(3)}"
}

// A table with a row for each device. Every line ends with a newline.
pub fn status(world: World) -> Text {
  var rows: List<List<Text>> = [["device", "power", "in sync", "desired", "reported", "running"]]
  for sensor in world.sensors {
    rows.push([
      sensor.name,
      sensor.power.name,
      if sensor.link.is_in_sync() { "yes" } else { "no" },
      "v{sensor.link.twin.desired.version}",
      sensor.link.twin.reported.map(report_text) else "nothing",
      config_text(sensor.link.device.config()),
    ])
  }

  unicode.format_table(rows, [])
}

// A line for the group, and one for each member. Every line ends with a newline.
pub fn group_status(world: World, id: GroupId) -> Text {
  group = world.groups[id]
  members = group.members_in_order()
  confirmed = members.count(member => world.sensors[member].link.twin.is_confirmed())
  heading = "{group.name}: has {settings_text(group.settings.value)}, "
    + "confirmed by {confirmed} of {members.size}"
  lines = [heading] + members.map(member => member_text(world.sensors[member]))
  lines.map(line => "{printf.replace_control_chars(line)}\n").join("")
}

fn member_text(sensor: Sensor) -> Text {
  twin = sensor.link.twin
  state = if twin.is_confirmed() { "confirmed" } else { "awaits" }
  "{sensor.name}: {state} {config_text(twin.desired)}, own {settings_text(twin.own.value)}"
}

fn action_text(world: World, pair: Link, action: Action) -> Text {
  match action {
    :change(change) => change_text(change)
    :undo => "operator undoes its last change"
    :move(some(group)) => "operator assigns it to {world.groups[group].name}"
    :move(none) => "operator unassigns it"
    :wake => "wakes"
    :check_in => "checks in"
    :sleep => "sleeps"
    :crash => "crashes"
    :restart => "restarts"
    :reset => "is factory reset"
    :deliver(serial) => "delivery of {numbered_message(pair, serial)}"
    :lose(serial) => "#{serial} is lost"
    :forget(serial) => "#{serial} is forgotten"
  }
}

table server_action_text(action: ServerAction) -> Str {
  :crash   => "server: crashes"
  :restart => "server: restarts"
}

fn change_text(change: Change) -> Text {
  (verb, named) = change_words(change)
  "operator {verb}s {named}"
}

// The verb, and the settings in the order that they were typed.
fn change_words(change: Change) -> (Text, Text) {
  match change {
    :set(values) => ("set", values.map((name, value) => "{name}={value}").join(" "))
    :clear(names) => ("clear", names.keys().join(" "))
  }
}

fn wants_text(sensor: Sensor, is_new_version: Bool) -> Text {
  verb = if is_new_version { "wants" } else { "still wants" }
  "{verb} {config_text(sensor.link.twin.desired)}"
}

table reaction_text(reaction: Reaction) -> Str {
  :at_server(:welcomed)          => "server issues an epoch"
  :at_server(:recorded)          => "server records it"
  :at_server(:nothing_new)       => "server knew that"
  :at_server(:stale)             => "server ignores it as stale"
  :at_device(:joined)            => "device joins"
  :at_device(:applied)           => "device applies it"
  :at_device(:nothing_new)       => "device ignores it as nothing new"
  :at_device(:not_for_this_life) => "device ignores it as meant for its past self"
}

table obstacle_text(obstacle: Obstacle) -> Str {
  :server_down     => "the server is down"
  :device_asleep   => "the device is asleep"
  :device_down     => "the device is down"
  :nothing_to_undo => "there is nothing to undo"
}

fn numbered_message(pair: Link, serial: Serial) -> Text {
  "#{serial} {message_text(pair.in_flight[serial])}"
}

fn message_text(message: Message) -> Text {
  match message {
    :to_server(:hello(nonce)) => "hello({nonce.hex(16)})"
    :to_server(:report(report)) => "report({report_text(report)})"
    :to_device(:welcome(nonce, epoch)) => "welcome({nonce.hex(16)}, epoch {epoch})"
    :to_device(:update(epoch, config)) => "update(epoch {epoch}, v{config.version})"
  }
}

fn report_text(report: Report) -> Text { "epoch {report.epoch}, v{report.config.version}" }

fn config_text(config: Config) -> Text {
  "v{config.version} {settings_text(config.settings.value)}"
}
