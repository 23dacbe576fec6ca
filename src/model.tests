// Plays generated scripts beside a plain model, which shares no code with the server.
import ./protocol { Config }
import ./script { Player }
import ./world { World }

type DeviceName = a | b | c
type GroupName = cold | warm
pub type Setting = high | low | rate

// Each of these sets its three settings to 0 or 1, or clears them, and leaves out those with none.
pub type Edit = set(Bool?, Bool?, Bool?) | clear(Bool, Bool, Bool)

// `deliver` counts back from the device's newest message, and wraps around.
type Step =
  | edit_device(DeviceName, Edit)
  | edit_group(GroupName, Edit)
  | undo(DeviceName)
  | move(DeviceName, GroupName?)
  | sync(DeviceName)
  | restart(DeviceName)
  | reset(DeviceName)
  | deliver(DeviceName, u8)
  | blip  // The server is down for the next step.

// A value for each Setting, in order.
type Values = [Int?; 3]

const blank: Values = [none, none, none]

data ModelDevice {
  own: Values = blank,
  group: GroupName? = none,
  versions: List<Values> = [blank],
  newest_run: Int = 0,
  own_before: Values? = none,  // This is none if there's nothing to undo.
  last_change: Text = "",      // As an undo prints it.
  sent: Set<Int> = Set(),      // The versions that were seen on the network.
}

data Model { devices: List<ModelDevice>, groups: List<Values> }

fn Edit.verb(self) -> Str {
  if self is :set(_, _, _) { "set" } else { "clear" }
}

// The settings that it names, with `separator` before each value. They aren't in the order that
// they're printed in brackets.
fn Edit.named(self, separator: Str) -> Text {
  var named = List<Text>()
  for setting in Setting.all.reversed() {
    match self {
      :set(x, y, z) => if [x, y, z][Int(setting)] is some(on) {
        named.push("{setting.name}{separator}{if on { 1 } else { 0 }}")
      }
      :clear(x, y, z) => if [x, y, z][Int(setting)] { named.push(setting.name) }
    }
  }

  named.join(" ")
}

// As in "set a low 1 high 0". It's none if it names no setting.
pub fn Edit.script_line(self, target: Str) -> Text? {
  typed = @named(" ")
  if typed.is_empty() { none } else { "{@verb()} {target} {typed}" }
}

// As in "a: operator sets low=1 high=0".
fn Edit.printed(self, target: Str) -> Text { "{target}: operator {@verb()}s {@named("=")}" }

fn Edit.apply(self, edit values: Values) {
  for i in 0..3 {
    match self {
      :set(x, y, z) => if [x, y, z][i] is some(on) {
        values[i] = if on { 1 } else { 0 }
      }
      :clear(x, y, z) => if [x, y, z][i] { values[i] = none }
    }
  }
}

fn brackets(values: Values) -> Text {
  pairs = Setting.all.filter_map(setting => values[Int(setting)].map(n => "{setting.name}={n}"))
  "[{pairs.join(" ")}]"
}

fn Model.members(self, group: GroupName) -> List<DeviceName> {
  DeviceName.all.filter(name => @devices[Int(name)].group == group)
}

// Works out the device's desired settings afresh, and returns what's printed of them.
fn Model.rework(edit self, name: DeviceName, is_always_new: Bool) -> Text {
  edit device = @devices[Int(name)]
  var desired = if device.group is some(group) { copy @groups[Int(group)] } else { blank }
  for i in 0..3 { desired[i] = device.own[i] else desired[i] }
  is_new = is_always_new or device.versions.last() != desired
  if is_new { device.versions.push(desired) }
  if is_new and not is_always_new { device.own_before = none }
  "{if is_new { "" } else { "still " }}wants v{device.versions.size - 1} {brackets(desired)}"
}

// Takes a step that the server accepts, and returns what's printed after the operator's words.
fn Model.accept(edit self, step: Step) -> Text {
  match step {
    :edit_device(name, change) => {
      @devices[Int(name)].own_before = @devices[Int(name)].own
      @devices[Int(name)].last_change = "{change.verb()} {change.named("=")}"
      change.apply(edit @devices[Int(name)].own)
      ": {@rework(name, true)}"
    }
    :undo(name) => {
      edit device = @devices[Int(name)]
      device.own = device.own_before.take() else return ": fails, there is nothing to undo"
      was_sent = device.sent.has(device.versions.size - 1)
      if not was_sent { _ = device.versions.pop() }
      wants = @rework(name, false).trim_prefix("still ")
      warning = if was_sent { "; the change was already sent" } else { "" }
      " ({@devices[Int(name)].last_change}): {wants}{warning}"
    }
    :edit_group(group, change) => {
      change.apply(edit @groups[Int(group)])
      var text = ": has {brackets(@groups[Int(group)])}"
      for name in @members(group) { text.add("\n{name.name}: {@rework(name, false)}") }
      text
    }
    :move(name, group) => {
      @devices[Int(name)].group = group
      ": {@rework(name, false)}"
    }
    else => panic("only the operator's steps are accepted")
  }
}

// This is none if there's nothing to type, as for a message that was never sent.
fn Step.script_line(self, played: World) -> Text? {
  match self {
    :edit_device(name, change) => change.script_line(name.name)
    :edit_group(group, change) => change.script_line(group.name)
    :undo(name) => "undo {name.name}"
    :move(name, some(group)) => "assign {name.name} {group.name}"
    :move(name, none) => "unassign {name.name}"
    :sync(name) => "sync {name.name}"
    :restart(name) => "restart {name.name}"
    :reset(name) => "reset {name.name}"
    :deliver(name, back) => {
      sent = played.sensors[Int(name)].link.last_sent
      if sent > 0 { "deliver {name.name} {sent - back % sent}" } else { none }
    }
    :blip => none
  }
}

// What's printed first for an operator's step. It's none for any other step.
fn Step.operator_words(self) -> Text? {
  match self {
    :edit_device(name, change) => change.printed(name.name)
    :edit_group(group, change) => change.printed(group.name)
    :undo(name) => "{name.name}: operator undoes its last change"
    :move(name, some(group)) => "{name.name}: operator assigns it to {group.name}"
    :move(name, none) => "{name.name}: operator unassigns it"
    :sync(_) | :restart(_) | :reset(_) | :deliver(_, _) | :blip => none
  }
}

// The model has no messages, so it asks the real server which version was last reported.
fn Model.show(self, group: GroupName, played: World) -> Text {
  var rows = "", confirmed = 0
  for name in @members(group) {
    device = @devices[Int(name)]
    version = device.versions.size - 1
    reported = played.sensors[Int(name)].link.twin.reported
    state = if reported is some(held) and held.config.version == version {
      "confirmed"
    } else {
      "awaits"
    }

    if state == "confirmed" { confirmed += 1 }
    rows.add("{name.name}: {state} v{version} {brackets(device.versions[version])}")
    rows.add(", own {brackets(device.own)}\n")
  }

  "{group.name}: has {brackets(@groups[Int(group)])}, "
    + "confirmed by {confirmed} of {@members(group).size}\n{rows}"
}

fn values_of(config: Config) -> Values {
  var values = blank
  for setting in Setting.all {
    values[Int(setting)] = config.settings.get(setting.name)?.to_int()
  }

  values
}

fn expect_same_as_model(steps: [Step]) {
  var player = Player.new()
  for line in ["group cold", "device a", "device b", "group warm", "device c"] {
    _ = player.play(line)
  }

  var model = Model { devices: List.filled(3, ModelDevice {}), groups: [blank, blank] }
  var is_down = false
  for step in steps {
    if step.script_line(player.world) is some(line) {
      output = player.play(line)
      if step.operator_words() is some(words) {
        outcome = if is_down { ": fails, the server is down" } else { model.accept(step) }
        expect output == "{words}{outcome}\n"
      }
    }

    is_down = step is :blip
    _ = player.play(if is_down { "crash server" } else { "restart server" })
    for group in GroupName.all {
      expect player.play("show {group.name}") == model.show(group, player.world)
    }

    // Each device runs a whole version, and unless it's blank, the newest that it ever ran.
    for id, edit device in model.devices {
      running = player.world.sensors[id].link.device.config()
      expect values_of(running) == device.versions[running.version]
      expect running.version == 0 or running.version >= device.newest_run
      device.newest_run = max(device.newest_run, running.version)

      // No number is used again once an update has carried it.
      for _, message in player.world.sensors[id].link.in_flight {
        :to_device(:update(_, config)) = message else continue
        expect values_of(config) == device.versions[config.version]
        _ = device.sent.add(config.version)
      }
    }
  }

  _ = player.play("restart server")
  for name in DeviceName.all {
    _ = player.play("sync {name.name}")
    pair = player.world.sensors[Int(name)].link
    expect pair.twin.is_confirmed()
    expect values_of(pair.device.config()) == model.devices[Int(name)].versions.last()
  }
}

test "groups and undos follow a plain model, through any moves, resets and late messages" (
  steps: List<Step>,
) {
  expect_same_as_model(steps)
}

// Generated steps are spread over three devices, so they seldom crowd around one undo.
test "so does an undo, after any two steps that follow the mistake" {
  choices: List<Step> = [
    :edit_device(:a, :clear(true, false, false)),
    :edit_group(:cold, :set(true, none, none)),
    :edit_group(:cold, :set(none, true, none)),
    :undo(:a),
    :move(:a, none),
    :sync(:a),
    :restart(:a),
    :reset(:a),
    :deliver(:a, 0),
    :blip,
  ]
  expect_same_as_model([
    :edit_group(:cold, :set(false, none, none)),
    :move(:a, :cold),
    :sync(:a),
    :edit_device(:a, :set(each(true, false), none, none)),
    each(choices),
    each(choices),
    :undo(:a),
    :edit_device(:a, :set(none, none, true)),
    :deliver(:a, 0),
  ])
}
