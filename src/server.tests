import ./samples { clearing, config, no_group, report, setting }

fn twin_wanting(version: Int) -> Twin {
  var twin = Twin.new()
  for rate in 1..=version { twin.change(setting("rate", "{rate}"), no_group()) }
  twin
}

test "each change makes a new version, and leaves the other settings alone" {
  var twin = twin_wanting(2)
  twin.change(setting("mode", "eco"), no_group())
  expect twin.desired.settings.value == Map.of_pairs([("rate", "2"), ("mode", "eco")])
  twin.change(clearing("rate"), no_group())
  expect twin.desired.settings.value == Map.of_pairs([("mode", "eco")])
  expect twin.desired.version == 4
}

test "own settings hide the group's, even equal ones, until they're cleared" {
  var twin = Twin.new()
  twin.change(setting("rate", "1"), config(1).settings)
  expect not twin.inherit(config(2).settings)
  expect twin.desired == config(1)
  twin.change(clearing("rate"), config(2).settings)
  expect twin.desired == config(2) and twin.own.is_empty()
}

test "inheriting makes a version only if the settings differ, in more than their order" {
  var twin = Twin.new()
  expect twin.inherit(Frozen.of(Map.of_pairs([("low", "2"), ("high", "8")])))
  expect not twin.inherit(Frozen.of(Map.of_pairs([("high", "8"), ("low", "2")])))
  expect twin.inherit(no_group())
  expect twin.desired == Config { version: 2, settings: no_group() }
}

test "every hello gets a new epoch, and none disturbs the report" {
  var twin = twin_wanting(1)
  expect twin.receive(:hello(7)) == (:welcomed, :welcome(7, 1))
  _ = twin.receive(:report(report(1, 1)))
  expect twin.receive(:hello(7)) == (:welcomed, :welcome(7, 2))
  expect twin.reported == report(1, 1)
}

test "an update is sent for every check-in until the device has it" {
  var twin = twin_wanting(2)
  expect twin.receive(:report(report(1, 0))) == (:recorded, :update(1, config(2)))
  expect twin.receive(:report(report(1, 0))) == (:nothing_new, :update(1, config(2)))
  expect twin.receive(:report(report(1, 2))) == (:recorded, none)
  expect twin.receive(:report(report(1, 2))) == (:nothing_new, none)
}

test "a blank report from a new life replaces a higher version from the old one, for good" {
  var twin = twin_wanting(5)
  _ = twin.receive(:report(report(1, 4)))
  expect twin.receive(:report(report(2, 0))) == (:recorded, :update(2, config(5)))
  expect twin.receive(:report(report(1, 5))) == (:stale, none)
  expect twin.reported == report(2, 0)
}

test "within a life, a report of an older version is stale" {
  var twin = twin_wanting(5)
  _ = twin.receive(:report(report(1, 4)))
  expect twin.receive(:report(report(1, 3))) == (:stale, none)
  expect twin.reported == report(1, 4)
}

test "undoing a change that was never sent frees its version" {
  var twin = twin_wanting(1)
  _ = twin.receive(:report(report(1, 0)))
  twin.change(setting("high", "80"), no_group())
  twin.undo(no_group())
  expect twin.desired == config(1) and twin.own == config(1).settings
  expect twin.undoable is none
  expect twin.receive(:report(report(1, 1))) == (:recorded, none)
  twin.change(setting("rate", "2"), no_group())
  expect twin.desired == config(2)
}

test "undoing a change that was sent makes a new version, though no report shows it" {
  var twin = twin_wanting(1)

  // A repeated report draws an update, just as a new one does.
  if each(false, true) { _ = twin.receive(:report(report(1, 0))) }
  twin.change(setting("rate", "2"), no_group())
  expect twin.receive(:report(report(1, 0))).1 == :update(1, config(2))
  twin.undo(no_group())
  expect twin.desired == Config { ..config(1), version: 3 } and twin.own == config(1).settings
  expect twin.undoable is none
}

test "undoing a sent change costs no version if the settings come out the same" {
  var twin = Twin.new()
  _ = twin.inherit(config(1).settings)
  twin.change(setting("rate", "1"), config(1).settings)
  _ = twin.receive(:report(report(1, 0)))
  twin.undo(config(1).settings)
  expect twin.desired == Config { ..config(1), version: 2 } and twin.own.is_empty()
}

test "an undo uncovers a group's change that the mistake hid" {
  var twin = Twin.new()
  _ = twin.inherit(config(1).settings)
  twin.change(setting("rate", "80"), config(1).settings)
  expect not twin.inherit(config(2).settings)
  twin.undo(config(2).settings)
  expect twin.desired == config(2) and twin.own.is_empty()
}
