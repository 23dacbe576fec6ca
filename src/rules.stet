// The rules of NOTES.md, as they apply to one action. `was` is the device's link before the action,
// and `now` is its link afterward. World.apply claims them all.
import ./link { Link, Serial }
import ./settings
import ./world { Action, Effect, Group, GroupId, Power, Sensor }

pub spec fn is_done(effect: Effect) -> Bool { effect.outcome is not :blocked(_) }

// Whether the nodes that the action needs are on, and an undo has a change to take back.
pub spec fn can_happen(action: Action, sensor: Sensor, is_server_up: Bool) -> Bool {
  match action {
    :change(_) | :move(_) => is_server_up
    :undo => is_server_up and sensor.link.twin.undoable is not none
    :deliver(serial) if sensor.link.in_flight.get(serial) is some(:to_server(_)) => is_server_up
    :deliver(_) | :check_in => sensor.power is :awake
    :wake | :sleep | :crash => sensor.power is not :down
    :restart | :reset | :lose(_) | :forget(_) => true
  }
}

pub spec fn power_after(action: Action, before: Power) -> Power {
  match action {
    :wake | :restart | :reset => :awake
    :sleep => :asleep
    :crash => :down
    :change(_) | :undo | :move(_) | :check_in | :deliver(_) | :lose(_) | :forget(_) => before
  }
}

// Rule 1: only a reset takes a device back, and then it's blank. Whatever it takes is at least as
// new as any version that it ever ran.
pub spec fn never_goes_back(was: Link, now: Link, action: Action) -> Bool {
  running = now.device.config().version
  now.newest_run == max(was.newest_run, running) and match action {
    :reset => now.device.saved is none
    :deliver(_) => running == was.device.config().version or running >= was.newest_run
    else => identical(now.device.saved, was.device.saved)
  }
}

// Rule 2: nothing that was sent before a reset affects the device after it.
pub spec fn ignores_past_lives(was: Link, now: Link, action: Action) -> Bool {
  if action is :reset { return now.reset_after == was.last_sent }
  now.reset_after == was.reset_after
    and if action is :deliver(serial) and serial <= was.reset_after {
      identical(now.device, was.device)
    }
}

// Rule 3: the server takes a report exactly when it was sent after every other that has arrived.
pub spec fn holds_last_report(was: Link, now: Link, action: Action, effect: Effect) -> Bool {
  if is_done(effect)
      and action is :deliver(serial)
      and was.in_flight.get(serial) is some(:to_server(:report(report)))
      and serial > was.last_heard {
    identical(now.twin.reported, some(report)) and now.last_heard == serial
  } else {
    identical(now.twin.reported, was.twin.reported) and now.last_heard == was.last_heard
  }
}

// Rule 5: an accepted change alters the own settings that it names, and nothing but its undo alters
// any. It always makes one version, and nothing but a move or an undo makes another.
pub spec fn keeps_changes(was: Link, now: Link, action: Action, effect: Effect) -> Bool {
  wanted = was.twin.desired
  wants = now.twin.desired
  if is_done(effect) and action is :change(change) {
    wants.version == wanted.version + 1
      and settings.is_changed(was.twin.own.value, now.twin.own.value, change)
  } else if is_done(effect) and action is :undo {
    takes_back(was, now)
  } else if is_done(effect) and action is :move(_) {
    only_inherits(was, now)
  } else {
    identical(wants, wanted) and identical(now.twin.own, was.twin.own)
  }
}

// Rule 10: an undo restores the own settings. It goes back to the earlier version too, unless the
// change was sent. From there, it makes one new version if the desired settings differ.
spec fn takes_back(was: Link, now: Link) -> Bool {
  undoable = was.twin.undoable else return false
  is_sent = was.twin.newest_sent == was.twin.desired.version
  base = if is_sent { was.twin.desired } else { undoable.desired_before }
  wants = now.twin.desired
  identical(now.twin.own, undoable.own_before)
    and if wants.settings == base.settings {
      identical(wants, base)
    } else {
      wants.version == base.version + 1
    }
}

// Rule 10: the server keeps the last accepted change and what it replaced, through any
// crash or reset, until that change is undone or the device is given another version.
pub spec fn remembers_change(was: Link, now: Link, action: Action, effect: Effect) -> Bool {
  kept = now.twin.undoable
  if is_done(effect) and action is :change(change) {
    kept is some(undoable)
      and identical(undoable.change, change)
      and identical(undoable.own_before, was.twin.own)
      and identical(undoable.desired_before, was.twin.desired)
  } else if (is_done(effect) and action is :undo) or has_new_version(was, now) {
    kept is none
  } else {
    identical(kept, was.twin.undoable)
  }
}

// Rule 10: every accepted undo, and nothing else, names the change that the server kept. It says
// that the change was sent exactly when its version was.
pub spec fn names_what_it_undid(was: Link, action: Action, effect: Effect) -> Bool {
  :undid(undone) = effect.outcome else return not (is_done(effect) and action is :undo)
  action is :undo
    and was.twin.undoable is some(undoable)
    and identical(undone.change, undoable.change)
    and undone.was_sent == (was.twin.newest_sent == was.twin.desired.version)
}

// The harm behind rule 10: without a warning, the device has never run the change's version, and no
// update that's still on its way can give it that.
pub spec fn is_safe_unless_warned(was: Link, effect: Effect) -> Bool {
  if effect.outcome is :undid(undone) and not undone.was_sent {
    was.newest_run < was.twin.desired.version and every _, message in was.in_flight {
      if message is :to_device(:update(_, config)) { config.version < was.twin.desired.version }
    }
  }
}

// A version counts as sent from when an update carries it, and no sooner.
pub spec fn knows_what_it_sent(was: Link, now: Link, effect: Effect) -> Bool {
  if has_new_version(was, now) and now.twin.newest_sent >= now.twin.desired.version { return false }
  if effect.sent is some(serial)
      and now.in_flight.get(serial) is some(:to_device(:update(_, config))) {
    now.twin.newest_sent == config.version
  } else {
    now.twin.newest_sent == was.twin.newest_sent
  }
}

pub spec fn has_new_version(was: Link, now: Link) -> Bool {
  now.twin.desired.version > was.twin.desired.version
}

// All that a move or a group's change may do to a device: it wants one new version if its desired
// settings came out different, which leaves nothing to undo. Otherwise nothing happens to it.
pub spec fn only_inherits(was: Link, now: Link) -> Bool {
  if now.twin.desired.settings == was.twin.desired.settings { return identical(now, was) }
  now.twin.desired.version == was.twin.desired.version + 1
    and now.twin.undoable is none
    and now.twin.newest_sent == was.twin.newest_sent
    and identical(now.twin.own, was.twin.own)
    and identical(now.twin.reported, was.twin.reported)
    and identical(now.device, was.device)
    and identical(now.in_flight, was.in_flight)
    and now.newest_run == was.newest_run
    and now.reset_after == was.reset_after
    and now.last_heard == was.last_heard
}

// Rule 6: a device that wakes, boots or checks in starts an exchange of at most five messages. Each
// of them leads to the next, and the last leaves the two in sync.
pub spec fn makes_progress(was: Link, now: Link, action: Action, effect: Effect) -> Bool {
  match action {
    :wake | :check_in | :restart | :reset =>
      effect.sent is some(first) and 0 < now.hops_to_sync(first) <= 5
    :deliver(serial) => was.hops_to_sync(serial) == 0
      or if effect.sent is some(next) {
        0 < now.hops_to_sync(next) < was.hops_to_sync(serial)
      } else {
        now.is_in_sync()
      }
    :change(_) | :undo | :move(_) | :sleep | :crash | :lose(_) | :forget(_) => effect.sent is none
  }
}

// Rule 6: only a new version or a reset takes a device out of sync. Besides those, an exchange is
// only set back by a restart, by losing or forgetting its own message, or by undoing its version.
pub spec fn keeps_progress(was: Link, now: Link, action: Action, effect: Effect) -> Bool {
  if action is :reset or has_new_version(was, now) { return true }
  if was.is_in_sync() and not now.is_in_sync() { return false }
  if action is :undo and now.twin.desired.version < was.twin.desired.version { return true }
  action is :restart or every serial: Serial {
    if was.hops_to_sync(serial) > 0
        and not (action is :lose(gone) | :forget(gone) and gone == serial) {
      now.hops_to_sync(serial) == was.hops_to_sync(serial)
        or now.is_nearer(effect.sent, was.hops_to_sync(serial))
    }
  }
}

// Rule 5: every group keeps its name, and all but the one that's changed keep their settings.
pub spec fn keeps_groups(was: [Group], now: [Group], changed: GroupId?) -> Bool {
  now.size == was.size and every id, group in was {
    now[id].name == group.name and (changed == id or identical(now[id].settings, group.settings))
  }
}

// Rule 8: a device's desired settings are exactly its group's, with its own laid over them.
pub spec fn follows_group(sensor: Sensor, groups: [Group]) -> Bool {
  if sensor.group is some(id) {
    groups.get(id) is some(group) and sensor.link.follows(group.settings.value)
  } else {
    sensor.link.follows(Map())
  }
}

// All that a change to this group may do to a device.
pub spec fn takes_group_change(was: Sensor, now: Sensor, changed: GroupId) -> Bool {
  if was.group != changed { return identical(now, was) }
  now.name == was.name
    and now.power == was.power
    and now.group == was.group
    and only_inherits(was.link, now.link)
}
