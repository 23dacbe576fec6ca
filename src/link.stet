// One device, the server's record of it, and the messages between them. The caller plays the
// network: it may deliver any message in flight, at any time, any number of times, or never.
import ./device { Device, DeviceReaction }
import ./protocol { Config, Epoch, Nonce, Report, Settings, ToDevice, ToServer }
import ./server { ServerReaction, Twin, Undone }
import ./settings { Change }

pub type Message = to_server(ToServer) | to_device(ToDevice)

// A link numbers its messages from 1, in the order that they're sent. The nodes never see this.
pub type Serial = Int

// What the node that received a message did with it.
pub type Reaction = at_server(ServerReaction) | at_device(DeviceReaction)
pub data Delivery { reaction: Reaction, reply: Serial? }

pub type Link {
  pub readonly twin: Twin = Twin.new(),
  pub readonly device: Device,
  pub readonly in_flight: Map<Serial, Message> = Map(),
  pub readonly last_sent: Serial = 0,
  echoes: Map<Nonce, Int> = Map(),  // How many of the welcomes in flight echo each nonce.

  // What an onlooker would remember. These take no space, and no node can read them.
  last_epoch: ProofOnly<Int> = proof_only(0),  // The last epoch that the device took, in any life.

  // Every version so far, but for those that were undone before they were sent.
  asked_for: ProofOnly<List<Config>> = proof_only([Config.factory()]),

  // The last-sent report that reached the server.
  pub readonly last_heard: ProofOnly<Serial> = proof_only(0),

  // The highest version that the device ever ran.
  pub readonly newest_run: ProofOnly<Int> = proof_only(0),

  // The last message that was sent before the last reset.
  pub readonly reset_after: ProofOnly<Serial> = proof_only(0),
}
  // Rule 1: unless a reset has left it blank, the device runs the newest version that it ever ran.
  claim @device.config().version == @newest_run or @device.config().version == 0

  // Rule 4: the device runs exactly what the operator asked for at some point.
  claim @was_asked_for(@device.config())

  // Rule 5: the server wants what the operator asked for last.
  claim @asked_for.size == @twin.desired.version + 1 and @was_asked_for(@twin.desired)

  // A device is never called confirmed unless it has really run the settings that are wanted now.
  claim if @twin.is_confirmed() {
    @newest_run == @twin.desired.version
      and @twin.reported is some(held)
      and identical(held.config, @twin.desired)
  }

  // No method, even one that's added later, can keep those rules by rewriting the past.
  claim every method {
    @newest_run == max(old @newest_run, @device.config().version)
  }
  claim every method except [change, inherit, undo] { identical(@asked_for, old @asked_for) }
  claim every method except [change, undo] { identical(@twin.own, (old @twin).own) }
  claim every method except [reset] {
    @reset_after == old @reset_after and @device.config().version >= (old @device).config().version
  }
  claim every method except [deliver] {
    @last_heard == old @last_heard and identical(@twin.reported, (old @twin).reported)
  }

  // Once a version has been sent, its number stands for those settings for good, despite any undo.
  claim every method {
    @twin.newest_sent >= (old @twin).newest_sent and every version in 0..=(old @twin).newest_sent {
      identical(@asked_for.get(version), (old @asked_for).get(version))
    }
  }

  // Rule 10: the server sends only what it wants at that moment, so never a change that's undone.
  claim every method { @sent_only_desired(old self) }

  // A message keeps its number and its contents, and a new one gets a higher number.
  claim every method { @last_sent >= old @last_sent }
  claim every method {
    every serial, message in @in_flight {
      serial > old @last_sent or identical((old @in_flight).get(serial), some(message))
    }
  }

  claim every nonce: Nonce {
    (@echoes.get(nonce) else 0) == @in_flight.values().count(message => echoed(message) == nonce)
  }

  // The rest is why the rules hold.
  claim @was_asked_for(Config.factory())
  claim 0 <= @last_heard <= @last_sent
  claim if @twin.reported is some(held) { @was_reported(held) } else { @last_heard == 0 }
  claim 0 <= @newest_run <= @twin.newest_sent <= @twin.desired.version
  claim if @twin.undoable is some(undoable) {
    undoable.desired_before.version == @twin.desired.version - 1
      and @was_asked_for(undoable.desired_before)
  }
  claim 0 <= @last_epoch <= @twin.epochs_issued
  claim 0 <= @reset_after <= @last_sent
  claim if @device.saved is some(saved) { saved.epoch == @last_epoch }
  claim every serial, message in @in_flight {
    1 <= serial <= @last_sent and @is_possible(message, serial <= @reset_after)
  }

  // The order of epochs and versions agrees with the order in which the reports were sent.
  claim every first, earlier in @in_flight {
    every second, later in @in_flight {
      if first <= second and earlier is :to_server(:report(a)) and later is :to_server(:report(b)) {
        is_in_order(a, b)
      }
    }
  }
  claim every serial, message in @in_flight {
    if message is :to_server(:report(report)) and @twin.reported is some(held) {
      if serial <= @last_heard { is_in_order(report, held) } else { is_in_order(held, report) }
    }
  }

spec fn is_in_order(a: Report, b: Report) -> Bool {
  a.epoch <= b.epoch and if a.epoch == b.epoch { a.config.version <= b.config.version }
}

spec fn Link.was_asked_for(self, config: Config) -> Bool {
  config.version < @asked_for.size and identical(@asked_for[config.version], config)
}

// What is known of any report that the device has sent.
spec fn Link.was_reported(self, report: Report) -> Bool {
  report.epoch <= @last_epoch
    and report.config.version <= @newest_run
    and @was_asked_for(report.config)
    and if @device.saved is some(saved) { is_in_order(report, saved) }
}

// What is known of any message in flight.
spec fn Link.is_possible(self, message: Message, is_from_past_life: Bool) -> Bool {
  match message {
    :to_server(:hello(_)) => true
    :to_server(:report(report)) =>
      @was_reported(report) and not (is_from_past_life and @is_current(report.epoch))

    // A welcome that the device would take was written in this life, so its epoch is a new one.
    :to_device(:welcome(nonce, epoch)) => epoch <= @twin.epochs_issued
      and if @device.saved is none and nonce == @device.nonce {
        epoch > @last_epoch and not is_from_past_life
      }

    // So an update with that epoch was written after the reset, when nothing older was wanted.
    :to_device(:update(epoch, config)) => epoch <= @last_epoch
      and @was_asked_for(config)
      and config.version <= @twin.newest_sent
      and if @is_current(epoch) {
        not is_from_past_life and (config.version >= @newest_run or @device.config().version > 0)
      }
  }
}

spec fn Link.is_current(self, epoch: Epoch) -> Bool {
  @device.saved is some(saved) and saved.epoch == epoch
}

spec fn Link.sent_only_desired(self, was: Link) -> Bool {
  every serial, message in @in_flight {
    if serial > was.last_sent and message is :to_device(:update(_, config)) {
      identical(config, @twin.desired)
    }
  }
}

pub fn Link.new(nonce: Nonce) -> Link { Link { device: Device.boot(none, nonce) } }

// Whether the device has the latest settings, and the server knows that it does.
pub fn Link.is_in_sync(self) -> Bool {
  claim result
    == (@device.config() == @twin.desired
      and @twin.reported is some(held)
      and held.config == @twin.desired
      and @is_current(held.epoch))

  saved = @device.saved else return false
  saved.config == @twin.desired and @twin.reported == saved
}

// The protocol's one assumption is that a device never draws a nonce for which this is false.
pub fn Link.is_fresh(self, nonce: Nonce) -> Bool {
  claim result == every _, message in @in_flight { echoed(message) != nonce }

  (@echoes.get(nonce) else 0) == 0
}

fn echoed(message: Message) -> Nonce? {
  if message is :to_device(:welcome(nonce, _)) { nonce } else { none }
}

pub fn Link.change(edit self, change: Change, inherited: Frozen<Settings>) {
  // Rule 5: a change makes a new version, and alters only the own settings that it names.
  claim @asked_for == old @asked_for + [@twin.desired]
  claim settings.is_changed((old @twin).own.value, @twin.own.value, change)

  claim @follows(inherited.value)
  claim identical(@device, old @device) and identical(@twin.reported, (old @twin).reported)

  @twin.change(change, inherited)
  @asked_for = proof_only(@asked_for + [@twin.desired])
}

// Returns whether that made a new version.
pub fn Link.inherit(edit self, inherited: Frozen<Settings>) -> Bool {
  claim result == (@twin.desired.settings != (old @twin).desired.settings)
  claim if result {
    @asked_for == old @asked_for + [@twin.desired]
  } else {
    identical(self, old self)
  }

  claim @follows(inherited.value)
  claim identical(@device, old @device) and identical(@twin.reported, (old @twin).reported)

  if not @twin.inherit(inherited) { return false }
  @asked_for = proof_only(@asked_for + [@twin.desired])
  true
}

pub fn Link.undo(edit self, inherited: Frozen<Settings>) -> ignorable Undone {
  // Rule 5: an undo takes back no version but the last.
  claim every version in 0..(old @twin).desired.version {
    identical(@asked_for.get(version), (old @asked_for).get(version))
  }

  claim @follows(inherited.value)
  claim identical(@device, old @device) and identical(@twin.reported, (old @twin).reported)

  undone = @twin.undo(inherited)
  @asked_for = proof_only(@asked_for[..@twin.desired.version] + [@twin.desired])
  undone
}

// For its claim alone: a mistake that's undone at once costs the device no version, and so no
// battery. If it was in sync or confirmed, it is so again.
pub fn undo_leaves_no_trace(take pair: Link, mistake: Change, inherited: Frozen<Settings>) -> Bool {
  proved require pair.follows(inherited.value)

  claim result

  was = pair
  pair.change(mistake, inherited)
  pair.undo(inherited)
  pair.twin.own == was.twin.own
    and pair.twin.desired == was.twin.desired
    and pair.twin.is_confirmed() == was.twin.is_confirmed()
    and pair.is_in_sync() == was.is_in_sync()
}

// Rule 8, given the settings of the device's group.
pub spec fn Link.follows(self, inherited: Settings) -> Bool {
  settings.is_laid_over(@twin.own.value, inherited, @twin.desired.settings.value)
}

// The device boots after a crash.
pub fn Link.restart(edit self, nonce: Nonce) {
  require @is_fresh(nonce)

  // A crash loses the nonce, and no settings.
  claim @device.nonce == nonce
  claim identical(@device.saved, old @device.saved) and identical(@twin, old @twin)

  @device = Device.boot(@device.saved, nonce)
}

// The device boots after a factory reset.
pub fn Link.reset(edit self, nonce: Nonce) {
  require @is_fresh(nonce)

  claim @device.saved is none and @reset_after == @last_sent and identical(@twin, old @twin)

  @device = Device.boot(none, nonce)
  @reset_after = proof_only(@last_sent)
}

pub fn Link.check_in(edit self) -> Serial {
  // Rule 6: whatever happened before, a check-in starts an exchange of at most five messages.
  claim 0 < @hops_to_sync(result) <= 5

  claim identical(@device, old @device) and identical(@twin, old @twin)

  @last_sent += 1
  @in_flight[@last_sent] = :to_server(@device.check_in())
  @last_sent
}

// The message stays in flight, so that it can arrive again.
pub fn Link.deliver(edit self, serial: Serial) -> Delivery {
  require @in_flight.has(serial)

  // Rule 1: no message takes the device back, whether to an older version or to a blank one.
  claim @device.config().version >= (old @device).config().version

  // Rule 2: nothing that was sent before a reset affects the device after it.
  claim if serial <= @reset_after { identical(@device, old @device) }

  // Rule 3: the server takes a report exactly when it was sent after every other that has arrived.
  claim if (old @in_flight)[serial] is :to_server(:report(report)) and serial > old @last_heard {
    identical(@twin.reported, some(report)) and @last_heard == serial
  } else {
    identical(@twin.reported, (old @twin).reported) and @last_heard == old @last_heard
  }

  // Rule 5: no message changes what the operator wants.
  claim identical(@twin.desired, (old @twin).desired)

  // Rule 6: once a device has caught up, no late message undoes that.
  claim if (old self).is_in_sync() { @is_in_sync() }

  // Rule 6: they only come into sync as the server records a report.
  claim if @is_in_sync() and not (old self).is_in_sync() {
    result.reaction is :at_server(:recorded)
  }

  // Rule 6: each message of an exchange leads to the next, and the last leaves the two in sync.
  spec hops = (old self).hops_to_sync(serial)
  claim if hops > 0 {
    if result.reply is some(next) { 0 < @hops_to_sync(next) < hops } else { @is_in_sync() }
  }

  // Rule 6: no message, however late, sets back an exchange that's under way. If it puts one out of
  // date, its own reply is further along.
  claim every other: Serial {
    if (old self).hops_to_sync(other) > 0 {
      @hops_to_sync(other) == (old self).hops_to_sync(other)
        or @is_nearer(result.reply, (old self).hops_to_sync(other))
    }
  }

  (reaction, reply) = hand_over(@in_flight[serial], edit @twin, edit @device)
  @newest_run = proof_only(max(@newest_run, @device.config().version))
  @last_epoch = proof_only(@device.saved?.epoch else @last_epoch)
  @last_heard = proof_only(
    if @in_flight[serial] is :to_server(:report(_)) {
      max(@last_heard, serial)
    } else {
      @last_heard
    },
  )
  message = reply else return Delivery { reaction, reply: none }
  if echoed(message) is some(nonce) { @echoes.get_or_insert(nonce, 0) += 1 }
  @last_sent += 1
  @in_flight[@last_sent] = message
  Delivery { reaction, reply: @last_sent }
}

// The network has no more copies of this message.
pub fn Link.forget(edit self, serial: Serial) {
  claim every other: Serial {
    @in_flight.has(other) == (other != serial and (old @in_flight).has(other))
  }

  claim identical(@device, old @device) and identical(@twin, old @twin)

  message = @in_flight.swap_remove(serial) else return
  nonce = echoed(message) else return
  @echoes[nonce] -= 1
  if @echoes[nonce] == 0 { _ = @echoes.swap_remove(nonce) }
}

// How many deliveries at most, starting with this one, bring the two in sync. It's 0 for a message
// that's gone or out of date.
pub spec fn Link.hops_to_sync(self, serial: Serial) -> Int {
  message = @in_flight.get(serial) else return 0
  is_behind = @device.config().version < @twin.desired.version
  match message {
    :to_server(:hello(nonce)) if @device.saved is none and nonce == @device.nonce => 5
    :to_device(:welcome(nonce, _)) if @device.saved is none and nonce == @device.nonce => 4
    :to_server(:report(report))
      if is_behind and @is_current(report.epoch) and not @is_stale(report) => 3
    :to_device(:update(epoch, config))
      if is_behind and @is_current(epoch) and config.version == @twin.desired.version => 2
    :to_server(:report(report))
      if @is_current(report.epoch) and report.config.version == @twin.desired.version => 1
    else => 0
  }
}

spec fn Link.is_stale(self, report: Report) -> Bool {
  @twin.reported is some(held) and not is_in_order(held, report)
}

// Whether the two are in sync, or this reply gets them there in fewer hops than these.
pub spec fn Link.is_nearer(self, reply: Serial?, hops: Int) -> Bool {
  @is_in_sync() or (reply is some(next) and 0 < @hops_to_sync(next) < hops)
}

fn hand_over(message: Message, edit twin: Twin, edit sensor: Device) -> (Reaction, Message?) {
  match message {
    :to_server(request) => {
      (reaction, reply) = twin.receive(request)
      (:at_server(reaction), reply.map(answer => Message.to_device(answer)))
    }
    :to_device(answer) => {
      (reaction, reply) = sensor.receive(answer)
      (:at_device(reaction), reply.map(request => Message.to_server(request)))
    }
  }
}
