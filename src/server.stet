// The rules that the server follows. It keeps a Twin for each device, and must write the Twin to
// disk before it sends a reply or confirms a change. So a crash has nothing to lose.
import ./protocol { Config, Report, Settings, ToDevice, ToServer, Version }
import ./settings { Change }

// All that the server knows about one device.
pub type Twin {
  pub readonly own: Frozen<Settings> = Frozen.of(Map()),  // What was set on the device by name.
  pub readonly desired: Config = Config.factory(),
  pub readonly reported: Report? = none,
  pub readonly epochs_issued: Int where it >= 0 = 0,
  pub readonly newest_sent: Version = 0,  // The highest version that any update has carried.
  pub readonly undoable: UndoableChange? = none,  // This is none if there's nothing to undo.
}

// A change to a device, and what it replaced.
pub data UndoableChange { change: Change, own_before: Frozen<Settings>, desired_before: Config }

// The change that an undo took back, and whether any update had carried the version that it made.
pub data Undone { change: Change, was_sent: Bool }

// What the server did with a message.
pub type ServerReaction = welcomed | recorded | nothing_new | stale

pub fn Twin.new() -> Twin { Twin {} }

// Changes the device's own settings, which always makes one version. `inherited` is its group's.
pub fn Twin.change(edit self, change: Change, inherited: Frozen<Settings>) {
  @undoable = UndoableChange { change, own_before: @own, desired_before: @desired }
  @own = change.applied_to(@own.value)
  @desired = Config { version: @desired.version + 1, settings: settings.lay_over(@own, inherited) }
}

// The device has moved, or its group has changed. Updates cost battery, so this only makes a
// version if the settings come out different. Returns whether it did.
pub fn Twin.inherit(edit self, inherited: Frozen<Settings>) -> Bool {
  wanted = settings.lay_over(@own, inherited)
  if wanted == @desired.settings { return false }
  @desired = Config { version: @desired.version + 1, settings: wanted }
  @undoable = none
  true
}

// Takes back the last change to the device's own settings.
pub fn Twin.undo(edit self, inherited: Frozen<Settings>) -> ignorable Undone {
  undoable = @undoable.take() else panic("there is nothing to undo")
  @own = undoable.own_before

  // Once a version has been sent, the device may run it, whatever it has reported so far. So that
  // number is used up, and only a higher one can bring the old settings back.
  was_sent = @newest_sent >= @desired.version
  if not was_sent { @desired = undoable.desired_before }

  // This makes that higher version. It also uncovers any move or group's change that was hidden.
  _ = @inherit(inherited)
  Undone { change: undoable.change, was_sent }
}

// Whether the server holds a report of the desired version. The device may have been reset since.
pub fn Twin.is_confirmed(self) -> Bool {
  claim result == (@reported is some(held) and held.config.version == @desired.version)

  @reported?.config.version == @desired.version
}

// Epochs come first, because a reset takes a device's version back to 0.
fn is_before(a: Report, b: Report) -> Bool {
  a.epoch < b.epoch or (a.epoch == b.epoch and a.config.version < b.config.version)
}

// Returns the reaction and the reply.
pub fn Twin.receive(edit self, message: ToServer) -> (ServerReaction, ToDevice?) {
  match message {
    // This may be a late hello from a life that has ended, so `reported` has to stay as it is. Only
    // a report shows that a device took the epoch.
    :hello(nonce) => {
      @epochs_issued += 1
      (:welcomed, :welcome(nonce, @epochs_issued))
    }
    :report(report) => {
      if @reported is some(held) {
        if is_before(report, held) { return (:stale, none) }
        if not is_before(held, report) { return (:nothing_new, @update_for(report)) }
      }

      @reported = report
      (:recorded, @update_for(report))
    }
  }
}

fn Twin.update_for(edit self, report: Report) -> ToDevice? {
  if report.config.version >= @desired.version { return none }
  @newest_sent = @desired.version
  :update(report.epoch, @desired)
}
