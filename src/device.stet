// The rules that a device follows. It must write `saved` to flash before it sends a reply.
import ./protocol { Config, Nonce, Report, ToDevice, ToServer }

pub type Device {
  pub readonly nonce: Nonce,    // This is in memory, so a crash loses it.
  pub readonly saved: Report?,  // This is in flash, so only a factory reset loses it.
}

// What a device did with a message.
pub type DeviceReaction = joined | applied | not_for_this_life | nothing_new

// After a factory reset, `saved` is none. The nonce has to be freshly drawn.
pub fn Device.boot(take saved: Report?, nonce: Nonce) -> Device { Device { nonce, saved } }

// The settings that the device is running.
pub fn Device.config(self) -> Config {
  if @saved is some(saved) { saved.config } else { Config.factory() }
}

// What to send on waking, and again every few seconds while awake. This is the protocol's only
// retry, so the server needs no timers.
pub fn Device.check_in(self) -> ToServer {
  if @saved is some(saved) { :report(saved) } else { :hello(@nonce) }
}

// Returns the reaction and the reply.
pub fn Device.receive(edit self, message: ToDevice) -> (DeviceReaction, ToServer?) {
  match message {
    :welcome(nonce, epoch) => {
      if nonce != @nonce { return (:not_for_this_life, none) }

      // A repeated hello earns a second epoch. Taking it would blank the settings.
      if @saved is not none { return (:nothing_new, none) }
      @saved = Report { epoch, config: Config.factory() }
      (:joined, @check_in())
    }
    :update(epoch, config) => {
      saved = @saved else return (:not_for_this_life, none)
      if epoch != saved.epoch { return (:not_for_this_life, none) }
      if config.version <= saved.config.version { return (:nothing_new, none) }
      @saved = Report { epoch, config }
      (:applied, @check_in())
    }
  }
}
