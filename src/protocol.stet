// The messages between the server and one device.
//
//     device                          server
//       | -- hello(nonce) ------------> |   only until the device has an epoch
//       | <----- welcome(nonce, epoch) -|
//       | -- report(epoch, config) ---> |   at every check-in, and after every change
//       | <---- update(epoch, config) --|   only if the report is behind
//
// A life lasts from one factory reset to the next. The nonce shows the device that a welcome was
// written during this life. The server never issues an epoch twice, so that epoch is higher than
// any that an earlier life took, and both sides can use it to tell lives apart.
import ./setting_syntax { SettingName, SettingValue }

// A random number that a device draws each time it boots.
pub type Nonce = u64

// The server's number for one life of a device.
pub type Epoch = Int where it >= 1

// Numbers the settings that were wanted for one device, in order. Version 0 is the factory's.
pub type Version = Int where it >= 0

// A value for each setting that differs from the factory's.
pub type Settings = Map<SettingName, SettingValue>

// All of a device's settings. They always travel whole, so a lost message leaves no gap to fill.
pub data Config { version: Version, settings: Frozen<Settings> }

pub fn Config.factory() -> Config {
  claim result.version == 0 and result.settings.is_empty()

  Config { version: 0, settings: Frozen.of(Map()) }
}

// What a device is running, and in which life.
pub data Report { epoch: Epoch, config: Config }

pub type ToServer = hello(Nonce) | report(Report)
pub type ToDevice = welcome(Nonce, Epoch) | update(Epoch, Config)
