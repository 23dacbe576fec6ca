// Values that several modules' tests share.
import ./protocol { Config, Epoch, Report, Settings, Version }
import ./settings { Change }

pub fn setting(name: Text, value: Text) -> Change { :set(Map.of_pairs([(name, value)])) }
pub fn clearing(name: Text) -> Change { :clear(Set.of([name])) }

// What a device inherits when it isn't in a group.
pub fn no_group() -> Frozen<Settings> { Frozen.of(Map()) }

// What an operator has asked for after setting `rate` to 1, then to 2, and so on.
pub fn config(version: Version) -> Config {
  if version == 0 { return Config.factory() }
  Config { version, settings: Frozen.of(Map.of_pairs([("rate", "{version}")])) }
}

pub fn report(epoch: Epoch, version: Version) -> Report {
  Report { epoch, config: config(version) }
}
