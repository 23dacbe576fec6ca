// What the operator asks for in a random run. The order of the draws is part of each seed's run.
import random { Rng }
import ./network { Percent }
import ./setting_syntax { SettingName, SettingValue }
import ./settings { Change }
import ./world { GroupId }

const device_settings: List<SettingName> = ["gain", "rate", "threshold"]

// A device soon has its own value for most of its three settings, so groups have two more.
const group_settings: List<SettingName> = device_settings + ["low", "high"]

// How often a change clears its settings, instead of setting them.
const clear_chance: Percent = 10

pub fn random_change(edit rng: Rng) -> Change {
  name = device_settings[rng.below(device_settings.size)]
  random_change_to(edit rng, [name])
}

pub fn random_group_change(edit rng: Rng) -> Change {
  count = rng.between(1, 3)
  names = rng.sample(group_settings, count)
  random_change_to(edit rng, names)
}

// No group is as likely as any one of them.
pub fn random_group(edit rng: Rng, group_count: Int) -> GroupId? {
  require group_count >= 0

  drawn = rng.between(0, group_count)
  if drawn < group_count { drawn } else { none }
}

fn random_change_to(edit rng: Rng, names: [SettingName]) -> Change {
  if network.happens(edit rng, clear_chance) { return :clear(Set.of(names)) }
  :set(Map.of(names, name => (name, random_value(edit rng))))
}

fn random_value(edit rng: Rng) -> SettingValue {
  // allow(slow-guard): it only checks one or two digits.
  "{rng.between(1, 99)}"
}
