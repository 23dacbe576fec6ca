// How settings are changed, and how a device's own are combined with its group's.
import ./protocol { Settings }
import ./setting_syntax { SettingName }

// One change, with its settings in the order that they were typed. It can't name one twice.
pub type Change = set(Settings) | clear(Set<SettingName>)

pub fn Change.applied_to(self, before: Settings) -> Frozen<Settings> {
  claim is_changed(before, result.value, self)

  var after = copy before
  match self {
    :set(values) => for name, value in values {
      invariant every other: SettingName {
        if values.has(other) and not _rest.has(other) {
          after.get(other) == values.get(other)
        } else {
          after.get(other) == before.get(other)
        }
      }

      after[name] = value
    }
    :clear(names) => for name in names {
      invariant every other: SettingName {
        if names.has(other) and not _rest.has(other) {
          not after.has(other)
        } else {
          after.get(other) == before.get(other)
        }
      }

      _ = after.swap_remove(name)
    }
  }

  // A copy gets a table as large as the original's, so every later version would pay for the room
  // that cleared settings left.
  if after.size < before.size { after.shrink_to_fit() }
  Frozen.of(after)
}

pub fn lay_over(own: Frozen<Settings>, inherited: Frozen<Settings>) -> Frozen<Settings> {
  claim is_laid_over(own.value, inherited.value, result.value)

  // Usually one is empty, and then the other can be shared.
  if inherited.is_empty() { return own }
  if own.is_empty() { return inherited }
  Change.set(own.value).applied_to(inherited.value)
}

// Rule 5: a change alters every setting that it names, and no other.
pub spec fn is_changed(before: Settings, after: Settings, change: Change) -> Bool {
  every name: SettingName {
    match change {
      :set(values) if values.has(name) => after.get(name) == values.get(name)
      :clear(names) if names.has(name) => not after.has(name)
      else => after.get(name) == before.get(name)
    }
  }
}

// Rule 8: a setting is the device's own if it has one, and otherwise its group's.
pub spec fn is_laid_over(own: Settings, inherited: Settings, desired: Settings) -> Bool {
  every name: SettingName {
    desired.get(name) == if own.has(name) { own.get(name) } else { inherited.get(name) }
  }
}
