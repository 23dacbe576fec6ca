// What an operator's change does to some settings.
import ./protocol { Settings }

// One change, with its settings in the order that they were typed. It can't name one twice.
pub type Change = set(Settings) | clear(Set<Text>)

pub fn Change.applied_to(self, before: Settings) -> Frozen<Settings> {
  claim is_changed(before, result.value, self)

  var after = copy before
  match self {
    :set(values) => for name, value in values { after[name] = value }
    :clear(names) => for name in names { _ = after.swap_remove(name) }
  }

  Frozen.of(after)
}

// Rule 5: a change alters every setting that it names, and no other.
pub spec fn is_changed(before: Settings, after: Settings, change: Change) -> Bool {
  every name: Text {
    match change {
      :set(values) if values.has(name) => after.get(name) == values.get(name)
      :clear(names) if names.has(name) => not after.has(name)
      else => after.get(name) == before.get(name)
    }
  }
}
