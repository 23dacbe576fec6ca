// What a setting's name and its value may be. Any other word is taken for a slip in typing.

pub type SettingName = Text where flaw_in_name(it) is none
pub type SettingValue = Text where flaw_in_value(it) is none

pub table Flaw     | message: LogLine {
  comment_as_name  | "a setting's name can't start with `#`; a comment needs a line of its own"
  comment_as_value | "a value can't be `#` alone; a comment needs a line of its own"
}

pub fn parse_name(word: Str) -> SettingName {
  if flaw_in_name(word) is some(flaw) { fail flaw }
  word
}

pub fn parse_value(word: Str) -> SettingValue {
  if flaw_in_value(word) is some(flaw) { fail flaw }
  word
}

fn flaw_in_name(word: Str) -> Flaw? {
  if word.starts_with("#") { return :comment_as_name }
  none
}

fn flaw_in_value(word: Str) -> Flaw? {
  if word == "#" { return :comment_as_value }
  none
}
