// What a setting's name and its value may be. Any other word is taken for a slip in typing.

pub type SettingName = Text where flaw_in_name(it) is none
pub type SettingValue = Text where flaw_in_value(it) is none

pub table Flaw     | message: LogLine {
  comment_as_name  | "a setting's name can't start with `#`; a comment needs a line of its own"
  comment_as_value | "a value can't be `#` alone; a comment needs a line of its own"
  equals_in_name   | "a setting's name can't hold `=`; put a space between it and its value"
  opening_quote    | "a setting's name or value can't start with a quote; each is one word"
  white_space      | "a setting's name or value can't hold white space, such as a no-break space"
}

pub fn parse_name(word: Str) -> SettingName {
  if flaw_in_name(word) is some(flaw) { fail flaw }
  word
}

pub fn parse_value(word: Str) -> SettingValue {
  if flaw_in_value(word) is some(flaw) { fail flaw }
  word
}

fn flaw_in_name(word: Str) -> Flaw? {
  if word.starts_with("#") { return :comment_as_name }
  if word.has('=') { return :equals_in_name }
  flaw_in_word(word)
}

fn flaw_in_value(word: Str) -> Flaw? {
  if word == "#" { return :comment_as_value }
  flaw_in_word(word)
}

fn flaw_in_word(word: Str) -> Flaw? {
  if word.chars.first() is some('"' | '\'' | '“' | '‘') { return :opening_quote }
  if word.chars.any(c => c.is_space()) { return :white_space }
  none
}
