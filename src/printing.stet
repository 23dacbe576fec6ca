// How settings are printed, and why two different sets of them never print alike.
import ./protocol { Settings }
import ./setting_syntax { SettingName, SettingValue }

// As in [high=8 low=2].
pub fn settings_text(values: Settings) -> Text {
  // The text shows each of these settings, and can't be read as showing any other.
  claim every name: SettingName {
    every value: SettingValue { shows(result, name, value) == (values.get(name) == value) }
  }

  pairs = values.keys().sorted().map(name => "{name}={values[name]}")
  prove every pair in pairs {
    any name, value in values { pair.bytes == entry(name, value) }
  }

  prove every name, value in values {
    any pair in pairs { pair.bytes == entry(name, value) }
  }

  proof words_come_back(pairs)
  "[{pairs.join(" ")}]"
}

// Rule 12.
pub proof fn never_print_alike(a: Settings, b: Settings) {
  claim if settings_text(a) == settings_text(b) { a == b }
}

// Whether this setting is one of the words between the brackets.
spec fn shows(text: [u8], name: SettingName, value: SettingValue) -> Bool {
  text.size >= 2 and text[1..text.size - 1].parts(' ').has(entry(name, value))
}

spec fn entry(name: SettingName, value: SettingValue) -> [u8] { name.bytes + ['='] + value.bytes }

// No name holds `=`, so the first one in an entry is where its name ends.
proof fn entries_differ(a: SettingName, x: SettingValue, b: SettingName, y: SettingValue) {
  about entry(a, x), entry(b, y)
  claim (entry(a, x) == entry(b, y)) == (a == b and x == y)
}

proof fn entry_is_one_word(name: SettingName, value: SettingValue) {
  about entry(name, value)
  claim not entry(name, value).has(' ') and entry(name, value).size > 0

  space_byte_is_space(name)
  space_byte_is_space(value)
}

proof fn space_byte_is_space(word: Str) {
  claim if word.has(' ') { word.chars.any(c => c.is_space()) }

  if word.find(' ') is some(at) {
    utf8_chars_cut(word, at)
    spec chars_before = utf8_chars(word.bytes[..at]).size
    prove word.char_list()[chars_before] == ' '
  }
}

proof fn words_come_back(words: [[u8]]) {
  require every word in words { not word.has(' ') }

  claim words.join(" ").parts(' ') == if words.is_empty() { [""] } else { words }

  if words.size > 1 { words_come_back(words[..words.size - 1]) }
}
