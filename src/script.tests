// How a script reads single lines: comments, odd words and crashes. model.tests plays whole
// scripts.
import ./model { Edit, Setting }

// Every Unicode white space that doesn't part a line's words.
const odd_spaces: List<Char> =
  "\u{b}\u{85}\u{a0}\u{1680}\u{2000}\u{2001}\u{2002}\u{2003}".char_list()
    + "\u{2004}\u{2005}\u{2006}\u{2007}\u{2008}\u{2009}\u{200a}\u{2028}\u{2029}".char_list()
    + "\u{202f}\u{205f}\u{3000}".char_list()

const opening_quotes: List<Char> = `"'“‘`.char_list()
const other_chars: List<Char> = "x8é#=[],”’\u{200b}".char_list()

type Node = a | server

// What the line prints, or none if it's bad.
fn Player.attempt(edit self, line: Str) -> Text? {
  @play(line) catch _ { none }
}

// Device `a` is in group `cold`.
fn player_with_group(is_server_up: Bool) -> Player {
  var player = Player.new()
  for line in ["device a", "group cold", "assign a cold"] { _ = player.play(line) }
  if not is_server_up { _ = player.play("crash server") }
  player
}

test "no comment can be taken for a part of any change" (
  change: Edit,
  comment: List<Setting>,
  is_spaced: Bool,
  is_group: Bool,
  is_server_up: Bool,
) {
  line = change.script_line(if is_group { "cold" } else { "a" }) else return
  remark = "{if is_spaced { "# " } else { "#" }}{comment.map(word => word.name).join(" ")}"
  var player = player_with_group(is_server_up)
  expect player.attempt("{line} {remark}") is none
  expect player.attempt(line) is not none
}

test "a change is taken as typed, or is bad, with any short word in any place" {
  chars = odd_spaces + opening_quotes + other_chars
  first = each(chars)
  target = each("a", "cold")
  is_server_up = each(true, false)
  for rest in [""] + chars.flat_map(c => ["{c}", "{c}x"]) {
    word = "{first}{rest}"
    is_word = not opening_quotes.has(first) and not word.chars.any(c => odd_spaces.has(c))
    is_name = is_word and first != '#' and not word.contains("=")
    for (line, is_good, printed) in [
      ("set {target} low 2 {word} 1", is_name, "sets low=2 {word}=1"),
      ("set {target} low {word} high 8", is_word and word != "#", "sets low={word} high=8"),
      ("clear {target} low {word}", is_name, "clears low {word}"),
    ] {
      var player = player_with_group(is_server_up)
      output = player.attempt(line)
      expect (output is not none) == is_good
      if output is some(text) { expect text.starts_with("{target}: operator {printed}: ") }
    }
  }
}

test "any node's crash fails exactly when it's down, and its restart never does" (
  steps: List<(Node, Bool)>,
) {
  var player = player_with_group(true), is_down = [false, false]
  for (node, is_crash) in steps {
    if is_crash {
      kind = if node is :server { "server" } else { "device" }
      failure = if is_down[Int(node)] { ": fails, the {kind} is down" } else { "" }
      expect player.play("crash {node.name}") == "{node.name}: crashes{failure}\n"
    } else {
      expect player.play("restart {node.name}").trim().cut(';').0 == "{node.name}: restarts"
    }

    is_down[Int(node)] = is_crash
    expect is_down == [player.world.sensors[0].power is :down, not player.world.is_server_up]
  }
}
