// Reads the trace of a run, as a user would.

pub data Line { at: Duration, node: Text, text: Text }

// Reads a line such as "01:02:03.456 sensor1: sleeps".
pub fn parse_line(line: Str) -> Line? {
  (clock, some(rest)) = line.cut(' ') else return none
  (node, some(text)) = rest.cut_text(": ") else return none
  [hours, minutes, ms] =
    clock.replace(".", "").split(':').filter_map(part => part.to_int()) else return none
  Line { at: 1h * hours + 1m * minutes + 1ms * ms, node, text }
}

pub type State = awake | asleep | down

// The state that this line puts its node in, if any.
pub fn Line.state(self) -> State? {
  match @text.cut(';').0 {
    "wakes" | "restarts" | "is factory reset" => :awake
    "sleeps" => :asleep
    "crashes" => :down
    else => none
  }
}

// How long the node stayed in this state, each time that it entered it.
pub fn spells(lines: [Line], node: Str, state: State) -> List<Duration> {
  turns = lines.filter(line => line.node == node and line.state() is not none)
  var lengths = List<Duration>()
  for i in 1..turns.size {
    if turns[i - 1].state() == state { lengths.push(turns[i].at - turns[i - 1].at) }
  }

  lengths
}
