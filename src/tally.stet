// Counts what happened in a random run.
import unicode
import ./network
import ./world { Action, Effect, GroupEffect }

pub data Tally {
  sent: Int = 0,
  lost: Int = 0,
  extra_copies: Int = 0,
  delayed: Int = 0,
  missed: Int = 0,  // Copies that reached a node that was down.
  changes: Int = 0,
  group_changes: Int = 0,
  moves: Int = 0,
  refused_changes: Int = 0,  // This includes moves, and changes to groups.
  device_crashes: Int = 0,
  server_crashes: Int = 0,
  resets: Int = 0,
  updates_applied: Int = 0,
  stale_reports: Int = 0,
  past_life_messages: Int = 0,
}

pub fn Tally.count(edit self, action: Action, effect: Effect) {
  match (action, effect.outcome) {
    (:change(_), :done) => @changes += 1
    (:move(_), :done) => @moves += 1
    (:change(_) | :move(_), :blocked(_)) => @refused_changes += 1
    (:crash, :done) => @device_crashes += 1
    (:reset, :done) => @resets += 1
    (:deliver(_), :blocked(_)) => @missed += 1
    (_, :handled(:at_device(:applied))) => @updates_applied += 1
    (_, :handled(:at_device(:not_for_this_life))) => @past_life_messages += 1
    (_, :handled(:at_server(:stale))) => @stale_reports += 1
    else => {}
  }
}

pub fn Tally.count_group_change(edit self, effect: GroupEffect) {
  match effect {
    :accepted(_) => @group_changes += 1
    :refused => @refused_changes += 1
  }
}

// Counts one message, given how long each of its copies will take.
pub fn Tally.count_copies(edit self, times: [Duration]) {
  @sent += 1
  if times.is_empty() { @lost += 1 } else { @extra_copies += times.size - 1 }
  @delayed += times.count(time => time > network.max_latency)
}

// Every line ends with a newline.
pub fn Tally.summary(self, has_groups: Bool = false) -> Text {
  var rows: List<List<Text>> = [
    ["messages sent", "{@sent}"],
    ["  lost", "{@lost}"],
    ["  extra copies", "{@extra_copies}"],
    ["  copies delayed", "{@delayed}"],
    ["  copies that found a node down", "{@missed}"],
    ["changes accepted", "{@changes}"],
  ]
  if has_groups {
    rows.push(["group changes accepted", "{@group_changes}"])
    rows.push(["moves accepted", "{@moves}"])
  }

  rows += [
    ["changes refused while the server was down", "{@refused_changes}"],
    ["server crashes", "{@server_crashes}"],
    ["device crashes", "{@device_crashes}"],
    ["factory resets", "{@resets}"],
    ["updates applied", "{@updates_applied}"],
    ["messages for a past self, ignored", "{@past_life_messages}"],
    ["stale reports, ignored", "{@stale_reports}"],
  ]

  unicode.format_table(rows, [:left, :right])
}
