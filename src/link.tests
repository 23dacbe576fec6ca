import ./protocol { Report }
import ./samples { config, no_group, report, setting }

// The device checks in, and each message arrives at once. Returns how many there were.
fn Link.talk(edit self) -> Int {
  sent_before = @last_sent
  var next: Serial? = @check_in()
  while next is some(serial) { next = @deliver(serial).reply }
  @last_sent - sent_before
}

test "a new device catches up in five messages, and then checks in with one" {
  var link = Link.new(1)
  link.change(setting("rate", "1"), no_group())
  expect not link.is_in_sync()
  expect link.talk() == 5
  expect link.is_in_sync() and link.twin.reported == report(1, 1)
  expect link.talk() == 1
}

test "replaying a whole earlier life does nothing to a reset device" {
  var link = Link.new(1)
  link.change(setting("rate", "1"), no_group())
  _ = link.talk()
  link.change(setting("rate", "2"), no_group())
  _ = link.talk()
  link.reset(2)
  for serial in 1..=link.last_sent { _ = link.deliver(serial) }

  // That drew new replies from the server, which are no better.
  for serial in 1..=link.last_sent { _ = link.deliver(serial) }
  expect link.device.saved is none
  _ = link.talk()
  expect link.is_in_sync() and link.device.config() == config(2)
}

test "a late hello from a dead life doesn't lock out the living one" {
  var link = Link.new(1)
  late_hello = link.check_in()
  link.reset(2)
  _ = link.talk()
  _ = link.deliver(late_hello)
  link.change(setting("rate", "1"), no_group())
  _ = link.talk()
  expect link.is_in_sync()
}

test "a late update that overtakes a check-in carries the exchange on" {
  var link = Link.new(1)
  _ = link.talk()
  link.change(setting("rate", "1"), no_group())
  late_update = link.deliver(link.check_in()).reply else panic("the device is behind")
  link.change(setting("rate", "2"), no_group())
  check_in = link.check_in()

  // The device reports version 1, which makes the check-in stale before it arrives.
  _ = link.deliver(late_update)
  _ = link.deliver(link.last_sent)
  expect link.deliver(check_in) == Delivery { reaction: :at_server(:stale), reply: none }
  for _ in 0..2 { _ = link.deliver(link.last_sent) }
  expect link.is_in_sync() and link.device.config() == config(2)
}

test "an undo can cut an exchange short, and the next check-in finishes it" {
  var link = Link.new(1)
  _ = link.talk()
  link.change(setting("rate", "1"), no_group())
  late_report = link.check_in()
  _ = link.deliver(late_report)
  _ = link.deliver(link.last_sent)  // The device applies version 1, but its report is lost.
  link.change(setting("rate", "2"), no_group())
  link.undo(no_group())

  // This would have drawn version 2, and then a report of it.
  _ = link.deliver(late_report)
  expect link.deliver(link.last_sent)
    == Delivery { reaction: :at_device(:nothing_new), reply: none }
  expect not link.is_in_sync()
  expect link.talk() == 1 and link.is_in_sync()
}

test "a crash keeps the settings and the epoch" {
  var link = Link.new(1)
  link.change(setting("rate", "1"), no_group())
  _ = link.talk()
  link.restart(2)
  expect link.is_in_sync() and link.talk() == 1
}

// `deliver` and `lose` count back from the newest message, and wrap around.
type Step = change | check_in | talk | restart | reset | deliver(u8) | lose(u8)

// Checks the rules from outside, knowing only the order in which things happened.
test "the rules hold whatever the network does" (steps: List<Step>) {
  var link = Link.new(0), changes = 0, newest_run = 0, reset_after = 0
  var latest_heard: Report? = none, latest_heard_serial = 0
  for index, step in steps {
    var next: Serial? = none
    match step {
      :change => {
        changes += 1
        link.change(setting("rate", "{changes}"), no_group())
      }
      :check_in => _ = link.check_in()
      :talk => next = link.check_in()
      :restart => link.restart(u64(index + 1))
      :reset => {
        link.reset(u64(index + 1))
        reset_after = link.last_sent
      }
      :deliver(back) => if link.last_sent > 0 { next = link.last_sent - back % link.last_sent }
      :lose(back) => if link.last_sent > 0 { link.forget(link.last_sent - back % link.last_sent) }
    }

    while next is some(serial) and link.in_flight.has(serial) {
      before = link.device
      reply = link.deliver(serial).reply
      if link.in_flight[serial] is :to_server(:report(heard)) and serial > latest_heard_serial {
        latest_heard = heard
        latest_heard_serial = serial
      }

      running = link.device.config()
      if running != before.config() {
        expect running.version >= newest_run and running == config(running.version)
        newest_run = running.version
      }

      if serial <= reset_after { expect link.device == before }
      expect link.twin.reported == latest_heard
      next = if step is :talk { reply } else { none }
    }
  }

  expect link.talk() <= 5
  expect link.device.config() == config(changes)
  expect link.twin.reported?.config == config(changes)
}

test "a nonce is in use until the last welcome that echoes it is gone" {
  var link = Link.new(1)
  hello = link.check_in()
  for _ in 0..2 { _ = link.deliver(hello) }
  link.forget(2)
  link.forget(2)
  expect not link.is_fresh(1) and link.is_fresh(2)
  link.forget(3)
  expect link.is_fresh(1) and link.echoes.is_empty()
}
