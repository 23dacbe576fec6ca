// The simulation's clock, and the events that are still to come.

type Entry<T> { at: Duration, order: Int, event: T }

pub type Agenda<T> {
  pub readonly now: Duration = 0s,  // The time since the start.
  entries: Heap<Entry<T>> = Heap(),
  scheduled: Int = 0,
}
  // The clock never passes an event that's still to come.
  claim every entry in @entries.items() { entry.at >= @now }
  claim is_heap(@entries.items(), (a, b) => is_before(a, b))

// Whether this event is still to come, at this time.
pub spec fn Agenda.has(self, at: Duration, event: T) -> Bool {
  claim if result { at >= @now }

  any entry in @entries.items() { entry.at == at and identical(entry.event, event) }
}

pub fn Agenda.new<T>() -> Agenda<T> { Agenda {} }

pub fn Agenda.schedule(edit self, delay: Duration, take event: T) {
  require delay >= 0s

  // It adds this event, and no other comes or goes.
  claim @now == old @now and @has(@now + delay, event)
  claim every at: Duration {
    every other: T {
      @has(at, other)
        == ((old self).has(at, other) or (at == @now + delay and identical(other, event)))
    }
  }

  @scheduled += 1
  @entries.push(Entry { at: @now + delay, order: @scheduled, event }, (a, b) => is_before(a, b))
}

// Moves the clock to the next event, and returns it.
pub fn Agenda.next(edit self) -> T? {
  // An event comes at the time that it was scheduled for, and none is dropped or made up.
  claim @now >= old @now
  claim if result is some(event) { (old self).has(@now, event) } else { identical(self, old self) }
  claim every at: Duration {
    every other: T {
      if @has(at, other) {
        (old self).has(at, other) and result is not none
      } else if (old self).has(at, other) {
        at == @now and identical(result, some(other))
      }
    }
  }

  entry = try @entries.pop((a, b) => is_before(a, b))
  @now = entry.at
  take entry.event
}

// Ties go to the one that was scheduled first, so a run doesn't depend on how the heap breaks them.
fn is_before<T>(a: Entry<T>, b: Entry<T>) -> Bool { (a.at, a.order) < (b.at, b.order) }

test "events come in order of time, and then of scheduling" (delays: List<u8>) {
  var agenda = Agenda.new<Int>()
  for index, delay in delays { agenda.schedule(Duration.from_ms(delay), index) }
  for index in List.filled_by(delays.size, i => i).sorted_by(i => delays[i]) {
    expect agenda.next() == index and agenda.now.ms() == delays[index]
  }

  expect agenda.next() is none
}

test "a delay counts from the last event" {
  var agenda = Agenda.new<Int>()
  agenda.schedule(2s, 1)
  _ = agenda.next()
  agenda.schedule(3s, 2)
  expect agenda.next() == 2 and agenda.now == 5s
}
