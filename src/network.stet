// Chooses what becomes of each message in a random run.
import random { Rng }

const min_latency = 20ms
pub const max_latency = 500ms
const max_extra_copies = 3

pub type Percent = Int where 0 <= it <= 100
pub type Span = Duration where it >= 0s, "can't be negative"

// The defaults are those of a settled network.
pub data Faults { loss: Percent = 0, repeat: Percent = 0, delay: Percent = 0, max_delay: Span = 0s }

// Returns how long each copy of a message takes to arrive. A lost message has no copies.
pub fn Faults.travel_times(self, edit rng: Rng) -> List<Duration> {
  // A fault that's turned off never happens.
  claim if @loss == 0 { result.size >= 1 }
  claim result.size <= if @repeat == 0 { 1 } else { 4 }
  claim every time in result {
    20ms <= time <= 500ms + if @delay == 0 { 0s } else { @max_delay }
  }

  var times = List<Duration>()
  if happens(edit rng, @loss) { return times }

  copies = if happens(edit rng, @repeat) { 1 + rng.between(1, max_extra_copies) } else { 1 }
  for _ in 0..copies {
    held_up = if happens(edit rng, @delay) { time_between(edit rng, 0s, @max_delay) } else { 0s }
    times.push(latency(edit rng) + held_up)
  }

  times
}

// How long a message takes when nothing holds it up.
pub fn latency(edit rng: Rng) -> Duration { time_between(edit rng, min_latency, max_latency) }

// A whole number of milliseconds, each equally likely.
pub fn time_between(edit rng: Rng, low: Duration, high: Duration) -> Duration {
  require 0s <= low <= high

  Duration.from_ms(rng.between(low.ms(), high.ms()))
}

pub fn happens(edit rng: Rng, chance: Percent) -> Bool { rng.below(100) < chance }
