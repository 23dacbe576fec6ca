// Turns a rate into random gaps between events.
import random { Rng }
import ./network

// Events are timed in whole milliseconds, so they can't come more often than this.
pub type PerHour = Int where 0 <= it <= 3_600_000

// A whole number of milliseconds, whose mean is an hour divided by the rate.
pub fn random_gap(edit rng: Rng, rate: PerHour) -> Duration {
  require rate > 0

  // This rounds up or down at random, since always rounding down would speed up a high rate.
  twice_the_mean = Duration.from_ms((2h / 1ms + rng.below(rate)) / rate)
  network.time_between(edit rng, 1ms, twice_the_mean - 1ms)
}

// A run starts partway through a gap, and what's left of it is spread like the shorter of two.
pub fn random_first_gap(edit rng: Rng, rate: PerHour) -> Duration {
  require rate > 0

  min(random_gap(edit rng, rate), random_gap(edit rng, rate))
}
