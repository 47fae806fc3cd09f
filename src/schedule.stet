// Chooses the cycles to sample. It's as if a die with `interval` sides were rolled in every cycle,
// so the wait for a sample says nothing about where the last one fell. A fixed wait plus a little
// jitter wouldn't do: it stays in step with periodic work for many samples, and the margins in
// estimate.stet assume that the samples are independent.
import random
import ./machine { max_cycles }

// The average number of cycles from one sample to the next.
pub type Interval = Int where 1 <= it <= max_cycles

pub type Schedule {
  rng: random.Rng,
  log_miss_chance: F64,  // the logarithm of the chance that a cycle isn't sampled
  pub readonly first_free_cycle: Int = 0,
}

pub fn Schedule.new(interval: Interval, seed: Int) -> Schedule {
  // For a long interval, subtracting the chance from 1 first would round most of it away.
  Schedule { rng: random.new(seed), log_miss_chance: (-1.0 / F64(interval)).log1p() }
}

// Returns the next cycle to sample. The number that it skips has a geometric distribution, which
// takes one draw. With an interval of 1, the divisor is infinite and none are skipped.
pub fn Schedule.next_cycle(edit self) -> Int {
  // No cycle is chosen twice, and the very next one can still be.
  claim old @first_free_cycle <= result and @first_free_cycle == result + 1

  skipped = ((1.0 - @rng.float()).ln() / @log_miss_chance).floor().to_int(low: 0)
    else panic("a draw is at least 2^-53, so a wait is at most about 37 intervals")
  cycle = @first_free_cycle + skipped
  @first_free_cycle = cycle + 1
  cycle
}
