// Turns a count of samples into cycles, with a margin of error.
import ./machine { Cycles }

// How many standard deviations a margin covers.
const deviations = 3.0

pub data Estimate { cycles: Cycles, margin: Cycles }

// Estimates the time of something that was seen in `hits` of a run's samples.
pub fn estimate(hits: Int, samples: Size, run_cycles: Cycles) -> Estimate {
  require 0 <= hits <= samples <= run_cycles

  // It's the same share of the run as of the samples, to the nearest cycle.
  claim 2 * (result.cycles * samples - hits * run_cycles).abs() <= samples

  // A figure is only called exact if every cycle was sampled.
  claim (result.margin == 0) == (samples == run_cycles)

  if samples == run_cycles { return Estimate { cycles: hits, margin: 0 } }
  if samples == 0 { return Estimate { cycles: 0, margin: run_cycles } }

  cycles = hits.mul_div(run_cycles, samples, :half_even) else panic("a share of the run fits")
  margin = (share_margin(hits, samples, run_cycles) * F64(run_cycles)).ceil().to_int()
    else panic("a share's margin is at most 1")
  Estimate { cycles, margin }
}

// The samples are a random subset of the run's cycles, so this is Wilson's score interval with the
// correction for a finite population. The usual sqrt(p (1 - p) / n) would give a function that was
// never seen a margin of 0. The interval is lopsided, and this returns its longer side.
fn share_margin(hits: Int, samples: Size, run_cycles: Cycles) -> F64 {
  proved require 0 <= hits <= samples, 0 < samples < run_cycles
  claim 1e-16 <= result <= 1.0

  share = F64(hits) / F64(samples)
  unsampled = F64(run_cycles - samples) / F64(run_cycles - 1)
  scale = deviations * deviations * unsampled / F64(samples)
  prove 0.0 <= share <= 1.0
  prove 0.0 <= unsampled <= 1e16
  half_width = (scale * share * (1.0 - share) + scale * scale / 4.0).sqrt()
  longer_side = (half_width + scale * (share - 0.5).abs()) / (1.0 + scale)

  // Counts are whole numbers, so without another half a sample the margin fails too often in short
  // runs. No share can be wrong by more than the whole run.
  min(longer_side + 0.5 / F64(samples), 1.0)
}
