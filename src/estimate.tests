// Wilson's interval at three standard deviations is 0.4528 to 0.5472 for 500 of 1,000, and 0 to
// 0.0089 for none of them. Half a sample is 500 cycles more.
test "margins worked by hand" {
  expect estimate(500, 1000, 1_000_000) == Estimate { cycles: 500_000, margin: 47_699 }
  expect estimate(0, 1000, 1_000_000) == Estimate { cycles: 0, margin: 9411 }
  expect estimate(1000, 1000, 1_000_000) == Estimate { cycles: 1_000_000, margin: 9411 }
}

// For 25 of 50 samples in 100 cycles, the interval's half is 14.4 cycles, and half a sample is 1.
// Without the correction for the cycles that were sampled, it would be 19.5.
test "a margin shrinks when much of the run was sampled" {
  expect estimate(25, 50, 100) == Estimate { cycles: 50, margin: 16 }
}

// For 18 of 36 samples in 100 cycles, the correction is 64 / 99. The interval's half is then 18.65
// cycles, and half a sample is 1.39. With 64 / 100 they would come to just under 20.
test "a margin that's just over a whole number of cycles is rounded up" {
  expect estimate(18, 36, 100) == Estimate { cycles: 50, margin: 21 }
}

test "sampling every cycle is exact, and sampling none says nothing" {
  expect estimate(7, 10, 10) == Estimate { cycles: 7, margin: 0 }
  expect estimate(0, 0, 10) == Estimate { cycles: 0, margin: 10 }
}

test "an estimate and its margin are never more than the run" (a: Cycles, b: Cycles, c: Cycles) {
  sorted = [a, b, c].sorted()
  found = estimate(sorted[0], sorted[1], sorted[2])
  expect found.cycles <= sorted[2] and found.margin <= sorted[2]
  expect (found.margin == 0) == (sorted[1] == sorted[2])
}

fn log_choose(n: Int, k: Int) -> F64 {
  F64(n + 1).ln_gamma() - F64(k + 1).ln_gamma() - F64(n - k + 1).ln_gamma()
}

// The chance that the truth is within the margin, summed over every count that could come up.
fn coverage(truth: Int, samples: Size, run_cycles: Cycles) -> F64 {
  var chance = 0.0
  for hits in max(0, samples - (run_cycles - truth))..=min(truth, samples) {
    found = estimate(hits, samples, run_cycles)
    if (found.cycles - truth).abs() <= found.margin {
      ways = log_choose(truth, hits) + log_choose(run_cycles - truth, samples - hits)
      chance += (ways - log_choose(run_cycles, samples)).exp()
    }
  }

  chance
}

test "the margin holds 99 times in 100, in every short run" {
  for run_cycles in 1..=40 {
    for samples in 0..=run_cycles {
      for truth in 0..=run_cycles { expect coverage(truth, samples, run_cycles) >= 0.99 }
    }
  }
}

test "the margin holds 99 times in 100 in a long run, for rare and common functions" {
  samples = each(1, 2, 5, 10, 30, 100, 1000)
  var truth = 1
  while truth <= 500_000 {
    expect coverage(truth, samples, 1_000_000) >= 0.99
    expect coverage(1_000_000 - truth, samples, 1_000_000) >= 0.99
    truth += 1 + truth / 8
  }
}

test "the margin holds 99 times in 100 when much of a long run is sampled" {
  samples = each(1000, 5000, 9000, 9999)
  var truth = 1
  while truth <= 5000 {
    expect coverage(truth, samples, 10_000) >= 0.99
    expect coverage(10_000 - truth, samples, 10_000) >= 0.99
    truth += 1 + truth / 4
  }
}

test "the margin is no wider than three standard deviations need" {
  expect coverage(500_000, 1000, 1_000_000) < 0.998
  expect coverage(1000, 1000, 2000) < 0.998
}
