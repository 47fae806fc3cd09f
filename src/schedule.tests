test "an interval of 1 samples every cycle" (seed: Int) {
  var schedule = Schedule(1, seed)
  for cycle in 0..50 { expect schedule.next_cycle() == cycle }
}

test "no cycle is sampled twice" (interval: Interval, seed: Int) {
  var schedule = Schedule(interval, seed)
  first = schedule.next_cycle()
  expect 0 <= first < schedule.next_cycle()
}

test "seeds that differ in any one bit choose different cycles" {
  var one = Schedule(1_000_000_000, 0), other = Schedule(1_000_000_000, 1 <<% each(0..64))
  expect one.next_cycle() != other.next_cycle()
}

test "seeds that differ in any one decimal digit choose different cycles" {
  var one = Schedule(1_000_000_000, 0), other = Schedule(1_000_000_000, Int(10).pow(each(0..=18)))
  expect one.next_cycle() != other.next_cycle()
}

// Each count should be 1,000, with a standard deviation of 31.
test "late in a long run, no phase of a period is favored" {
  var schedule = Schedule(each(1 << 20, 1_000_000_000), 1), hits = [0; 64]
  for _ in 0..64_000 { hits[schedule.next_cycle() % 64] += 1 }
  for count in hits { expect 860 <= count <= 1140 }
}

// Each count should be 2,000, with a standard deviation of 40.
test "from the first cycle on, each is as likely to be sampled as any other" {
  var hits = [0; 20]
  for seed in 0..10_000 {
    var schedule = Schedule(5, seed)
    loop {
      edit count = hits.get(schedule.next_cycle()) else break
      count += 1
    }
  }

  for count in hits { expect 1840 <= count <= 2160 }
}

// A fifth of the 50,000 waits should be one cycle, and 0.8 times as many for each cycle more.
test "a sample doesn't change the chances of the cycles after it" {
  var schedule = Schedule(5, 1), waits = Map<Int, Int>(), previous = -1
  for _ in 0..50_000 {
    cycle = schedule.next_cycle()
    waits.increment(cycle - previous)
    previous = cycle
  }

  for wait in 1..=20 {
    expected = 10_000.0 * F64(0.8).powi(wait - 1)
    expect (F64(waits.get(wait) else 0) - expected).abs() < 4.0 * expected.sqrt()
  }
}

// The mean of 100,000 waits has a standard deviation of about 0.3%.
test "the average wait is the interval, however long that is" {
  interval = each(2, 1000, 1_000_000_000, 947_000_000_000_000, 1_000_000_000_000_000)
  var total = 0.0
  for seed in 0..100_000 {
    var schedule = Schedule(interval, seed)
    total += F64(schedule.next_cycle() + 1)
  }

  expect 0.99 < total / 100_000.0 / F64(interval) < 1.01
}
