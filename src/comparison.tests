import ./example_runs { profile_of }

test "a difference has to exceed its margin, and a tie is noise" {
  before = Estimate { cycles: 100, margin: 10 }
  for (cycles, verdict) in [
    (84, Verdict.faster),
    (85, :noise),
    (100, :noise),
    (114, :noise),
    (115, :noise),
    (116, :slower),
  ] {
    expect Difference { before, after: Estimate { cycles, margin: 5 } }.verdict() == verdict
  }
}

// Lists each function's verdicts, for its own time and its total.
fn verdicts(before: Profile, after: Profile) -> List<Text> {
  functions(before, after)
    .map(row => "{row.name} {row.own.verdict()} {row.total.verdict()}")
    .sorted()
}

fn is_all_noise(before: Profile, after: Profile) -> Bool {
  functions(before, after).all(row => row.own.verdict() == :noise and row.total.verdict() == :noise)
}

test "a function isn't blamed when its share grows because another got faster" {
  before = profile_of([("a", 900_000), ("b", 100_000)], 100, 1)
  after = profile_of([("a", 100_000), ("b", 100_000)], 100, 2)
  expect verdicts(before, after) == ["a faster faster", "b noise noise", "main noise faster"]
}

test "a real slowdown is found, even between runs with different intervals" {
  before = profile_of([("a", 500_000), ("b", 500_000)], 50, each(1..10))
  after = profile_of([("b", 600_000), ("a", 500_000)], 200, 77)
  expect verdicts(before, after) == ["a noise noise", "b slower slower", "main noise slower"]
}

test "a function may be in only one of the programs" {
  before = profile_of([("gone", 8)], 1, 1)
  after = profile_of([("added", 8)], 1, 1)
  expect verdicts(before, after)
    == ["added slower slower", "gone faster faster", "main noise noise"]
}

test "two runs of one program differ only by noise, whatever the intervals" {
  work = [("a", 70_000), ("b", 25_000), ("c", 4000), ("d", 900), ("e", 50)]
  interval = each(100, 3000, 1_000_000)
  for seed in 0..30 {
    expect is_all_noise(profile_of(work, 100, seed), profile_of(work, interval, 1000 + seed))
  }
}

// Every sample that fell in a now falls in b, so the two runs' errors are exact opposites. A root
// of squares for the margin would mark about 30 of these 1,000.
test "swapping two phases is marked at most 1 time in 100, even with the same seed" {
  marked = List.filled_by(1000, seed => seed).count(seed => {
    before = profile_of([("a", 50_000), ("b", 50_000)], 100, seed)
    not is_all_noise(before, profile_of([("b", 50_000), ("a", 50_000)], 100, seed))
  })

  expect marked <= 10
}
