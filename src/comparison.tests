import ./assembler { assemble }
import ./profile { measure }
import ./schedule { Interval }

test "a difference has to exceed its margin, and a tie is noise" {
  before = Estimate { cycles: 100, margin: 10 }
  for (cycles, verdict) in [
    (84, Verdict.faster),
    (85, :noise),
    (100, :noise),
    (114, :noise),
    (115, :noise),
    (116, :slower),
  ] {
    expect Difference { before, after: Estimate { cycles, margin: 5 } }.verdict() == verdict
  }
}

// Profiles a program whose main calls each of these functions, which works for that many cycles.
fn profile_of(work: [(Str, Int)], interval: Interval, seed: Int) -> Profile {
  calls = work.map(((name, _)) => "call {name}\n").join("")
  bodies = work.map(((name, cycles)) => "fn {name}\nwork {cycles}\nret\n").join("")
  measure(assemble("fn main\n{calls}ret\n{bodies}"), interval, seed)
}

// Lists each function's verdicts, for its own time and its total.
fn verdicts(before: Profile, after: Profile) -> List<Text> {
  functions(before, after)
    .map(row => "{row.name} {row.own.verdict()} {row.total.verdict()}")
    .sorted()
}

fn is_all_noise(before: Profile, after: Profile) -> Bool {
  functions(before, after).all(row => row.own.verdict() == :noise and row.total.verdict() == :noise)
}

test "a function isn't blamed when its share grows because another got faster" {
  before = profile_of([("a", 900_000), ("b", 100_000)], 100, 1)
  after = profile_of([("a", 100_000), ("b", 100_000)], 100, 2)
  expect verdicts(before, after) == ["a faster faster", "b noise noise", "main noise faster"]
}

test "a real slowdown is found, even between runs with different intervals" {
  before = profile_of([("a", 500_000), ("b", 500_000)], 50, each(1..10))
  after = profile_of([("b", 600_000), ("a", 500_000)], 200, 77)
  expect verdicts(before, after) == ["a noise noise", "b slower slower", "main noise slower"]
}

test "a function may be in only one of the programs" {
  before = profile_of([("gone", 8)], 1, 1)
  after = profile_of([("added", 8)], 1, 1)
  expect verdicts(before, after)
    == ["added slower slower", "gone faster faster", "main noise noise"]
}

test "two runs of one program differ only by noise, whatever the intervals" {
  work = [("a", 70_000), ("b", 25_000), ("c", 4000), ("d", 900), ("e", 50)]
  interval = each(100, 3000, 1_000_000)
  for seed in 0..30 {
    expect is_all_noise(profile_of(work, 100, seed), profile_of(work, interval, 1000 + seed))
  }
}

// Every sample that fell in a now falls in b, so the two runs' errors are exact opposites. A root
// of squares for the margin would mark about 30 of these 1,000.
test "swapping two phases is marked at most 1 time in 100, even with the same seed" {
  marked = List.filled_by(1000, seed => seed).count(seed => {
    before = profile_of([("a", 50_000), ("b", 50_000)], 100, seed)
    not is_all_noise(before, profile_of([("b", 50_000), ("a", 50_000)], 100, seed))
  })

  expect marked <= 10
}

fn exactly(before: Int, after: Int) -> Difference {
  Difference {
    before: Estimate { cycles: before, margin: 0 },
    after: Estimate { cycles: after, margin: 0 },
  }
}

test "growth of exactly the percentage passes, and one more cycle doesn't" {
  for (before, limit, most) in [
    (20_000, 10, 22_000),
    (19, 10, 20),
    (100, 0, 100),
    (100, 999, 1099),
    (0, 999, 0),
    (500_000_000_000_000, 99, 995_000_000_000_000),
  ] {
    expect not exactly(before, most).is_too_slow(limit)
    expect exactly(before, most + 1).is_too_slow(limit)
  }
}

test "the longest runs can be judged, and a gain is never too slow" {
  (longest, limit) = (1_000_000_000_000_000, each(0, 999))
  expect exactly(1, longest).is_too_slow(limit)
  expect not exactly(longest, 1).is_too_slow(limit)
  expect not exactly(longest - 1, longest).is_too_slow(999)
}

test "growth has to exceed its margin too, which isn't taken off it" {
  before = Estimate { cycles: each(0, 100), margin: 30 }
  for (growth, is_too_slow) in [(49, false), (50, false), (51, true)] {
    after = Estimate { cycles: before.cycles + growth, margin: 20 }
    expect Difference { before, after }.is_too_slow(10) == is_too_slow
  }
}

fn too_slow(before: Profile, after: Profile, limit: Percent) -> List<Text> {
  functions(before, after).filter(row => row.is_too_slow(limit)).map(row => row.name).sorted()
}

test "an added function is judged only through its callers" {
  before = profile_of([("gone", 8), ("kept", 8)], 1, 1)
  after = profile_of([("added", 800), ("kept", 8)], 1, 1)
  expect too_slow(before, after, 0) == ["main"] and too_slow(after, before, 0).is_empty()
}

test "a function that was there but never ran is judged" {
  before = measure(assemble("fn main\nwork 99\nret\nfn retry\nret"), 1, 1)
  after = measure(assemble("fn main\nwork 99\ncall retry\nret\nfn retry\nret"), 1, 1)
  expect too_slow(before, after, 999) == ["retry"]
}

test "noise doesn't make an unchanged program too slow, even at 0%" {
  work = [("a", 70_000), ("b", 25_000), ("c", 4000), ("d", 900), ("e", 50)]
  interval = each(100, 3000, 1_000_000)
  for seed in 0..30 {
    (one, other) = (profile_of(work, 100, seed), profile_of(work, interval, 1000 + seed))
    expect too_slow(one, other, 0).is_empty() and too_slow(other, one, 0).is_empty()
  }
}
