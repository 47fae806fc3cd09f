import ./assembler { assemble }
import ./call_tree { CallTree, Node }
import ./estimate { Estimate }
import ./example_runs { FewSamples, number_in, profile_of, run_of }
import ./profile { measure }

fn exactly(before: Int, after: Int) -> Difference {
  Difference {
    before: Estimate { cycles: before, margin: 0 },
    after: Estimate { cycles: after, margin: 0 },
  }
}

test "growth of exactly the percentage passes, and one more cycle doesn't" {
  for (before, limit, most) in [
    (20_000, 10, 22_000),
    (19, 10, 20),
    (100, 0, 100),
    (100, 999, 1099),
    (0, 999, 0),
    (500_000_000_000_000, 99, 995_000_000_000_000),
  ] {
    expect not is_too_slow(exactly(before, most), limit)
    expect is_too_slow(exactly(before, most + 1), limit)
  }
}

test "the longest runs can be judged, and a gain is never too slow" {
  (longest, limit) = (1_000_000_000_000_000, each(0, 999))
  expect is_too_slow(exactly(1, longest), limit)
  expect not is_too_slow(exactly(longest, 1), limit)
  expect not is_too_slow(exactly(longest - 1, longest), 999)
}

test "growth has to exceed its margin too, which isn't taken off it" {
  before = Estimate { cycles: each(0, 100), margin: 30 }
  for (growth, expected) in [(49, false), (50, false), (51, true)] {
    after = Estimate { cycles: before.cycles + growth, margin: 20 }
    expect is_too_slow(Difference { before, after }, 10) == expected
  }
}

fn too_slow(before: Profile, after: Profile, limit: Percent) -> List<Text> {
  rows = comparison.functions(before, after)
  rows.filter(row => is_function_too_slow(row, limit)).map(row => row.name).sorted()
}

test "an added function is judged only through its callers" {
  before = profile_of([("gone", 8), ("kept", 8)], 1, 1)
  after = profile_of([("added", 800), ("kept", 8)], 1, 1)
  expect too_slow(before, after, 0) == ["main"] and too_slow(after, before, 0).is_empty()
}

test "a function that was there but never ran is judged" {
  before = measure(assemble("fn main\nwork 99\nret\nfn retry\nret"), 1, 1)
  after = measure(assemble("fn main\nwork 99\ncall retry\nret\nfn retry\nret"), 1, 1)
  expect too_slow(before, after, 999) == ["retry"]
}

test "noise doesn't make an unchanged program too slow, even at 0%" {
  work = [("a", 70_000), ("b", 25_000), ("c", 4000), ("d", 900), ("e", 50)]
  interval = each(100, 3000, 1_000_000)
  for seed in 0..30 {
    (one, other) = (profile_of(work, 100, seed), profile_of(work, interval, 1000 + seed))
    expect too_slow(one, other, 0).is_empty() and too_slow(other, one, 0).is_empty()
  }
}

// The last line for --fail-over, as someone would work it out from the printed tables.
fn last_line_by_hand(printed: Str, judged: [Text], limit: Int) -> Text {
  var names = List<Text>()
  for paragraph in printed.split_text("\n\n") {
    if not paragraph.starts_with("cycles ") and not paragraph.starts_with("total ") { continue }
    for line in paragraph.lines() {
      [name, before, after, _, _, "SLOWER"] =
        line.replace("whole run", "*").words().list() else continue
      if 100 * number_in(after) <= (100 + limit) * number_in(before) { continue }
      if name == "*" { names.push("whole run") } else if judged.has(name) { names.push(name) }
    }
  }

  if names.is_empty() { return "No slowdown of more than {limit}% was found.\n" }
  "Slower by more than {limit}%: {names.join(", ")}.\n"
}

// main calls the second and the third function, and the third calls the fourth. The counts are
// coarse so that changes often tie, and with an interval of 1 there are no margins.
fn coarse_run(names: List<Text>, own: [FewSamples], interval: Int) -> Profile {
  depths: [u32; 4] = [0, 1, 1, 2]
  nodes = List.filled_by(4, i => Node { function: u32(i), depth: depths[i], own: 10 * own[i] })
  tree = CallTree(names, nodes, 10 * own.sum())
  Profile { interval, seed: 1, answer: 0, cycles: max(interval * tree.samples, 1), tree }
}

test "--fail-over only adds a line, which follows from the tables above it" (own: [FewSamples; 8]) {
  before = coarse_run(["main", "a", "b", "c"], own[..4], each(1, 100))
  after = coarse_run(["main", "c", each("b", "added"), "a"], own[4..], each(1, 100))
  in_both = before.tree.names.filter(name => after.tree.names.has(name))
  plain = text_of(before, after)
  for limit in [0, 50, 100, 999] {
    judged = judge(before, after, limit)
    expected = last_line_by_hand(plain, in_both, limit)
    expect judged.text == "{plain}\n{expected}"
    expect judged.too_slow.is_empty() == expected.starts_with("No slowdown")
  }
}

// a seems to take three times as long, and b to have grown from 0, but both are a few samples.
test "--fail-over doesn't name growth that's within its margin" {
  before = run_of([(0, 0, 998), (1, 1, 2)])
  after = run_of([(0, 0, 993), (1, 1, 6), (2, 1, 1)])
  judged = judge(before, after, 10)
  expect judged.text.contains(" +4,000 ") and not judged.text.contains("SLOWER")
  expect judged.text.ends_with("\n\nNo slowdown of more than 10% was found.\n")
  expect judged.too_slow.is_empty()
}
