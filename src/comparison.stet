// Compares two runs, function by function, and decides which differences are more than noise.
import ./call_tree { samples_in, samples_with }
import ./estimate { Estimate, estimate }
import ./profile { Profile }

pub type Verdict = slower | faster | noise

pub data Difference { before: Estimate, after: Estimate }

pub fn Difference.change(self) -> Int { @after.cycles - @before.cycles }

// The margins are added, and not combined as a root of squares, since two runs with the same seed
// sample the same cycles, and their errors can then pull in opposite directions.
pub fn Difference.margin(self) -> Int { @before.margin + @after.margin }

pub fn Difference.verdict(self) -> Verdict {
  claim (result == :slower) == (@change() > @margin())
  claim (result == :faster) == (-@change() > @margin())

  if @change() > @margin() { :slower } else if @change() < -@margin() { :faster } else { :noise }
}

pub spec fn is_within(truth: Int, time: Estimate) -> Bool {
  time.cycles - time.margin <= truth <= time.cycles + time.margin
}

// Nobody is sent after a slowdown that didn't happen, or credited with a gain that didn't, as long
// as each run's true time is within its own margin.
pub proof fn verdicts_are_true(difference: Difference, true_before: Int, true_after: Int) {
  require is_within(true_before, difference.before), is_within(true_after, difference.after)
  claim if difference.verdict() == :slower { true_after > true_before }
  claim if difference.verdict() == :faster { true_after < true_before }
}

// The margin isn't so wide that it hides a change. A difference is only noise if one true time
// would fit both runs.
pub proof fn noise_could_be_no_change(difference: Difference) {
  require difference.verdict() == :noise
  claim any truth: Int {
    is_within(truth, difference.before) and is_within(truth, difference.after)
  }

  (before, after) = (difference.before, difference.after)
  lowest = max(before.cycles - before.margin, after.cycles - after.margin)
  prove is_within(lowest, before) and is_within(lowest, after)
}

// The machine counts a run's cycles, so these have no error.
pub fn whole_run(before: Profile, after: Profile) -> Difference {
  claim result.change() == after.cycles - before.cycles and result.margin() == 0
  claim result.before.cycles == before.cycles

  Difference {
    before: Estimate { cycles: before.cycles, margin: 0 },
    after: Estimate { cycles: after.cycles, margin: 0 },
  }
}

// Equal changes stay in the order that they were given.
pub fn largest_first(differences: [(Text, Difference)]) -> List<(Text, Difference)> {
  differences.sorted_by(((_, each)) => -each.change().abs())
}

pub data Row { name: Text, own: Difference, total: Difference, is_in_both: Bool }

spec fn is_estimate_of(time: Estimate, hits: Int, run: Profile) -> Bool {
  0 <= hits <= run.tree.samples and time == estimate(hits, run.tree.samples, run.cycles)
}

// Whether these are the times of the function that has this name in the run, if there is one.
spec fn are_times_of(own: Estimate, total: Estimate, name: Str, run: Profile) -> Bool {
  id = run.tree.names.find_where(each => each == name)
    else return own.cycles == 0 and own.margin == 0 and total == own
  is_estimate_of(own, samples_in(run.tree.nodes, id), run)
    and is_estimate_of(total, samples_with(run.tree.nodes, id), run)
}

spec fn was_sampled(name: Str, run: Profile) -> Bool {
  run.tree.names.find_where(each => each == name) is some(id)
    and samples_with(run.tree.nodes, id) > 0
}

// Returns a row for each function that was sampled in either run. Functions are matched by name.
pub fn functions(before: Profile, after: Profile) -> List<Row> {
  claim every row in result {
    are_times_of(row.own.before, row.total.before, row.name, before)
      and are_times_of(row.own.after, row.total.after, row.name, after)
  }

  claim every row in result {
    row.is_in_both == (before.tree.names.has(row.name) and after.tree.names.has(row.name))
  }

  claim every name: Text {
    result.any(row => row.name == name) == (was_sampled(name, before) or was_sampled(name, after))
  }

  claim result.all_distinct(row => row.name)
  claim result.is_empty() == (before.tree.samples == 0 and after.tree.samples == 0)

  (earlier, later) = (times_by_name(before), times_by_name(after))
  var rows = List<Row>()
  names = Set.of(earlier.keys() + later.keys()).keys()
  prove names.all_distinct(name => name)
  prove every name: Text {
    if was_sampled(name, before) or was_sampled(name, after) { names.has(name) }
  }

  for at, name in names {
    invariant rows.map(row => row.name)
      == names[..at].filter(done => was_sampled(done, before) or was_sampled(done, after))

    (was, now) = (earlier.get(name) else absent, later.get(name) else absent)
    prove was.is_sampled == was_sampled(name, before) and now.is_sampled == was_sampled(name, after)
    if not was.is_sampled and not now.is_sampled { continue }
    rows.push(Row {
      name,
      own: Difference { before: was.own, after: now.own },
      total: Difference { before: was.total, after: now.total },
      is_in_both: earlier.has(name) and later.has(name),
    })
  }

  rows
}

type Times { own: Estimate, total: Estimate, is_sampled: Bool }

// A function that isn't in a program certainly took no time, unlike one that wasn't sampled.
const no_time = Estimate { cycles: 0, margin: 0 }
const absent = Times { own: no_time, total: no_time, is_sampled: false }

fn times_by_name(run: Profile) -> Map<Text, Times> {
  claim every name in run.tree.names { result.has(name) }
  claim every name, _ in result { run.tree.names.has(name) }
  claim (run.tree.samples > 0) == any name in run.tree.names { was_sampled(name, run) }
  claim every name, times in result {
    are_times_of(times.own, times.total, name, run) and times.is_sampled == was_sampled(name, run)
  }

  var times = Map<Text, Times>()
  for function in run.functions() {
    prove every id in 0..run.tree.names.size {
      if function.belong_to(run.tree, id) {
        run.tree.names.find_where(each => each == function.name) == id
      }
    }

    (own, total) = (run.estimate(function.own), run.estimate(function.total))
    times[function.name] = Times { own, total, is_sampled: function.total > 0 }
  }

  times
}
