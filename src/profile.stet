// Runs a program under the sampler, and holds what was found.
import json { Json }
import ./call_tree { CallTree, is_tree_of, samples_in, samples_with }
import ./estimate { Estimate, estimate }
import ./line_counter { LineCounter }
import ./listing { Listing }
import ./machine { Cycles, Machine }
import ./plain_machine { cycle_limit, end_of, stack_in, start, trail_in }
import ./program { Program }
import ./recorder { Recorder }
import ./schedule { Interval, Schedule }

// Meeting these rules doesn't make a profile sound, so don't read one straight from JSON. Use
// saved_profile.decode, which makes the other checks too, and whose module lists them all.
pub data Profile {
  interval: Interval,
  seed: Int,
  answer: Int,     // what the program left in r0
  cycles: Cycles,  // of the whole run, counted exactly
  tree: CallTree,

  // This is none if lines weren't counted, as in a profile that an earlier version saved.
  listing: Listing? = none,
}
  where cycles > 0 and tree.samples <= cycles, "the run has too few cycles",
    listing?.adds_up_to(tree) else true, "a function's lines don't add up to its own samples",
    listing?.is_within(tree) else true, "a total is below its own samples or above its function's"

pub Profile is Json { is_saved = true }

// The cycles that the schedule has chosen so far.
spec fn drawn() -> [Int] { Schedule.next_cycle.calls.map(call => call.result else 0) }

pub fn measure(
  program: Program,
  interval: Interval,
  seed: Int,
  with_lines: Bool = false,
) -> Profile {
  spec unsampled = end_of(program)

  // Being sampled doesn't change a program's answer, its time or its fault.
  claim if fails fault { unsampled.fault == fault.cause }
  claim if succeeds { unsampled.has_ended() }
  claim if succeeds {
    result.answer == unsampled.register(0) and result.cycles == unsampled.clock
  }

  // Nobody is kept waiting for a fault. Once the instruction that has it begins, sampling goes on
  // for no longer than a division takes.
  claim if fails { drawn().count(cycle => cycle >= unsampled.clock + 20) <= 1 }

  // Cycles are drawn until one is past the end, and each that's in the run is one sample.
  claim if succeeds {
    drawn().all_distinct(cycle => cycle) and drawn().all(cycle => cycle >= 0)
  }

  claim if succeeds { drawn().last() is some(last) and last >= result.cycles }
  claim if succeeds {
    sampled = drawn().filter(cycle => cycle < result.cycles).map(cycle => stack_in(program, cycle))
    is_tree_of(result.tree.nodes, sampled) and result.tree.samples == sampled.size
  }

  // The lines and loops are counted from those same cycles, if they're asked for.
  claim if succeeds { (result.listing is not none) == with_lines }
  claim if succeeds and result.listing is some(listing) {
    sampled = drawn().filter(cycle => cycle < result.cycles).map(cycle => trail_in(program, cycle))
    listing.is_of(program, sampled)
  }

  claim if succeeds { result.tree.names == program.names }
  claim if succeeds { result.interval == interval and result.seed == seed }

  var machine = Machine(program), schedule = Schedule(interval, seed), recorder = Recorder()
  var counter: LineCounter? = none
  if with_lines { counter = LineCounter(program.loops, program.code.size) }
  spec var previous = -1
  loop {
    invariant recorder.latest_stack().is_empty() or recorder.latest_stack() == machine.stack
    invariant machine.program == program and not machine.has_ended()
    invariant -1 <= previous < schedule.first_free_cycle and previous < cycle_limit
    invariant machine.state()
      == if previous < 0 { start(program) } else { start(program).run_to(program, previous) }
    invariant drawn().all_distinct(cycle => cycle)
    invariant every cycle in drawn() { 0 <= cycle <= previous }
    invariant recorder.sampled == drawn().map(cycle => stack_in(program, cycle))
    invariant (counter is not none) == with_lines
    invariant if counter is some(lines) {
      lines.is_for(program.loops, program.code.size)
        and lines.is_right()
        and lines.calls.addresses == machine.return_addresses.map(next => Int(next) - 1)
        and lines.sampled == drawn().map(cycle => trail_in(program, cycle))
    }

    cycle = schedule.next_cycle()
    spec stop = min(cycle, cycle_limit)
    proof plain_machine.pausing_changes_nothing(start(program), program, previous, stop)
    proof plain_machine.pausing_changes_nothing(start(program), program, stop, cycle_limit)
    proof if previous >= 0 and unsampled.fault is not none {
      plain_machine.faults_after_pause(start(program), program, previous)
    }

    machine.run_to(cycle)
    if machine.has_ended() { break }
    recorder.record(machine.stack, machine.kept_depth)
    if edit counter is some(lines) {
      // main is always kept, and has no return address.
      lines.record(machine.return_addresses, machine.kept_depth - 1, machine.address)
    }

    spec previous = cycle
  }

  prove machine.state() == unsampled
  proof if previous >= 0 { plain_machine.every_cycle_has_a_stack(program, previous) }
  prove previous < machine.clock
  prove drawn().filter(cycle => cycle < machine.clock) == drawn()[..drawn().size - 1]
  tree = recorder.tree(program.names)
  listing: Listing? = if edit counter is some(lines) {
    sampled = lines.sampled
    Listing.of(program, lines.finish(), sampled)
  } else {
    none
  }

  Profile { interval, seed, answer: machine.answer(), cycles: machine.clock, tree, listing }
}

pub fn Profile.estimate(self, hits: Int) -> Estimate { estimate(hits, @tree.samples, @cycles) }

// One function's samples.
pub data Counts { id: Size, name: Str, own: Int, total: Int }

// Whether these are the name and the counts of the function with this id.
pub spec fn Counts.belong_to(self, tree: CallTree, id: Int) -> Bool {
  0 <= id < tree.names.size
    and @id == id
    and @name == tree.names[id]
    and @own == samples_in(tree.nodes, id)
    and @total == samples_with(tree.nodes, id)
}

// Returns the counts of every function in the program, with the most samples of its own first.
pub fn Profile.functions(self) -> List<Counts> {
  claim result.sum(function => function.own) == @tree.samples

  // Each function is listed once, with its own counts.
  claim result.size == @tree.names.size
  claim every id in 0..@tree.names.size {
    any counts in result { counts.belong_to(@tree, id) }
  }

  claim every counts in result {
    any id in 0..@tree.names.size { counts.belong_to(@tree, id) }
  }

  // However it recurses, none seems to take more than the whole run, or less than its own code.
  claim every counts in result { 0 <= counts.own <= counts.total <= @tree.samples }
  claim every i in 1..result.size { result[i - 1].own >= result[i].own }

  (own, total) = (@tree.own_samples(), @tree.total_samples())
  var functions = List<Counts>()
  for id, name in @tree.names {
    invariant functions.size == id
    invariant every i in 0..id { functions[i].belong_to(@tree, i) }
    invariant every counts in functions { 0 <= counts.own <= counts.total <= @tree.samples }

    proof call_tree.totals_are_possible(@tree.nodes, id)
    functions.push(Counts { id, name, own: own[id], total: total[id] })
  }

  functions.sort_by(function => (-function.own, -function.total))
  functions
}
