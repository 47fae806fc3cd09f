// Runs a program under the sampler, and holds what was found.
import json { Json }
import ./call_tree { CallTree, samples_in, samples_with }
import ./estimate { Estimate, estimate }
import ./machine { Cycles, Machine }
import ./program { Program }
import ./recorder { Recorder }
import ./schedule { Interval, Schedule }

pub data Profile {
  interval: Interval,
  seed: Int,
  answer: Int,     // what the program left in r0
  cycles: Cycles,  // of the whole run, counted exactly
  tree: CallTree,
} where cycles > 0 and tree.samples <= cycles, "the run has too few cycles"

pub Profile is Json { is_saved = true }

pub fn measure(program: Program, interval: Interval, seed: Int) -> Profile {
  var machine = Machine(program), schedule = Schedule(interval, seed), recorder = Recorder()
  loop {
    invariant recorder.latest_stack().is_empty() or recorder.latest_stack() == machine.stack

    machine.run_to(schedule.next_cycle())
    if machine.has_ended() { break }
    recorder.record(machine.stack, machine.kept_depth)
  }

  tree = recorder.tree(program.names)
  Profile { interval, seed, answer: machine.answer(), cycles: machine.clock, tree }
}

pub fn Profile.estimate(self, hits: Int) -> Estimate { estimate(hits, @tree.samples, @cycles) }

// One function's samples.
pub data Counts { name: Str, own: Int, total: Int }

// Whether these are the name and the counts of the function with this id.
pub spec fn Counts.belong_to(self, tree: CallTree, id: Int) -> Bool {
  0 <= id < tree.names.size
    and @name == tree.names[id]
    and @own == samples_in(tree.nodes, id)
    and @total == samples_with(tree.nodes, id)
}

// Returns the counts of every function in the program, with the most samples of its own first.
pub fn Profile.functions(self) -> List<Counts> {
  claim result.sum(function => function.own) == @tree.samples

  // Each function is listed once, with its own counts.
  claim result.size == @tree.names.size
  claim every id in 0..@tree.names.size {
    any counts in result { counts.belong_to(@tree, id) }
  }

  claim every counts in result {
    any id in 0..@tree.names.size { counts.belong_to(@tree, id) }
  }

  // However it recurses, none seems to take more than the whole run, or less than its own code.
  claim every counts in result { 0 <= counts.own <= counts.total <= @tree.samples }
  claim every i in 1..result.size { result[i - 1].own >= result[i].own }

  (own, total) = (@tree.own_samples(), @tree.total_samples())
  var functions = List<Counts>()
  for id, name in @tree.names {
    invariant functions.size == id
    invariant every i in 0..id { functions[i].belong_to(@tree, i) }
    invariant every counts in functions { 0 <= counts.own <= counts.total <= @tree.samples }

    proof call_tree.totals_are_possible(@tree.nodes, id)
    functions.push(Counts { name, own: own[id], total: total[id] })
  }

  functions.sort_by(function => (-function.own, -function.total))
  functions
}
