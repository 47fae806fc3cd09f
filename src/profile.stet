// Runs a program under the sampler, and holds what was found.
import json { Json }
import ./call_tree { CallTree }
import ./estimate { Estimate, estimate }
import ./machine { Cycles, Machine }
import ./program { Program }
import ./recorder { Recorder }
import ./schedule { Interval, Schedule }

pub data Profile {
  interval: Interval,
  seed: Int,
  answer: Int,     // what the program left in r0
  cycles: Cycles,  // of the whole run, counted exactly
  tree: CallTree,
} where cycles > 0 and tree.samples <= cycles, "the run has too few cycles"

pub Profile is Json { is_saved = true }

pub fn measure(program: Program, interval: Interval, seed: Int) -> Profile {
  var machine = Machine(program), schedule = Schedule(interval, seed), recorder = Recorder()
  loop {
    machine.run_to(schedule.next_cycle())
    if machine.has_ended() { break }
    recorder.record(machine.stack, machine.kept_depth)
  }

  tree = recorder.tree(program.names)
  Profile { interval, seed, answer: machine.answer(), cycles: machine.clock, tree }
}

pub fn Profile.estimate(self, hits: Int) -> Estimate { estimate(hits, @tree.samples, @cycles) }

// One function's samples.
pub data Counts { name: Str, own: Int, total: Int }

// Returns the counts of every function in the program, with the most samples of its own first.
pub fn Profile.functions(self) -> List<Counts> {
  claim result.sum(function => function.own) == @tree.samples

  (own, total) = (@tree.own_samples(), @tree.total_samples())
  var functions = List<Counts>()
  for id, name in @tree.names {
    functions.push(Counts { name, own: own[id], total: total[id] })
  }

  functions.sort_by(function => (-function.own, -function.total))
  functions
}
