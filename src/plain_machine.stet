// The machine as README.md describes it, one instruction at a time and with no sampler. Only claims
// use it. Its costs and limits are written out again, so that a slip in machine.stet can't be here
// too.
import ./machine { Cause }
import ./program { FunctionId, Instruction, Op, Program }

pub spec data State {
  registers: List<Int>,
  memory: List<Int>,
  pushed: List<Int> = [],
  return_addresses: List<Int> = [],
  stack: List<FunctionId>,
  address: Int,
  clock: Int = 0,
  fault: Cause? = none,
}

pub const cycle_limit = 1_000_000_000_000_000

spec fn zeros(count: Int) -> [Int] { range_list(0, count).map(_ => 0) }

pub spec fn start(program: Program) -> State {
  // The register after r15 is where an operand that's a number reads its 0.
  State {
    registers: zeros(16 + 1),
    memory: zeros(1_048_576),
    stack: [program.entry],
    address: program.starts.get(program.entry) else 0,
  }
}

// Whether main has returned, with no fault.
pub spec fn State.has_ended(self) -> Bool { @stack.is_empty() and @fault is none }

pub spec fn State.register(self, index: Int) -> Int { @registers.get(index) else 0 }

spec fn State.value(self, instruction: Instruction) -> Int {
  Int.wrap(@register(instruction.source) + instruction.constant)
}

spec fn State.with_register(self, index: Int, value: Int) -> State {
  if not 0 <= index < @registers.size { return self }
  State { ..self, registers: @registers.with_item_at(index, Int.wrap(value)) }
}

spec fn State.with_fault(self, fault: Cause) -> State { State { ..self, fault } }

spec fn State.jump_if(self, is_taken: Bool, address: Int) -> State {
  if is_taken { State { ..self, address } } else { self }
}

spec fn State.cost(self, instruction: Instruction) -> Int {
  match instruction.op {
    :set | :add | :subtract | :bit_and | :bit_or | :bit_xor | :shift_left | :shift_right => 1
    :jump | :if_equal | :if_unequal | :if_less | :if_not_less => 1
    :push | :pop | :back => 2
    :multiply | :call => 3
    :load | :store => 4
    :divide | :remainder => 20
    :work => @value(instruction)
  }
}

// Runs one instruction. One that faults has no other effect.
spec fn State.after(self, program: Program, instruction: Instruction) -> State {
  opaque

  require @fault is none
  claim result.clock == @clock + if result.fault is none { @cost(instruction) } else { 0 }
  claim result.fault is none or @cost(instruction) <= 20

  // Time passes, or else the program moves on, so a run can't stay in one cycle forever.
  claim result.fault is not none
    or result.clock > @clock
    or (result.clock == @clock and result.address == @address + 1)

  a = instruction.first
  (b, v) = (Int.wrap(@register(instruction.second)), @value(instruction))
  word = Int.wrap(b + v)
  next = State { ..self, address: @address + 1, clock: @clock + @cost(instruction) }
  match instruction.op {
    :set => next.with_register(a, v)
    :add => next.with_register(a, b + v)
    :subtract => next.with_register(a, b - v)
    :multiply => next.with_register(a, b * v)
    :divide | :remainder if v == 0 => @with_fault(:division_by_zero)
    :divide => next.with_register(a, b / v)
    :remainder => next.with_register(a, b % v)
    :bit_and => next.with_register(a, b & v)
    :bit_or => next.with_register(a, b | v)
    :bit_xor => next.with_register(a, b ^ v)
    :shift_left => next.with_register(a, b << (v & 63))
    :shift_right => next.with_register(a, u64.wrap(b) >> (v & 63))
    :load | :store if not 0 <= word < @memory.size => @with_fault(:bad_address)
    :load => next.with_register(a, @memory[word])
    :store => State { ..next, memory: @memory.with_item_at(word, @register(a)) }
    :push if @pushed.size == 1_048_576 => @with_fault(:too_many_pushes)
    :push => State { ..next, pushed: @pushed + [v] }
    :pop if @pushed.is_empty() => @with_fault(:nothing_to_pop)
    :pop => State {
      ..next.with_register(a, @pushed[@pushed.size - 1]),
      pushed: @pushed[..@pushed.size - 1],
    }
    :jump => next.jump_if(true, instruction.target)
    :if_equal => next.jump_if(@register(a) == v, instruction.target)
    :if_unequal => next.jump_if(@register(a) != v, instruction.target)
    :if_less => next.jump_if(@register(a) < v, instruction.target)
    :if_not_less => next.jump_if(@register(a) >= v, instruction.target)
    :call if @stack.size == 100_000 => @with_fault(:too_many_calls)
    :call => State {
      ..next,
      stack: @stack + [instruction.target],
      return_addresses: @return_addresses + [@address + 1],
      address: program.starts.get(instruction.target) else 0,
    }
    :back => State {
      ..next,
      stack: @stack[..max(@stack.size - 1, 0)],
      return_addresses: @return_addresses[..max(@return_addresses.size - 1, 0)],
      address: @return_addresses.last() else @address,
    }
    :work if v < 0 => @with_fault(:negative_work)
    :work => next
  }
}

// Runs each instruction that's over before this cycle starts, unless the program ends or faults.
// One that would go beyond the limit faults as it begins.
pub spec fn State.run_to(self, program: Program, cycle: Int) -> State {
  claim @clock <= result.clock <= max(@clock, cycle)
  decreases (cycle - @clock, program.code.size - @address)

  if @stack.is_empty() or @fault is not none { return self }
  instruction = program.code.get(@address) else return self
  if @clock + @cost(instruction) > cycle_limit { return @with_fault(:out_of_cycles) }
  if @clock + @cost(instruction) > cycle { return self }
  next = @after(program, instruction)
  if next.fault is not none { next } else { next.run_to(program, cycle) }
}

// A run that stops for a sample and then goes on is the same as one that never stopped.
pub proof fn pausing_changes_nothing(state: State, program: Program, pause: Int, cycle: Int) {
  require pause <= cycle
  claim state.run_to(program, pause).run_to(program, cycle) == state.run_to(program, cycle)
  decreases (pause - state.clock, program.code.size - state.address)

  if state.stack.is_empty() or state.fault is not none { return }
  instruction = program.code.get(state.address) else return
  next = state.after(program, instruction)
  if state.clock + state.cost(instruction) <= pause and next.fault is none {
    pausing_changes_nothing(next, program, pause, cycle)
  }
}

// How a run with no pauses ends.
pub spec fn end_of(program: Program) -> State { start(program).run_to(program, cycle_limit) }

// The calls that are in progress in this cycle of a run with no pauses.
pub spec fn stack_in(program: Program, cycle: Int) -> [FunctionId] {
  start(program).run_to(program, cycle).stack
}

// The address of each of those calls but main's, and then of the instruction that's running.
pub spec fn trail_in(program: Program, cycle: Int) -> [Int] {
  state = start(program).run_to(program, cycle)
  state.return_addresses.map(next => next - 1) + [state.address]
}

// Some function is running in each cycle that the run is said to take, and in no other.
pub proof fn every_cycle_has_a_stack(program: Program, cycle: Int) {
  require end_of(program).has_ended(), 0 <= cycle <= cycle_limit
  claim stack_in(program, cycle).is_empty() == (cycle >= end_of(program).clock)

  pausing_changes_nothing(start(program), program, cycle, cycle_limit)
  ends_after_pause(start(program), program, cycle)
}

proof fn ends_after_pause(state: State, program: Program, pause: Int) {
  spec end = state.run_to(program, cycle_limit)

  require pause <= cycle_limit, end.stack.is_empty(), end.fault is none

  claim state.run_to(program, pause).stack.is_empty() or end.clock > pause

  decreases (pause - state.clock, program.code.size - state.address)

  if state.stack.is_empty() or state.fault is not none { return }
  instruction = program.code.get(state.address) else return
  next = state.after(program, instruction)
  if state.clock + state.cost(instruction) <= pause and next.fault is none {
    ends_after_pause(next, program, pause)
  }
}

// A run can only be paused in an instruction that will fault if that instruction is a short one.
pub proof fn faults_after_pause(state: State, program: Program, pause: Int) {
  spec end = state.run_to(program, cycle_limit)

  require pause <= cycle_limit, end.fault is not none

  claim state.run_to(program, pause).fault is not none or end.clock + 20 > pause

  decreases (pause - state.clock, program.code.size - state.address)

  if state.stack.is_empty() or state.fault is not none { return }
  instruction = program.code.get(state.address) else return
  next = state.after(program, instruction)
  if state.clock + state.cost(instruction) <= pause and next.fault is none {
    faults_after_pause(next, program, pause)
  }
}
