// The invented machine. It can be paused in any cycle, even in the middle of an instruction, so a
// sample lands on the instruction that was running and never on the one after it.
import ./plain_machine { State }
import ./program { FunctionId, Program, register_count }

pub const max_cycles = 1_000_000_000_000_000
pub const memory_words = 1 << 20
pub const max_pushed = 1 << 20
pub const max_call_depth = 100_000

pub type Cycles = Int where 0 <= it <= max_cycles

pub table Cause    | message: Str {
  division_by_zero | "division by zero"
  bad_address      | "the address is outside memory"
  too_many_calls   | "the call stack is full"
  too_many_pushes  | "the value stack is full"
  nothing_to_pop   | "the value stack is empty"
  negative_work    | "work takes a number that isn't negative"
  out_of_cycles    | "the cycle counter is full"
}

pub data Fault { cause: Cause, line_number: Int }

pub type Machine {
  pub readonly program: read Program,
  registers: [Int; register_count + 1] = [0; register_count + 1],
  memory: List<Int>,
  pushed: List<Int> = [],

  // Where each call but main's will return to, and the instruction that's running.
  pub readonly return_addresses: List<u32> = [],
  pub readonly address: u32,

  // The cycles taken by the instructions that have finished.
  pub readonly clock: Cycles = 0,

  // The calls in progress, with main first. It's empty once the program has ended.
  pub readonly stack: List<FunctionId>,

  // How many of the outer calls stayed in progress all through the latest `run_to`.
  pub readonly kept_depth: Size = 0,
}
  claim @return_addresses.size == max(@stack.size - 1, 0)

pub spec fn Machine.state(self) -> State { @state_at(@address, @clock) }

// `run_to` keeps the address and the clock in locals.
spec fn Machine.state_at(self, address: Int, clock: Int) -> State {
  State {
    registers: @registers[..],
    memory: @memory,
    pushed: @pushed,
    return_addresses: @return_addresses.map(each => Int(each)),
    stack: @stack,
    address,
    clock,
  }
}

pub fn Machine.new(program: Program) -> Machine {
  claim result.program == program and result.state() == plain_machine.start(program)

  Machine {
    program,
    memory: List.filled(memory_words, 0),
    address: program.starts[program.entry],
    stack: [program.entry],
  }
}

pub fn Machine.has_ended(self) -> Bool { @stack.is_empty() }

// The program's answer, once it has ended.
pub fn Machine.answer(self) -> Int { @registers[0] }

// Runs until the program ends or is in the given cycle, counting from 0. The instruction that takes
// that cycle hasn't had any effect yet, so a call's cycles are the caller's, and a return's are the
// callee's. One that couldn't end within `max_cycles` faults as it begins.
pub fn Machine.run_to(edit self, cycle: Int) {
  require cycle >= @clock, not @has_ended()
  spec plain = (old self).state().run_to(old @program, min(cycle, plain_machine.cycle_limit))

  // It does just what the plain machine does.
  claim @program == old @program
  claim if succeeds { @state() == plain }
  claim if fails fault { fault.cause == plain.fault }

  // It's never paused in a cycle that's beyond the limit.
  claim if succeeds { @has_ended() or cycle < plain_machine.cycle_limit }

  // The calls that it says were kept are still the same.
  claim @kept_depth <= @stack.size and @stack[..@kept_depth].is_prefix_of(old @stack)
  claim @return_addresses.first_items(max(@kept_depth - 1, 0)).is_prefix_of(old @return_addresses)

  code = @program.code[..]
  stop = min(cycle, max_cycles)
  var address = Int(@address), cycles_left = stop - @clock
  @kept_depth = @stack.size
  loop {
    invariant @stack.size == @return_addresses.size + 1
    invariant @state_at(address, stop - cycles_left).run_to(@program, stop) == plain

    instruction = code[address]
    value = @registers[instruction.source] +% instruction.constant
    cost = if instruction.op is :work { value } else { Int(instruction.op.cycles) }
    if cost > cycles_left {
      if cost - cycles_left > max_cycles - stop { fail @fault(:out_of_cycles, address) }
      break
    }

    (first, second) = (instruction.first, @registers[instruction.second])
    var next = address + 1
    match instruction.op {
      :set => @registers[first] = value
      :add => @registers[first] = second +% value
      :subtract => @registers[first] = second -% value
      :multiply => @registers[first] = second *% value
      :divide => {
        if value == 0 { fail @fault(:division_by_zero, address) }
        @registers[first] = if value == -1 { 0 -% second } else { second / value }
      }
      :remainder => {
        if value == 0 { fail @fault(:division_by_zero, address) }
        @registers[first] = if value == -1 { 0 } else { second % value }
      }
      :bit_and => @registers[first] = second & value
      :bit_or => @registers[first] = second | value
      :bit_xor => @registers[first] = second ^ value
      :shift_left => @registers[first] = second <<% (value & 63)
      :shift_right => @registers[first] = Int.wrap(u64.wrap(second) >> (value & 63))
      :load => {
        @registers[first] = @memory.get(second +% value) else fail @fault(:bad_address, address)
      }
      :store => {
        edit word = @memory.get(second +% value) else fail @fault(:bad_address, address)
        word = @registers[first]
      }
      :push => {
        if @pushed.size == max_pushed { fail @fault(:too_many_pushes, address) }
        @pushed.push(value)
      }
      :pop => @registers[first] = @pushed.pop() else fail @fault(:nothing_to_pop, address)
      :jump => next = instruction.target
      :if_equal => if @registers[first] == value { next = instruction.target }
      :if_unequal => if @registers[first] != value { next = instruction.target }
      :if_less => if @registers[first] < value { next = instruction.target }
      :if_not_less => if @registers[first] >= value { next = instruction.target }
      :call => {
        if @stack.size == max_call_depth { fail @fault(:too_many_calls, address) }
        @stack.push(instruction.target)
        @return_addresses.push(u32(next))
        next = @program.starts[instruction.target]
      }
      :back => {
        _ = @stack.pop()
        @kept_depth = min(@kept_depth, @stack.size)
        next = @return_addresses.pop() else {
          @address = u32(address)
          @clock = stop - cycles_left + cost
          return
        }
      }
      :work => if value < 0 { fail @fault(:negative_work, address) }
    }

    cycles_left -= cost
    address = next
  }

  @address = u32(address)
  @clock = stop - cycles_left
}

fn Machine.fault(self, cause: Cause, address: Int) -> Fault {
  Fault { cause, line_number: @program.line_numbers[address] }
}
