import ./assembler

// In these tests, semicolons separate a program's lines.
fn assembled(lines: Str) -> Program { assembler.assemble(lines.replace(";", "\n")) }

// Returns the answer of a main with this body, and its cycles apart from the final ret.
fn run(body: Str) -> (Int, Int) {
  program = assembled("fn main;{body};ret")
  var machine = Machine(program)
  machine.run_to(max_cycles)
  (machine.answer(), machine.clock - 2)
}

fn calculate(mnemonic: Str, left: Int, right: Int) -> Int {
  run("set r1, {left};{mnemonic} r0, r1, {right}").0
}

test "each instruction's result and cost" {
  expect run("set r0, -5") == (-5, 1)
  expect run("set r15, 7;set r0, r15") == (7, 2)
  for (mnemonic, answer, cycles) in [
    ("add", 17, 1),
    ("sub", 11, 1),
    ("mul", 42, 3),
    ("div", 4, 20),
    ("rem", 2, 20),
    ("and", 2, 1),
    ("or", 15, 1),
    ("xor", 13, 1),
    ("shl", 112, 1),
    ("shr", 1, 1),
  ] {
    expect run("set r1, 14;{mnemonic} r0, r1, 3") == (answer, 1 + cycles)
  }

  expect run("set r1, 9;store r1, r1, 1;load r0, r2, 10") == (9, 9)
  expect run("push 1;push 2;pop r0") == (2, 6)
  expect run("jump end;set r0, 1;end:") == (0, 1)
  expect run("call f;ret;fn f;set r0, 3") == (3, 6)
  expect run("work 0;set r1, 40;work r1") == (0, 41)
}

test "branches compare signed numbers" {
  (left, right) = (each(-1, 0, 1), each(-1, 0, 1))
  for (mnemonic, is_taken) in [
    ("jeq", left == right),
    ("jne", left != right),
    ("jlt", left < right),
    ("jge", left >= right),
  ] {
    expect run("set r1, {left};{mnemonic} r1, {right}, end;set r0, 1;end:")
      == if is_taken { (0, 2) } else { (1, 3) }
  }
}

test "arithmetic wraps, and division rounds toward zero" {
  (lowest, highest) = (Int.min_value(), Int.max_value())
  expect calculate("add", highest, 1) == lowest and calculate("sub", lowest, 1) == highest
  expect calculate("mul", highest, 2) == -2
  expect calculate("div", lowest, -1) == lowest and calculate("rem", lowest, -1) == 0
  expect calculate("div", -7, 2) == -3 and calculate("rem", -7, 2) == -1
  expect calculate("shl", 1, 65) == 2 and calculate("shr", -1, 63) == 1
}

test "a fault gives its cause and its line" {
  expect run("work 1;div r0, r0, 0") fails Fault { cause: :division_by_zero, line_number: 3 }
  expect run("rem r0, r0, r0") fails Fault { cause: :division_by_zero, line_number: 2 }
  expect run("load r0, r0, -1") fails Fault { cause: :bad_address, .. }
  expect run("store r0, r0, {memory_words}") fails Fault { cause: :bad_address, .. }
  expect run("call main") fails Fault { cause: :too_many_calls, .. }
  expect run("top:;push 1;jump top") fails Fault { cause: :too_many_pushes, .. }
  expect run("pop r0") fails Fault { cause: :nothing_to_pop, .. }
  expect run("work {Int.min_value()}") fails Fault { cause: :negative_work, .. }
  expect run("work {Int.max_value()}") fails Fault { cause: :out_of_cycles, .. }
}

// The limits are written out as README.md gives them, so that a change to a constant is noticed.
test "the last word of memory can be used, and the next can't" {
  expect run("set r1, 8;store r1, r2, 1048575;load r0, r2, 1048575").0 == 8
  expect run("store r0, r0, 1048576") fails Fault { cause: :bad_address, line_number: 2 }
  expect run("load r0, r0, 1048576") fails Fault { cause: :bad_address, line_number: 2 }
  expect run("store r0, r0, -1") fails Fault { cause: :bad_address, line_number: 2 }
}

test "an address wraps before it's checked" {
  expect run("set r1, {Int.min_value()};set r2, 7;store r2, r1, r1;load r0, r3, 0").0 == 7
  expect run("set r1, {Int.max_value()};load r0, r1, r1") fails Fault { cause: :bad_address, .. }
}

test "a run may take 10^15 cycles, and no more" {
  expect run("work {1_000_000_000_000_000 - 2}").1 == 1_000_000_000_000_000 - 2
  expect run("work {1_000_000_000_000_000 - 1}") fails Fault {
    cause: :out_of_cycles,
    line_number: 3,
  }
}

test "an instruction that can't end within 10^15 cycles faults in its first cycle" {
  (spent, excess) = (each(0, 7, 999_999_999_999_990), each(0, 1, 1 << 62))
  program = assembled("fn main;work {spent};work {1_000_000_000_000_000 - spent + excess};ret")
  var machine = Machine(program)
  if spent > 0 { machine.run_to(spent - 1) }
  if excess == 0 {
    machine.run_to(spent)
    expect machine.clock == spent
  } else {
    expect machine.run_to(spent) fails Fault { cause: :out_of_cycles, line_number: 3 }
  }
}

// Recurses until this many calls are in progress, counting main, and returns how many there were.
fn nest_calls(count: Int) -> Int {
  run("set r0, 1;call f;ret;fn f;add r0, r0, 1;jeq r0, {count}, end;call f;end:").0
}

test "100,000 calls may be in progress, and no more" {
  expect nest_calls(100_000) == 100_000
  expect nest_calls(100_001) fails Fault { cause: :too_many_calls, line_number: 8 }
}

// Pushes the numbers from 1 to this one, and returns the top of the stack.
fn push_values(count: Int) -> Int {
  run("top:;add r1, r1, 1;push r1;jlt r1, {count}, top;pop r0").0
}

test "1,048,576 values may be pushed, and no more" {
  expect push_values(1_048_576) == 1_048_576
  expect push_values(1_048_577) fails Fault { cause: :too_many_pushes, line_number: 4 }
}

test "-1 is already negative work" {
  expect run("work -1") fails Fault { cause: :negative_work, line_number: 2 }
}

test "a pause in each cycle shows the calls in progress" {
  program = assembled("fn main;call f;call f;ret;fn f;work 2;ret")
  var machine = Machine(program), depths = "", kept = ""
  for cycle in 0..16 {
    machine.run_to(cycle)
    depths.add_int(machine.stack.size)
    kept.add_int(machine.kept_depth)
  }

  expect depths == "1112222111222211"
  expect kept == "1111222111122211"
  machine.run_to(16)
  expect machine.has_ended() and machine.clock == 16
}

test "a call that ended between two pauses isn't kept, even if the stack looks the same" {
  program = assembled("fn main;call f;call f;ret;fn f;work 2;ret")
  var machine = Machine(program)
  machine.run_to(4)
  machine.run_to(11)
  expect machine.stack == [0, 1] and machine.kept_depth == 1
}
