// The invented machine's instruction set, and a program in the form that the machine runs.

pub const register_count = 16

pub type Register = u8 where it < register_count

// A register, or the one after the last, which programs can't name and which always holds 0.
pub type Source = u8 where it <= register_count
pub const zero: Source = register_count

// A position in a program's list of function names.
pub type FunctionId = u32

// What an instruction's operands are. A VALUE is a register or a number.
pub table Form | usage: Str                  | operand_count: Int {
  nothing      | "no operands"               | 0
  value        | "VALUE"                     | 1
  register     | "REGISTER"                  | 1
  assignment   | "REGISTER, VALUE"           | 2
  three        | "REGISTER, REGISTER, VALUE" | 3
  label        | "LABEL"                     | 1
  branch       | "REGISTER, VALUE, LABEL"    | 3
  function     | "FUNCTION"                  | 1
}

// `work` has no cost of its own, since it takes as many cycles as its operand says.
pub table Op  | mnemonic: Str | form: Form  | cycles: u8 {
  set         | "set"         | :assignment | 1
  add         | "add"         | :three      | 1
  subtract    | "sub"         | :three      | 1
  multiply    | "mul"         | :three      | 3
  divide      | "div"         | :three      | 20
  remainder   | "rem"         | :three      | 20
  bit_and     | "and"         | :three      | 1
  bit_or      | "or"          | :three      | 1
  bit_xor     | "xor"         | :three      | 1
  shift_left  | "shl"         | :three      | 1
  shift_right | "shr"         | :three      | 1
  load        | "load"        | :three      | 4
  store       | "store"       | :three      | 4
  push        | "push"        | :value      | 2
  pop         | "pop"         | :register   | 2
  jump        | "jump"        | :label      | 1
  if_equal    | "jeq"         | :branch     | 1
  if_unequal  | "jne"         | :branch     | 1
  if_less     | "jlt"         | :branch     | 1
  if_not_less | "jge"         | :branch     | 1
  call        | "call"        | :function   | 3
  back        | "ret"         | :nothing    | 2
  work        | "work"        | :value      | 0
}

// The VALUE operand is `source`'s contents plus `constant`, one of which is 0. That lets the
// machine read a register or a number without a branch.
pub data Instruction {
  op: Op,
  first: Register = 0,
  second: Register = 0,
  source: Source = zero,
  target: u32 = 0,  // a jump's address, or a call's FunctionId
  constant: Int = 0,
}

// A label that a jump further down goes back to. `first` is the address that it names, and `last`
// is that of the last such jump.
pub data Loop { label: Text, line_number: Int, first: Size, last: Size }

pub data Program {
  code: List<Instruction>,
  line_numbers: List<Int>,  // of each instruction
  written: Text,            // each instruction's text on a line of its own, without its comment
  names: List<Text>,        // of each function
  starts: List<u32>,        // the address of each function
  loops: List<Loop>,        // in the order of their labels
  entry: FunctionId,
}

// Returns the function that has the instruction at this address.
pub fn Program.function_at(self, address: Int) -> FunctionId {
  u32(@starts.partition_point(start => start <= address) - 1)
}
