// Turns a program's text, which README.md describes, into instructions. What it accepts can't jump
// out of a function or run past the end of one, so the machine's call stack always says whose code
// is running.
import ./program { FunctionId, Instruction, Loop, Op, Program, Register, register_count }

pub data Mistake { line_number: Int?, message: Text }

// A use of a label or a function, which may be defined further down.
type Reference { name: Text, address: Size }

type Label { address: Size, line_number: Int, last_jump_back: Size? = none }

// The function whose lines are being read.
type OpenFunction {
  name: Text,
  line_number: Int,
  start: Size,
  labels: Map<Text, Label> = Map(),
  jumps: List<Reference> = [],
}

type Assembler {
  line_number: Int = 0,
  code: List<Instruction> = [],
  line_numbers: List<Int> = [],
  written: Text = "",
  ids: Map<Text, FunctionId> = Map(),
  starts: List<u32> = [],
  loops: List<Loop> = [],
  calls: List<Reference> = [],
  open: OpenFunction? = none,
}

const blanks = ascii_set(" \t")
const name_bytes = ascii_set_where(c => c is 'a'..='z' | 'A'..='Z' | '0'..='9' | '_')

pub fn assemble(text: Str) -> Program {
  var assembler = Assembler {}
  for index, line in text.trim_prefix("\u{feff}").lines() {
    assembler.line_number = index + 1
    assembler.read_line(line.cut('#').0.trim())
  }

  assembler.finish()
}

pub fn is_name(word: Str) -> Bool {
  word.size > 0 and not word[0].is_digit() and word.skip(0, name_bytes) == word.size
}

fn Assembler.mistake(self, message: Str) -> Mistake {
  Mistake { line_number: @line_number, message }
}

fn Assembler.read_line(edit self, line: Str) {
  if line.is_empty() { return }
  if line.strip_suffix(":") is some(label) { return @add_label(label) }

  word_end = line.find_in(blanks) else line.size
  (word, rest) = (line[..word_end], line[word_end..].trim())
  if word == "fn" { return @open_function(rest) }

  @add_instruction(word, rest)
  @written.add("{line}\n")
}

fn Assembler.check_name(self, word: Str) {
  if not is_name(word) { fail @mistake("expected a name, but found '{word}'") }
}

fn Assembler.open_function(edit self, name: Str) {
  @close_function()
  @check_name(name)
  if @ids.has(name) { fail @mistake("there's already a function '{name}'") }

  @ids[name] = u32(@starts.size)
  @starts.push(u32(@code.size))
  @open = OpenFunction { name, line_number: @line_number, start: @code.size }
}

fn Assembler.close_function(edit self) {
  var function = @open.take() else return
  is_closed = @code[function.start..].last() is some(last) and last.op is :back | :jump
  if not is_closed or function.labels.any((_, label) => label.address == @code.size) {
    message = "'{function.name}' has to end with ret or jump"
    fail Mistake { line_number: function.line_number, message }
  }

  for jump in function.jumps {
    edit label = function.labels.get(jump.name) else {
      message = "there's no label '{jump.name}' in '{function.name}'"
      fail Mistake { line_number: @line_numbers[jump.address], message }
    }

    @code[jump.address].target = u32(label.address)
    if label.address <= jump.address { label.last_jump_back = jump.address }
  }

  for name, label in function.labels {
    last = label.last_jump_back else continue
    @loops.push(Loop { label: name, line_number: label.line_number, first: label.address, last })
  }
}

fn Assembler.add_label(edit self, name: Str) {
  @check_name(name)
  edit function = @open else fail @mistake("expected 'fn NAME' first")
  if function.labels.has(name) { fail @mistake("there's already a label '{name}'") }
  function.labels[name] = Label { address: @code.size, line_number: @line_number }
}

fn Assembler.add_instruction(edit self, mnemonic: Str, rest: Str) {
  op = Op.all.first_where(op => op.mnemonic == mnemonic)
    else fail @mistake("there's no instruction '{mnemonic}'")
  operands: List<Str> = if rest.is_empty() { [] } else { rest.split(',').map(part => part.trim()) }
  if operands.size != op.form.operand_count { fail @mistake("{mnemonic} takes {op.form.usage}") }

  instruction = @encode(op, operands)
  edit function = @open else fail @mistake("expected 'fn NAME' first")
  if op.form is :label | :branch | :function {
    reference = Reference { name: operands[operands.size - 1], address: @code.size }
    if op.form is :function { @calls.push(reference) } else { function.jumps.push(reference) }
  }

  @code.push(instruction)
  @line_numbers.push(@line_number)
}

// Fills in everything but the target.
fn Assembler.encode(self, op: Op, operands: [Str]) -> Instruction {
  match op.form {
    :nothing | :label | :function => Instruction { op }
    :register => Instruction { op, first: @register(operands[0]) }
    :value => @with_value(Instruction { op }, operands[0])
    :assignment | :branch => {
      @with_value(Instruction { op, first: @register(operands[0]) }, operands[1])
    }
    :three => {
      (first, second) = (@register(operands[0]), @register(operands[1]))
      @with_value(Instruction { op, first, second }, operands[2])
    }
  }
}

fn Assembler.register(self, word: Str) -> Register {
  parse_register(word) else fail @mistake("expected a register from r0 to r15, but found '{word}'")
}

fn Assembler.with_value(self, instruction: Instruction, word: Str) -> Instruction {
  if parse_register(word) is some(source) { return Instruction { ..instruction, source } }

  constant =
    word.to_int() else fail @mistake("expected a register or a 64-bit number, but found '{word}'")
  Instruction { ..instruction, constant }
}

fn parse_register(word: Str) -> Register? {
  number = try (try word.strip_prefix("r")).to_u64()
  if number < register_count { u8(number) } else { none }
}

fn Assembler.finish(edit self) -> Program {
  @close_function()
  for call in @calls {
    @code[call.address].target = @ids.get(call.name) else {
      message = "there's no function '{call.name}'"
      fail Mistake { line_number: @line_numbers[call.address], message }
    }
  }

  entry = @ids.get("main")
    else fail Mistake { line_number: none, message: "there's no function 'main'" }
  Program {
    code: @code,
    line_numbers: @line_numbers,
    written: @written,
    names: @ids.keys(),
    starts: @starts,
    loops: @loops,
    entry,
  }
}
