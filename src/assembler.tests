test "operands, labels and calls are resolved" {
  text = """
    # A comment.
    fn helper
    top:
      jlt r15, -7, top  # Another.
      ret

    fn main
      jump top
    top:
      add\tr1,r2 , r3
      call helper
      ret
    """
  expect assemble(text) == Program {
    code: [
      Instruction { op: :if_less, first: 15, constant: -7, target: 0 },
      Instruction { op: :back },
      Instruction { op: :jump, target: 3 },
      Instruction { op: :add, first: 1, second: 2, source: 3 },
      Instruction { op: :call, target: 0 },
      Instruction { op: :back },
    ],
    line_numbers: [4, 5, 8, 10, 11, 12],
    written: "jlt r15, -7, top\nret\njump top\nadd\tr1,r2 , r3\ncall helper\nret\n",
    names: ["helper", "main"],
    starts: [0, 2],
    loops: [Loop { label: "top", line_number: 3, first: 0, last: 0 }],
    entry: 1,
  }
}

test "each address is in the function that it was written in" {
  program = assemble("fn a\nret\nfn main\nwork 1\nret\nfn b\nret")
  expect List.filled_by(4, address => program.function_at(address)) == [0, 1, 1, 2]
}

// Returns the loops of a program whose lines are separated by semicolons.
fn loops_in(lines: Str) -> List<Text> {
  program = assemble(lines.replace(";", "\n"))
  program.loops.map(found => "{found.label} {found.line_number}-{program.line_numbers[found.last]}")
}

test "a loop reaches from its label to the last jump back, of any kind" {
  jump = each("jump", "jeq r1, 0,", "jne r1, 0,", "jlt r1, 0,", "jge r1, 0,")
  expect loops_in("fn main;{jump} a;a:;;work 1;jump a;{jump} a;ret") == ["a 3-7"]
  expect loops_in("fn main;{jump} a;a:;ret") == []
}

test "each label is judged alone, in its own function" {
  expect loops_in("fn main;a:;b:;c:;jump c;jump a") == ["a 2-6", "c 4-5"]
  expect loops_in("fn main;a:;work 1;b:;jump a;jump b;fn f;a:;jump a")
    == ["a 2-5", "b 4-6", "a 8-9"]
  expect loops_in("fn main;main:;call main;ret") == []
}

test "a file from Windows is read" {
  expect assemble("\u{feff}fn main\r\nret\r\n") == assemble("fn main\nret")
}

// Returns the mistake in a program whose lines are separated by semicolons.
fn mistake_in(lines: Str) -> Text {
  _ = assemble(lines.replace(";", "\n")) catch mistake {
    return "{mistake.line_number else 0}: {mistake.message}"
  }

  "none"
}

test "mistakes in a line" {
  expect mistake_in("ret") == "1: expected 'fn NAME' first"
  expect mistake_in("top:") == "1: expected 'fn NAME' first"
  expect mistake_in("fn") == "1: expected a name, but found ''"
  expect mistake_in("fn 2nd") == "1: expected a name, but found '2nd'"
  expect mistake_in("fn main;a b:") == "2: expected a name, but found 'a b'"
  expect mistake_in("fn main;fly") == "2: there's no instruction 'fly'"
  expect mistake_in("fn main;ret 1") == "2: ret takes no operands"
  expect mistake_in("fn main;add r1, r2") == "2: add takes REGISTER, REGISTER, VALUE"
  expect mistake_in("fn main;pop r16") == "2: expected a register from r0 to r15, but found 'r16'"
  expect mistake_in("fn main;push 9223372036854775808")
    == "2: expected a register or a 64-bit number, but found '9223372036854775808'"
}

test "mistakes in names" {
  expect mistake_in("") == "0: there's no function 'main'"
  expect mistake_in("fn main;call f;ret") == "2: there's no function 'f'"
  expect mistake_in("fn main;ret;fn main;ret") == "3: there's already a function 'main'"
  expect mistake_in("fn main;a:;a:;ret") == "3: there's already a label 'a'"
}

test "control can't leave a function except by a call or a return" {
  expect mistake_in("fn f;a:;ret;fn main;jump a") == "5: there's no label 'a' in 'main'"
  expect mistake_in("fn main;work 1;fn f;ret") == "1: 'main' has to end with ret or jump"
  expect mistake_in("fn f;ret;fn main") == "3: 'main' has to end with ret or jump"
  expect mistake_in("fn main;jump a;ret;a:") == "1: 'main' has to end with ret or jump"
}

// After any other, a function could run on into the next, which would be charged to the first.
test "of all the instructions, only ret and jump can end a function" {
  op = each(Op.all)
  operands = match op.form {
    :nothing => ""
    :value | :register => "r1"
    :assignment => "r1, 2"
    :three => "r1, r2, 3"
    :label => "top"
    :branch => "r1, 2, top"
    :function => "f"
  }

  expect mistake_in("fn main;top:;{op.mnemonic} {operands};fn f;ret")
    == if op.mnemonic is "ret" | "jump" { "none" } else { "1: 'main' has to end with ret or jump" }
}

test "names may have capitals, digits and underscores, and case matters" {
  expect assemble("fn AZ_09\nret\nfn az_09\nret\nfn main\nret").names == ["AZ_09", "az_09", "main"]
}

test "damaged text is assembled or refused, without a panic" (position: u8, inserted: Char) {
  text = "fn main\na:\n add r1, r2, 3\n jlt r1, r2, a # c\n call main\n pop r1\n ret\n"
  at = Int(position) % text.size
  _ = mistake_in("{text[..at]}{inserted}{text[at + 1..]}")
}
