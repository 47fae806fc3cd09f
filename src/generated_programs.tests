// Makes programs from a test's generated values. They always end, and never fault.

// main isn't the first, and one function has an instruction's name.
pub const function_names: List<Text> = ["_f2", "main", "ret", "f"]

pub type Function = Int where 0 <= it < 4
pub type Digit = Int where 0 <= it <= 9

// A jump back makes a loop, but is never taken.
pub type Action = work(Digit) | call(Function) | label | jump_back(Digit)
pub type Body = List<Action> where it.size <= 8
pub type SmallInterval = Int where 1 <= it <= 20

// Any function may call any other, or itself, from loops that nest and overlap. r1 is the number of
// callers, and a call that has four skips its body. The answer is the number of calls, with main's.
pub fn program_text(bodies: [Body; 4]) -> Text {
  var text = ""
  for id, body in bodies {
    text.add("fn {function_names[id]}\nl0:\n jeq r1, 4, end\n add r1, r1, 1\n")
    var labels = 1
    for action in body {
      text.add(match action {
        :work(cycles) => " work {cycles}\n"
        :call(callee) => " call {function_names[callee]}\n"
        :label => "l{labels}:\n"
        :jump_back(label) => " jne r2, 0, l{label % labels}\n"
      })

      if action is :label { labels += 1 }
    }

    text.add(" sub r1, r1, 1\nend:\n add r0, r0, 1\n ret\n")
  }

  text
}
