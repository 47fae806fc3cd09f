type Choice = Int where 0 <= it < 3
type Action = work(Choice) | call(Choice) | label | jump_back(Choice)
type Body = List<Action> where it.size <= 8
type SmallInterval = Int where 1 <= it <= 20

const names: List<Text> = ["_f2", "main", "ret"]

// Any function may call any other, two levels deep, from loops that nest and overlap.
fn program_text(bodies: [Body; 3]) -> Text {
  var text = ""
  for id, body in bodies {
    text.add("fn {names[id]}\nl0:\njeq r1, 2, end\nadd r1, r1, 1\n")
    var labels = 1
    for action in body {
      text.add(match action {
        :work(cycles) => "work {cycles}\n"
        :call(callee) => "call {names[callee]}\n"
        :label => "l{labels}:\n"
        :jump_back(label) => "jne r0, 0, l{label % labels}\n"
      })

      if action is :label { labels += 1 }
    }

    text.add("sub r1, r1, 1\nend:\nret\n")
  }

  text
}

test "no real run's profile is taken for a damaged one" (
  bodies: [Body; 3],
  interval: SmallInterval,
  seed: Int,
) {
  program = assembler.assemble(program_text(bodies))
  expect find(profile.measure(program, each(1, interval), seed, with_lines: true)) is none
}

test "a chain is found to repeat exactly when a plain list has it twice" (
  steps: List<(Choice, Choice)>,
) {
  var nodes = List<Node>(), chain = List<Int>(), chains = Set<List<Int>>()
  for (returns, function) in steps {
    for _ in 0..returns { _ = chain.pop() }
    nodes.push(Node { function: u32(function), depth: u32(chain.size), own: 0 })
    chain.push(function)
    chains.add(chain)
    expect repeats_a_chain(CallTree(names, nodes, 0)) == (chains.size < nodes.size)
  }
}
