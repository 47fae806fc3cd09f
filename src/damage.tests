import ./generated_programs { Body, SmallInterval, function_names, program_text }

test "no real run's profile is taken for a damaged one" (
  bodies: [Body; 4],
  interval: SmallInterval,
  seed: Int,
) {
  program = assembler.assemble(program_text(bodies))
  expect find(profile.measure(program, each(1, interval), seed, with_lines: true)) is none
}

type Choice = Int where 0 <= it < 3

test "a chain is found to repeat exactly when a plain list has it twice" (
  steps: List<(Choice, Choice)>,
) {
  var nodes = List<Node>(), chain = List<Int>(), chains = Set<List<Int>>()
  for (returns, function) in steps {
    for _ in 0..returns { _ = chain.pop() }
    nodes.push(Node { function: u32(function), depth: u32(chain.size), own: 0 })
    chain.push(function)
    chains.add(chain)
    expect repeats_a_chain(CallTree(function_names, nodes, 0)) == (chains.size < nodes.size)
  }
}
