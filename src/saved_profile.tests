import ./end_to_end/fixtures { saved_recursive, unusual }
import ./generated_programs { Body, SmallInterval, function_names, program_text }
import ./report

test "no real run's profile is taken for a damaged one" (
  bodies: [Body; 4],
  interval: SmallInterval,
  seed: Int,
) {
  program = assembler.assemble(program_text(bodies))
  expect find_damage(profile.measure(program, each(1, interval), seed, with_lines: true)) is none
}

type Choice = Int where 0 <= it < 3

test "a chain is found to repeat exactly when a plain list has it twice" (
  steps: List<(Choice, Choice)>,
) {
  var nodes = List<Node>(), chain = List<Int>(), chains = Set<List<Int>>()
  for (returns, function) in steps {
    for _ in 0..returns { _ = chain.pop() }
    nodes.push(Node { function: u32(function), depth: u32(chain.size), own: 0 })
    chain.push(function)
    chains.add(chain)
    expect repeats_a_chain(CallTree(function_names, nodes, 0)) == (chains.size < nodes.size)
  }
}

test "a profile of no cycles is refused, even with no samples" {
  empty = `{"interval":1,"seed":5,"answer":0,"cycles":1,`
    + `"tree":{"names":["main"],"nodes":[],"samples":0}}`
  expect json.decode_saved<Profile>(empty).cycles == 1
  expect json.decode_saved<Profile>(empty.replace(`"cycles":1`, `"cycles":0`)) fails _
}

// Checks, in the slow and plain way, what's true of every real run.
fn expect_possible(loaded: Profile) {
  tree = loaded.tree
  expect loaded.interval > 1 or tree.samples == loaded.cycles

  var chain = List<Text>(), chains = List<List<Text>>()
  for node in tree.nodes {
    chain.truncate(node.depth)
    chain.push(tree.names[node.function])
    expect chain[0] == "main" and not chains.has(chain)
    chains.push(chain)
  }

  for name in tree.names.filter(name => name != "main") {
    expect assembler.assemble("fn {name}\nret\nfn main\nret").names[0] == name
  }

  listing = loaded.listing else return
  for line in listing.lines {
    expect line.number >= 1 and listing.lines.count(other => other.number == line.number) == 1
  }

  for found in listing.loops {
    program = assembler.assemble("fn main\n{found.label}:\njump {found.label}")
    expect program.loops[0].label == found.label and min(found.first_line, found.last_line) >= 1
    expect found.own
      == listing.lines
        .filter(line => line.function == found.function)
        .filter(line => found.first_line <= line.number <= found.last_line)
        .sum(line => Int(line.own))
  }
}

test "whichever number in a profile is changed, what opens is possible" {
  for at, byte in unusual.bytes {
    end = unusual.skip(at + 1, ascii_set("0123456789"))
    if byte != ':' or end == at + 1 { continue }
    for number in List.filled_by(20, i => i - 1) + [100, Int.min_value(), Int.max_value()] {
      changed = "{unusual[..at]}:{number}{unusual[end..]}"
      expect_possible(decode(changed) catch _ { continue })
    }
  }
}

test "whichever bit of a profile is flipped, what opens is possible" {
  bit = u8(1) << each(0..8)
  for at in 0..unusual.size {
    var saved = copy unusual.bytes
    saved[at] ^= bit
    expect_possible(decode(saved) catch _ { continue })
  }
}

test "a damaged profile is reported or refused, without a panic" (position: u16, byte: u8) {
  var saved = copy saved_recursive.bytes
  saved[Int(position) % saved.size] = byte
  loaded = json.decode_saved<Profile>(saved) catch _ { return }
  _ = report.single_run(loaded, with_tree: true, with_lines: true)
}
