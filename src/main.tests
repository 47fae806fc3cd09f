import server/scenarios { CommandResult, run_command, start_command, write_file }
import ./end_to_end/fixtures { recursive, saved_recursive, unusual }
import ./end_to_end/tool { file_names, printed, refused, save_profile, with_tool, working_for }

test "sampling every cycle gives the exact profile" with scenarios {
  with_tool(() => {
    expect run_command("run in.asm --interval 1 --seed 5") == printed("""
      43 cycles, 43 samples, answer 0 (--interval 1 --seed 5)

      function     own  cycles  margin  samples   total  cycles  margin  samples
      countdown  86.0%      37      ±0       37   86.0%      37      ±0       37
      main       14.0%       6      ±0        6  100.0%      43      ±0       43

      Never sampled: 1 function, at 0 ±0 cycles each.
      """)
  })
}

test "a run with no samples says so" with scenarios {
  with_tool(() => {
    expect run_command("run in.asm -i 1000000 --seed 1") == printed("""
      43 cycles, 0 samples, answer 0 (--interval 1000000 --seed 1)

      The run ended before its first sample. Try a smaller --interval.
      """)
  })
}

test "the interval is 1,000 unless another is given" with scenarios {
  with_tool(() => {
    expect run_command("run in.asm --seed 1").stdout.contains("(--interval 1000 --seed 1)")
  })
}

fn seed_in(outcome: CommandResult) -> Int {
  outcome.stdout.cut_text("--seed ").1?.cut(')').0.to_int() else panic("the report has a seed")
}

test "each run has a new seed, which repeats it" with scenarios {
  with_tool(() => {
    first = run_command("run in.asm -i 3")
    expect run_command("run in.asm -i 3") != first
    expect run_command("run in.asm -i 3 --seed {seed_in(first)}") == first
  })
}

// Two runs with one seed would make the same error, and one would seem to confirm the other.
test "new seeds are drawn from a billion" with scenarios {
  with_tool(() => {
    seeds = List.filled_by(30, _ => seed_in(run_command("run in.asm")))
    expect Set.of(seeds).size == 30 and seeds.any(seed => seed >= 500_000_000)
  })
}

test "a seed that's given is used whole" with scenarios {
  with_tool(() => {
    for seed in [-1, 999_999_999, Int.min_value(), Int.max_value()] {
      expect seed_in(run_command("run in.asm --seed {seed}")) == seed
    }
  })
}

test "a program's mistakes and faults exit with 1" with scenarios {
  with_tool(() => {
    for (text, message) in [
      ("", "bad: there's no function 'main'"),
      ("fn main\nfly", "bad:2: there's no instruction 'fly'"),
      ("fn main\nwork 5000\ndiv r0, r0, 0\nret", "bad:3: division by zero"),
    ] {
      write_file("bad", text)
      expect run_command("run bad") == refused(1, message)
    }
  })
}

// The program forgets to cut its random number down to size, so it asks for 3 * 10^18 cycles.
test "work that's too long for any run faults at once, at the default interval" with scenarios {
  with_tool(() => {
    write_file(
      "bad",
      """
        fn main
          set r1, 1
          mul r1, r1, 6364136223846793005
          shr r1, r1, 1
          work r1
          ret
        """,
    )
    expect run_command("run bad") == refused(1, "bad:5: the cycle counter is full")
  })
}

test "a wrong command line or a missing file exits with 2" with scenarios {
  with_tool(() => {
    expect run_command("run x") == refused(2, "\"x\": no such file or folder")
    expect run_command("run in.asm --interval 0").exit_code == 2
    expect run_command("").exit_code == 2
  })
}

test "an option with a value can't be given twice, and nothing is run or written" with scenarios {
  with_tool(() => {
    save_profile("before.json", working_for(100_000))
    save_profile("after.json", working_for(200_000))
    files = file_names()
    for (command, option) in [
      ("compare before.json after.json --fail-over 10 --fail-over 999", "--fail-over"),
      ("compare --fail-over=999 before.json after.json --fail-over 999", "--fail-over"),
      ("run in.asm --save a --save b", "--save"),
      ("run in.asm --save a --seed 1 --seed 1", "--seed"),
      ("run in.asm -i 1 --seed 1 --interval 1", "--interval"),
      ("run in.asm -i1 -i 2", "--interval"),
    ] {
      outcome = run_command(command)
      expect outcome.exit_code == 2 and outcome.stdout == "" and file_names() == files
      expect outcome.stderr.contains("{option} was given twice")
    }
  })
}

test "a flag can be given twice" with scenarios {
  with_tool(() => {
    command = "run in.asm -i 1 --seed 1 --tree --lines"
    expect run_command("{command} --tree --lines") == run_command(command)
  })
}

test "a reader that goes away ends the tool with 141" with scenarios {
  with_tool(() => {
    process = start_command("run in.asm")
    process.close_output()
    expect process.wait_for_exit(1m) == 141
  })
}

test "a profile of no cycles is refused, even with no samples" {
  empty = `{"interval":1,"seed":5,"answer":0,"cycles":1,`
    + `"tree":{"names":["main"],"nodes":[],"samples":0}}`
  expect json.decode_saved<Profile>(empty).cycles == 1
  expect json.decode_saved<Profile>(empty.replace(`"cycles":1`, `"cycles":0`)) fails _
}

// Checks, in the slow and plain way, what's true of every real run.
fn expect_possible(loaded: Profile) {
  tree = loaded.tree
  expect loaded.interval > 1 or tree.samples == loaded.cycles

  var chain = List<Text>(), chains = List<List<Text>>()
  for node in tree.nodes {
    chain.truncate(node.depth)
    chain.push(tree.names[node.function])
    expect chain[0] == "main" and not chains.has(chain)
    chains.push(chain)
  }

  for name in tree.names.filter(name => name != "main") {
    expect assembler.assemble("fn {name}\nret\nfn main\nret").names[0] == name
  }

  listing = loaded.listing else return
  for line in listing.lines {
    expect line.number >= 1 and listing.lines.count(other => other.number == line.number) == 1
  }

  for found in listing.loops {
    program = assembler.assemble("fn main\n{found.label}:\njump {found.label}")
    expect program.loops[0].label == found.label and min(found.first_line, found.last_line) >= 1
    expect found.own
      == listing.lines
        .filter(line => line.function == found.function)
        .filter(line => found.first_line <= line.number <= found.last_line)
        .sum(line => Int(line.own))
  }
}

test "whichever number in a profile is changed, what opens is possible" {
  for at, byte in unusual.bytes {
    end = unusual.skip(at + 1, ascii_set("0123456789"))
    if byte != ':' or end == at + 1 { continue }
    for number in List.filled_by(20, i => i - 1) + [100, Int.min_value(), Int.max_value()] {
      changed = "{unusual[..at]}:{number}{unusual[end..]}"
      expect_possible(from_saved("p", changed) catch _ { continue })
    }
  }
}

test "whichever bit of a profile is flipped, what opens is possible" {
  bit = u8(1) << each(0..8)
  for at in 0..unusual.size {
    var saved = copy unusual.bytes
    saved[at] ^= bit
    expect_possible(from_saved("p", saved) catch _ { continue })
  }
}

test "a damaged profile is reported or refused, without a panic" (position: u16, byte: u8) {
  var saved = copy saved_recursive.bytes
  saved[Int(position) % saved.size] = byte
  loaded = json.decode_saved<Profile>(saved) catch _ { return }
  _ = report.single_run(loaded, with_tree: true, with_lines: true)
}

test "--tree adds the chains of calls" with scenarios {
  with_tool(() => {
    measured = run_command("run in.asm -i 1 --save out.json --tree")
    expect measured.stdout == run_command("report out.json").stdout + """

      call tree          own  cycles  margin  samples   total  cycles  margin  samples
      main             14.0%       6      ±0        6  100.0%      43      ±0       43
        countdown      39.5%      17      ±0       17   86.0%      37      ±0       37
          countdown    39.5%      17      ±0       17   46.5%      20      ±0       20
            countdown   7.0%       3      ±0        3    7.0%       3      ±0        3

      """
    expect run_command("report out.json --tree") == measured
  })
}

// The run takes 519 cycles, so only the last level's 3 are under 1%.
test "a deep tree numbers its levels, and leaves out the smallest chains" with scenarios {
  with_tool(() => {
    write_file("deep.asm", recursive.replace("set r1, 2", "set r1, 30"))
    tree = run_command("run deep.asm -i 1 --tree").stdout
    indent = " ".repeat(32)
    expect tree.contains("\n{indent}countdown ") and tree.contains("\n{indent}[17] countdown ")
    expect tree.contains("[30]") and not tree.contains("[31]")
    expect tree.ends_with("\nNot shown: 1 chain of calls under 1%.\n")
  })
}
