// The options, their defaults, and the command lines that are refused.
import server/scenarios { CommandResult, run_command }
import ./tool { file_names, refused, save_profile, with_tool, working_for }

fn seed_in(outcome: CommandResult) -> Int {
  outcome.stdout.cut_text("--seed ").1?.cut(')').0.to_int() else panic("the report has a seed")
}

test "the interval is 1,000 unless another is given" with scenarios {
  with_tool(() => {
    expect run_command("run in.asm --seed 1").stdout.contains("(--interval 1000 --seed 1)")
  })
}

test "each run has a new seed, which repeats it" with scenarios {
  with_tool(() => {
    first = run_command("run in.asm -i 3")
    expect run_command("run in.asm -i 3") != first
    expect run_command("run in.asm -i 3 --seed {seed_in(first)}") == first
  })
}

// Two runs with one seed would make the same error, and one would seem to confirm the other.
test "new seeds are drawn from a billion" with scenarios {
  with_tool(() => {
    seeds = List.filled_by(30, _ => seed_in(run_command("run in.asm")))
    expect Set.of(seeds).size == 30 and seeds.any(seed => seed >= 500_000_000)
  })
}

test "a seed that's given is used whole" with scenarios {
  with_tool(() => {
    for seed in [-1, 999_999_999, Int.min_value(), Int.max_value()] {
      expect seed_in(run_command("run in.asm --seed {seed}")) == seed
    }
  })
}

test "a wrong command line or a missing file exits with 2" with scenarios {
  with_tool(() => {
    expect run_command("run x") == refused(2, "\"x\": no such file or folder")
    expect run_command("run in.asm --interval 0").exit_code == 2
    expect run_command("").exit_code == 2
  })
}

test "an option with a value can't be given twice, and nothing is run or written" with scenarios {
  with_tool(() => {
    save_profile("before.json", working_for(100_000))
    save_profile("after.json", working_for(200_000))
    files = file_names()
    for (command, option) in [
      ("compare before.json after.json --fail-over 10 --fail-over 999", "--fail-over"),
      ("compare --fail-over=999 before.json after.json --fail-over 999", "--fail-over"),
      ("run in.asm --save a --save b", "--save"),
      ("run in.asm --save a --seed 1 --seed 1", "--seed"),
      ("run in.asm -i 1 --seed 1 --interval 1", "--interval"),
      ("run in.asm -i1 -i 2", "--interval"),
    ] {
      outcome = run_command(command)
      expect outcome.exit_code == 2 and outcome.stdout == "" and file_names() == files
      expect outcome.stderr.contains("{option} was given twice")
    }
  })
}

test "a flag can be given twice" with scenarios {
  with_tool(() => {
    command = "run in.asm -i 1 --seed 1 --tree --lines"
    expect run_command("{command} --tree --lines") == run_command(command)
  })
}
