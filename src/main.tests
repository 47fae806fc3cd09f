// These tests run the real main on a simulated machine.
import server/scenarios { CommandResult, run_command, start_command, write_file }

// main takes 6 cycles of its own. countdown takes 17 in each of two levels, and 3 in the last.
const recursive = """
  fn main
    set r1, 2
    call countdown
    ret
  fn countdown
    jeq r1, 0, end
    work 10
    sub r1, r1, 1
    call countdown
  end:
    ret
  fn unused
    ret
  """

fn with_tool(scene: fn()) {
  scenarios.run(main, autostart: false, files: [("in.asm", recursive)], scene)
}

fn printed(text: Str) -> CommandResult { CommandResult { stdout: "{text}\n" } }

fn refused(exit_code: u8, message: Str) -> CommandResult {
  CommandResult { exit_code, stderr: "jitter: {message}\n" }
}

test "sampling every cycle gives the exact profile" with scenarios {
  with_tool(() => {
    expect run_command("run in.asm --interval 1 --seed 5") == printed("""
      43 cycles, 43 samples, answer 0 (--interval 1 --seed 5)

      function     own  cycles  margin  samples   total  cycles  margin  samples
      countdown  86.0%      37      ±0       37   86.0%      37      ±0       37
      main       14.0%       6      ±0        6  100.0%      43      ±0       43

      Never sampled: 1 function, at 0 ±0 cycles each.
      """)
  })
}

test "a run with no samples says so" with scenarios {
  with_tool(() => {
    expect run_command("run in.asm -i 1000000 --seed 1") == printed("""
      43 cycles, 0 samples, answer 0 (--interval 1000000 --seed 1)

      The run ended before its first sample. Try a smaller --interval.
      """)
  })
}

test "each run has a new seed, which repeats it" with scenarios {
  with_tool(() => {
    first = run_command("run in.asm -i 3")
    seed = first.stdout.cut_text("--seed ").1?.cut(')').0 else panic("the report has a seed")
    expect run_command("run in.asm -i 3") != first
    expect run_command("run in.asm -i 3 --seed {seed}") == first
  })
}

test "a program's mistakes and faults exit with 1" with scenarios {
  with_tool(() => {
    for (text, message) in [
      ("", "bad: there's no function 'main'"),
      ("fn main\nfly", "bad:2: there's no instruction 'fly'"),
      ("fn main\nwork 5000\ndiv r0, r0, 0\nret", "bad:3: division by zero"),
    ] {
      write_file("bad", text)
      expect run_command("run bad") == refused(1, message)
    }
  })
}

test "a wrong command line or a missing file exits with 2" with scenarios {
  with_tool(() => {
    expect run_command("run x") == refused(2, "\"x\": no such file or folder")
    expect run_command("run in.asm --interval 0").exit_code == 2
    expect run_command("").exit_code == 2
  })
}

test "a reader that goes away ends the tool with 141" with scenarios {
  with_tool(() => {
    process = start_command("run in.asm")
    process.close_output()
    expect process.wait_for_exit(1m) == 141
  })
}
