// What `run` reports, with and without `--tree`, and how it ends if something goes wrong.
import server/scenarios { run_command, start_command, write_file }
import ./fixtures { recursive }
import ./tool { printed, refused, with_tool }

test "sampling every cycle gives the exact profile" with scenarios {
  with_tool(() => {
    expect run_command("run in.asm --interval 1 --seed 5") == printed("""
      43 cycles, 43 samples, answer 0 (--interval 1 --seed 5)

      function     own  cycles  margin  samples   total  cycles  margin  samples
      countdown  86.0%      37      ±0       37   86.0%      37      ±0       37
      main       14.0%       6      ±0        6  100.0%      43      ±0       43

      Never sampled: 1 function, at 0 ±0 cycles each.
      """)
  })
}

test "a run with no samples says so" with scenarios {
  with_tool(() => {
    expect run_command("run in.asm -i 1000000 --seed 1") == printed("""
      43 cycles, 0 samples, answer 0 (--interval 1000000 --seed 1)

      The run ended before its first sample. Try a smaller --interval.
      """)
  })
}

test "--tree adds the chains of calls" with scenarios {
  with_tool(() => {
    measured = run_command("run in.asm -i 1 --save out.json --tree")
    expect measured.stdout == run_command("report out.json").stdout + """

      call tree          own  cycles  margin  samples   total  cycles  margin  samples
      main             14.0%       6      ±0        6  100.0%      43      ±0       43
        countdown      39.5%      17      ±0       17   86.0%      37      ±0       37
          countdown    39.5%      17      ±0       17   46.5%      20      ±0       20
            countdown   7.0%       3      ±0        3    7.0%       3      ±0        3

      """
    expect run_command("report out.json --tree") == measured
  })
}

// The run takes 519 cycles, so only the last level's 3 are under 1%.
test "a deep tree numbers its levels, and leaves out the smallest chains" with scenarios {
  with_tool(() => {
    write_file("deep.asm", recursive.replace("set r1, 2", "set r1, 30"))
    tree = run_command("run deep.asm -i 1 --tree").stdout
    indent = " ".repeat(32)
    expect tree.contains("\n{indent}countdown ") and tree.contains("\n{indent}[17] countdown ")
    expect tree.contains("[30]") and not tree.contains("[31]")
    expect tree.ends_with("\nNot shown: 1 chain of calls under 1%.\n")
  })
}

test "a program's mistakes and faults exit with 1" with scenarios {
  with_tool(() => {
    for (text, message) in [
      ("", "bad: there's no function 'main'"),
      ("fn main\nfly", "bad:2: there's no instruction 'fly'"),
      ("fn main\nwork 5000\ndiv r0, r0, 0\nret", "bad:3: division by zero"),
    ] {
      write_file("bad", text)
      expect run_command("run bad") == refused(1, message)
    }
  })
}

// The program forgets to cut its random number down to size, so it asks for 3 * 10^18 cycles.
test "work that's too long for any run faults at once, at the default interval" with scenarios {
  with_tool(() => {
    write_file(
      "bad",
      """
        fn main
          set r1, 1
          mul r1, r1, 6364136223846793005
          shr r1, r1, 1
          work r1
          ret
        """,
    )
    expect run_command("run bad") == refused(1, "bad:5: the cycle counter is full")
  })
}

test "a reader that goes away ends the tool with 141" with scenarios {
  with_tool(() => {
    process = start_command("run in.asm")
    process.close_output()
    expect process.wait_for_exit(1m) == 141
  })
}
