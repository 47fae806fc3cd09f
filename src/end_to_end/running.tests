// What `run` reports, with and without `--tree`, and how it ends if something goes wrong.
import server/scenarios { run_command, start_command, write_file }
import ./fixtures { recursive }
import ./tool { printed, refused, with_tool }

test "sampling every cycle gives the exact profile" with scenarios {
  with_tool(() => {
    expect run_command("run in.asm --interval 1 --seed 5") == printed("""
      43 cycles, 43 samples, answer 0 (--interval 1 --seed 5)

      function     own  cycles  margin  samples   total  cycles  margin  samples
      countdown  86.0%      37      ±0       37   86.0%      37      ±0       37
      main       14.0%       6      ±0        6  100.0%      43      ±0       43

      Never sampled: 1 function, at 0 ±0 cycles each.
      """)
  })
}

test "a run with no samples says so" with scenarios {
  with_tool(() => {
    expect run_command("run in.asm -i 1000000 --seed 1") == printed("""
      43 cycles, 0 samples, answer 0 (--interval 1000000 --seed 1)

      The run ended before its first sample. Try a smaller --interval.
      """)
  })
}

test "--tree adds the chains of calls" with scenarios {
  with_tool(() => {
    measured = run_command("run in.asm -i 1 --save out.json --tree")
    expect measured.stdout == run_command("report out.json").stdout + """

      call tree          own  cycles  margin  samples   total  cycles  margin  samples
      main             14.0%       6      ±0        6  100.0%      43      ±0       43
        countdown      39.5%      17      ±0       17   86.0%      37      ±0       37
          countdown    39.5%      17      ±0       17   46.5%      20      ±0       20
            countdown   7.0%       3      ±0        3    7.0%       3      ±0        3

      """
    expect run_command("report out.json --tree") == measured
  })
}

// The run takes 519 cycles, so only the last level's 3 are under 1%.
test "a deep tree numbers its levels, and leaves out the smallest chains" with scenarios {
  with_tool(() => {
    write_file("deep.asm", recursive.replace("set r1, 2", "set r1, 30"))
    tree = run_command("run deep.asm -i 1 --tree").stdout
    indent = " ".repeat(32)
    expect tree.contains("\n{indent}countdown ") and tree.contains("\n{indent}[17] countdown ")
    expect tree.contains("[30]") and not tree.contains("[31]")
    expect tree.ends_with("\nNot shown: 1 chain of calls under 1%.\n")
  })
}

test "the tree shows a chain with exactly 1% of the samples, and none with less" with scenarios {
  with_tool(() => {
    write_file(
      "p.asm",
      """
        fn main
          call under
          call edge
          set r1, 17
          call down
          ret
        fn under
          work 7
          ret
        fn edge
          work 8
          ret
        fn down
          jeq r1, 0, bottom
          sub r1, r1, 1
          call down
          ret
        bottom:
          work 847
          ret
        """,
    )
    expect run_command("run p.asm --interval 1 --seed 1 --tree") == printed("""
      1,000 cycles, 1,000 samples, answer 0 (--interval 1 --seed 1)

      function    own  cycles  margin  samples   total  cycles  margin  samples
      down      96.9%     969      ±0      969   96.9%     969      ±0      969
      main       1.2%      12      ±0       12  100.0%   1,000      ±0    1,000
      edge       1.0%      10      ±0       10    1.0%      10      ±0       10
      under      0.9%       9      ±0        9    0.9%       9      ±0        9

      call tree                                    own  cycles  margin  samples   total  cycles  margin  samples
      main                                        1.2%      12      ±0       12  100.0%   1,000      ±0    1,000
        down                                      0.7%       7      ±0        7   96.9%     969      ±0      969
          down                                    0.7%       7      ±0        7   96.2%     962      ±0      962
            down                                  0.7%       7      ±0        7   95.5%     955      ±0      955
              down                                0.7%       7      ±0        7   94.8%     948      ±0      948
                down                              0.7%       7      ±0        7   94.1%     941      ±0      941
                  down                            0.7%       7      ±0        7   93.4%     934      ±0      934
                    down                          0.7%       7      ±0        7   92.7%     927      ±0      927
                      down                        0.7%       7      ±0        7   92.0%     920      ±0      920
                        down                      0.7%       7      ±0        7   91.3%     913      ±0      913
                          down                    0.7%       7      ±0        7   90.6%     906      ±0      906
                            down                  0.7%       7      ±0        7   89.9%     899      ±0      899
                              down                0.7%       7      ±0        7   89.2%     892      ±0      892
                                down              0.7%       7      ±0        7   88.5%     885      ±0      885
                                  down            0.7%       7      ±0        7   87.8%     878      ±0      878
                                    down          0.7%       7      ±0        7   87.1%     871      ±0      871
                                      down        0.7%       7      ±0        7   86.4%     864      ±0      864
                                      [17] down   0.7%       7      ±0        7   85.7%     857      ±0      857
                                      [18] down  85.0%     850      ±0      850   85.0%     850      ±0      850
        edge                                      1.0%      10      ±0       10    1.0%      10      ±0       10

      Not shown: 1 chain of calls under 1%.
      """)
  })
}

test "a program may have a byte-order mark, CR LF, UTF-8 comments and wrapping sums"
    with scenarios {
  with_tool(() => {
    write_file(
      "p.asm",
      "\u{feff}fn main  # größte Zahl\r\n  set r1, 9223372036854775807\r\n  add r1, r1, 1\r\n"
        + "  div r1, r1, -1\r\n  set r2, -7\r\n  store r2, r1, r1\r\n  load r3, r0, 0\r\n"
        + "  rem r0, r3, 4\r\n  ret\r\n",
    )
    expect run_command("run p.asm --save ./p.asm")
      == refused(2, "--save would overwrite the program")
    expect run_command("run p.asm --interval 1 --seed 1 --lines --tree --lines --tree")
      == printed("""
        53 cycles, 53 samples, answer -3 (--interval 1 --seed 1)

        function     own  cycles  margin  samples   total  cycles  margin  samples
        main      100.0%      53      ±0       53  100.0%      53      ±0       53

        call tree     own  cycles  margin  samples   total  cycles  margin  samples
        main       100.0%      53      ±0       53  100.0%      53      ±0       53

        line                                  own  cycles  margin  samples  total  cycles  margin  samples
        main:2 set r1, 9223372036854775807   1.9%       1      ±0        1   1.9%       1      ±0        1
        main:3 add r1, r1, 1                 1.9%       1      ±0        1   1.9%       1      ±0        1
        main:4 div r1, r1, -1               37.7%      20      ±0       20  37.7%      20      ±0       20
        main:5 set r2, -7                    1.9%       1      ±0        1   1.9%       1      ±0        1
        main:6 store r2, r1, r1              7.5%       4      ±0        4   7.5%       4      ±0        4
        main:7 load r3, r0, 0                7.5%       4      ±0        4   7.5%       4      ±0        4
        main:8 rem r0, r3, 4                37.7%      20      ±0       20  37.7%      20      ±0       20
        main:9 ret                           3.8%       2      ±0        2   3.8%       2      ±0        2
        """)
  })
}

test "a program's mistakes and faults exit with 1" with scenarios {
  with_tool(() => {
    for (text, message) in [
      ("", "bad: there's no function 'main'"),
      ("fn main\nfly", "bad:2: there's no instruction 'fly'"),
      ("fn helper\ntop:\n  ret\nfn main\n  jump top\n", "bad:5: there's no label 'top' in 'main'"),
      ("fn main\nwork 5000\ndiv r0, r0, 0\nret", "bad:3: division by zero"),
    ] {
      write_file("bad", text)
      expect run_command("run bad") == refused(1, message)
    }
  })
}

test "main is one of the 100,000 calls that may be in progress" with scenarios {
  with_tool(() => {
    write_file(
      "p.asm",
      "fn main\n  add r0, r0, 1\n  jeq r0, 100001, end\n  call main\nend:\n  ret\n",
    )
    expect run_command("run p.asm --lines") == refused(1, "p.asm:4: the call stack is full")
  })
}

// The program forgets to cut its random number down to size, so it asks for 3 * 10^18 cycles.
test "work that's too long for any run faults at once, at the default interval" with scenarios {
  with_tool(() => {
    write_file(
      "bad",
      """
        fn main
          set r1, 1
          mul r1, r1, 6364136223846793005
          shr r1, r1, 1
          work r1
          ret
        """,
    )
    expect run_command("run bad") == refused(1, "bad:5: the cycle counter is full")
  })
}

test "a reader that goes away ends the tool with 141" with scenarios {
  with_tool(() => {
    process = start_command("run in.asm")
    process.close_output()
    expect process.wait_for_exit(1m) == 141
  })
}
