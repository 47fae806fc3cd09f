// The lines and loops that `--lines` adds to a report.
import server/scenarios { run_command, write_file }
import ./fixtures {
  nested_loops, saved_without_lines, shared_callee, shared_callee_report, unsampled_short,
}
import ./tool { no_folder, printed, unsaved, with_tool }

const shared_callee_without_lines = `{"interval":1,"seed":1,"answer":0,"cycles":67,"tree":{`
  + `"names":["main","a","b"],"nodes":[{"function":0,"depth":0,"own":8},`
  + `{"function":1,"depth":1,"own":15},{"function":2,"depth":2,"own":22},`
  + `{"function":2,"depth":1,"own":22}],"samples":67}}`

test "--lines adds each sampled line, even if the save fails" with scenarios {
  with_tool(() => {
    write_file("p.asm", shared_callee)
    expect run_command("run p.asm --interval 1 --seed 1 --lines --save missing/p.json")
      == unsaved(no_folder, """
        {shared_callee_report}

        line             own  cycles  margin  samples  total  cycles  margin  samples
        b:10 work 20   59.7%      40      ±0       40  59.7%      40      ±0       40
        b:11 ret        6.0%       4      ±0        4   6.0%       4      ±0        4
        a:6 work 10    14.9%      10      ±0       10  14.9%      10      ±0       10
        a:7 call b      4.5%       3      ±0        3  37.3%      25      ±0       25
        a:8 ret         3.0%       2      ±0        2   3.0%       2      ±0        2
        main:2 call a   4.5%       3      ±0        3  59.7%      40      ±0       40
        main:3 call b   4.5%       3      ±0        3  37.3%      25      ±0       25
        main:4 ret      3.0%       2      ±0        2   3.0%       2      ±0        2
        """)
  })
}

test "--lines only adds to a report, and a saved profile has them without its program"
    with scenarios {
  with_tool(() => {
    (command, tree) = ("run in.asm -i {each(1, 7)} --seed 5", each("", "--tree"))
    plain = run_command("{command} {tree} --save out.json")
    with_lines = run_command("{command} {tree} --lines")
    expect with_lines.exit_code == 0 and with_lines.stdout.starts_with("{plain.stdout}\nline  ")

    write_file("in.asm", "fn main\nret")
    expect run_command("report out.json {tree} --lines") == with_lines
    expect run_command("report out.json {tree}") == plain
  })
}

test "--lines says when a profile was saved without them" with scenarios {
  with_tool(() => {
    write_file("old.json", saved_without_lines)
    command = "report old.json {each("", "--tree")}"
    expect run_command("{command} --lines") == printed(
      "{run_command(command).stdout}\n"
        + "This profile was saved without lines. Run the program again to see them."
    )
  })
}

test "--lines adds nothing to a run with no samples, whether its profile is old or new"
    with scenarios {
  with_tool(() => {
    write_file("p.asm", shared_callee)
    write_file("old.json", unsampled_short)
    plain = run_command("run p.asm -i 1000000 --seed 1")
    expect plain.stdout.contains(" 0 samples")
    expect run_command("run p.asm -i 1000000 --seed 1 --lines --save new.json") == plain
    expect run_command("report {each("old", "new")}.json --lines") == plain
  })
}

test "--lines adds the loops, each with what it calls" with scenarios {
  with_tool(() => {
    write_file("p.asm", nested_loops)
    expect run_command("run p.asm --interval 1 --seed 1 --lines") == printed("""
      196 cycles, 196 samples, answer 0 (--interval 1 --seed 1)

      function    own  cycles  margin  samples   total  cycles  margin  samples
      help      78.6%     154      ±0      154   78.6%     154      ±0      154
      main      21.4%      42      ±0       42  100.0%     196      ±0      196

      Never sampled: 1 function, at 0 ±0 cycles each.

      line                       own  cycles  margin  samples  total  cycles  margin  samples
      help:15 rem r3, r1, 7    71.4%     140      ±0      140  71.4%     140      ±0      140
      help:16 ret               7.1%      14      ±0       14   7.1%      14      ±0       14
      main:2 set r1, 2          0.5%       1      ±0        1   0.5%       1      ±0        1
      main:4 set r2, 3          1.0%       2      ±0        2   1.0%       2      ±0        2
      main:6 call help          9.2%      18      ±0       18  76.5%     150      ±0      150
      main:7 sub r2,r2,1        3.1%       6      ±0        6   3.1%       6      ±0        6
      main:8 jne r2, 0, cells   3.1%       6      ±0        6   3.1%       6      ±0        6
      main:9 sub r1, r1, 1      1.0%       2      ±0        2   1.0%       2      ±0        2
      main:10 jne r1, 0, rows   1.0%       2      ±0        2   1.0%       2      ±0        2
      main:11 call help         1.5%       3      ±0        3  12.8%      25      ±0       25
      main:12 ret               1.0%       2      ±0        2   1.0%       2      ±0        2

      Never sampled: 2 lines, at 0 ±0 cycles each.

      loop              own  cycles  margin  samples  total  cycles  margin  samples
      main:3-10 rows  18.4%      36      ±0       36  85.7%     168      ±0      168
      main:5-8 cells  15.3%      30      ±0       30  82.7%     162      ±0      162
      """)
  })
}

test "a loop that recurses from two lines counts each sample once" with scenarios {
  with_tool(() => {
    write_file(
      "p.asm",
      """
        fn main
          set r1, 2
          call walk
          ret
        fn walk
          jlt r1, 1, leaf
          sub r1, r1, 1
          set r2, 2
        again:
          push r2
          call walk
          call walk
          pop r2
          sub r2, r2, 1
          jne r2, 0, again
          add r1, r1, 1
          ret
        leaf:
          work 10
          ret
        """,
    )
    expect run_command("run p.asm --interval 1 --seed 1 --tree --lines") == printed("""
      364 cycles, 364 samples, answer 0 (--interval 1 --seed 1)

      function    own  cycles  margin  samples   total  cycles  margin  samples
      walk      98.4%     358      ±0      358   98.4%     358      ±0      358
      main       1.6%       6      ±0        6  100.0%     364      ±0      364

      call tree     own  cycles  margin  samples   total  cycles  margin  samples
      main         1.6%       6      ±0        6  100.0%     364      ±0      364
        walk       8.2%      30      ±0       30   98.4%     358      ±0      358
          walk    33.0%     120      ±0      120   90.1%     328      ±0      328
            walk  57.1%     208      ±0      208   57.1%     208      ±0      208

      line                        own  cycles  margin  samples  total  cycles  margin  samples
      walk:6 jlt r1, 1, leaf     5.8%      21      ±0       21   5.8%      21      ±0       21
      walk:7 sub r1, r1, 1       1.4%       5      ±0        5   1.4%       5      ±0        5
      walk:8 set r2, 2           1.4%       5      ±0        5   1.4%       5      ±0        5
      walk:10 push r2            5.5%      20      ±0       20   5.5%      20      ±0       20
      walk:11 call walk          8.2%      30      ±0       30  64.3%     234      ±0      234
      walk:12 call walk          8.2%      30      ±0       30  64.3%     234      ±0      234
      walk:13 pop r2             5.5%      20      ±0       20   5.5%      20      ±0       20
      walk:14 sub r2, r2, 1      2.7%      10      ±0       10   2.7%      10      ±0       10
      walk:15 jne r2, 0, again   2.7%      10      ±0       10   2.7%      10      ±0       10
      walk:16 add r1, r1, 1      1.4%       5      ±0        5   1.4%       5      ±0        5
      walk:17 ret                2.7%      10      ±0       10   2.7%      10      ±0       10
      walk:19 work 10           44.0%     160      ±0      160  44.0%     160      ±0      160
      walk:20 ret                8.8%      32      ±0       32   8.8%      32      ±0       32
      main:2 set r1, 2           0.3%       1      ±0        1   0.3%       1      ±0        1
      main:3 call walk           0.8%       3      ±0        3  99.2%     361      ±0      361
      main:4 ret                 0.5%       2      ±0        2   0.5%       2      ±0        2

      loop               own  cycles  margin  samples  total  cycles  margin  samples
      walk:9-15 again  33.0%     120      ±0      120  96.7%     352      ±0      352
      """)
  })
}

// The calls of pong are more than 64 addresses apart, which is more than a word of an AddressSet.
test "a mutual recursion through overlapping loops counts each sample once" with scenarios {
  with_tool(() => {
    skipped = "\n  work 1".repeat(70)
    write_file(
      "p.asm",
      """
        fn main
          set r1, 3
          call ping
          ret
        fn ping
          jeq r1, 0, end
          sub r1, r1, 1
        upper:
          call pong
        lower:
          work 5
          jne r0, 0, upper
          jump far{skipped}
        far:
          call pong
          jne r0, 0, lower
        apart:
          call ping
          jne r0, 0, apart
          add r1, r1, 1
        end:
          ret
        fn pong
        back:
          call ping
          jne r0, 0, back
          ret
        """,
    )
    expect run_command("run p.asm --interval 1 --seed 1 --lines") == printed("""
      542 cycles, 542 samples, answer 0 (--interval 1 --seed 1)

      function    own  cycles  margin  samples   total  cycles  margin  samples
      ping      70.1%     380      ±0      380   98.9%     536      ±0      536
      pong      28.8%     156      ±0      156   85.6%     464      ±0      464
      main       1.1%       6      ±0        6  100.0%     542      ±0      542

      line                        own  cycles  margin  samples  total  cycles  margin  samples
      ping:6 jeq r1, 0, end      7.4%      40      ±0       40   7.4%      40      ±0       40
      ping:7 sub r1, r1, 1       2.4%      13      ±0       13   2.4%      13      ±0       13
      ping:9 call pong           7.2%      39      ±0       39  60.9%     330      ±0      330
      ping:11 work 5            12.0%      65      ±0       65  12.0%      65      ±0       65
      ping:12 jne r0, 0, upper   2.4%      13      ±0       13   2.4%      13      ±0       13
      ping:13 jump far           2.4%      13      ±0       13   2.4%      13      ±0       13
      ping:85 call pong          7.2%      39      ±0       39  60.9%     330      ±0      330
      ping:86 jne r0, 0, lower   2.4%      13      ±0       13   2.4%      13      ±0       13
      ping:88 call ping          7.2%      39      ±0       39  53.1%     288      ±0      288
      ping:89 jne r0, 0, apart   2.4%      13      ±0       13   2.4%      13      ±0       13
      ping:90 add r1, r1, 1      2.4%      13      ±0       13   2.4%      13      ±0       13
      ping:92 ret               14.8%      80      ±0       80  14.8%      80      ±0       80
      pong:95 call ping         14.4%      78      ±0       78  82.3%     446      ±0      446
      pong:96 jne r0, 0, back    4.8%      26      ±0       26   4.8%      26      ±0       26
      pong:97 ret                9.6%      52      ±0       52   9.6%      52      ±0       52
      main:2 set r1, 3           0.2%       1      ±0        1   0.2%       1      ±0        1
      main:3 call ping           0.6%       3      ±0        3  99.4%     539      ±0      539
      main:4 ret                 0.4%       2      ±0        2   0.4%       2      ±0        2

      Never sampled: 70 lines, at 0 ±0 cycles each.

      loop                own  cycles  margin  samples  total  cycles  margin  samples
      pong:94-96 back   19.2%     104      ±0      104  83.4%     452      ±0      452
      ping:10-86 lower  26.4%     143      ±0      143  71.2%     386      ±0      386
      ping:8-12 upper   21.6%     117      ±0      117  68.6%     372      ±0      372
      ping:87-89 apart   9.6%      52      ±0       52  54.4%     295      ±0      295
      """)
  })
}

test "loops may overlap, and equal totals go by their labels' lines" with scenarios {
  with_tool(() => {
    write_file(
      "p.asm",
      """
        fn main
        first:
          add r1, r1, 1
          jeq r1, 1, first
        second:
          work 4
          jlt r1, 3, first
          add r2, r2, 1
          jge r2, 2, on
          jump second
        on:
          call b
          call a
          ret
        stuck:
          jump stuck
        fn b
        zig:
          work 5
          jne r0, 0, zig
          ret
        fn a
          work 9
        ahead:
          work 5
          jne r0, 0, ahead
          ret
        """,
    )
    expect run_command("run p.asm --interval 1 --seed 1 --lines") == printed("""
      59 cycles, 59 samples, answer 0 (--interval 1 --seed 1)

      function    own  cycles  margin  samples   total  cycles  margin  samples
      main      57.6%      34      ±0       34  100.0%      59      ±0       59
      a         28.8%      17      ±0       17   28.8%      17      ±0       17
      b         13.6%       8      ±0        8   13.6%       8      ±0        8

      line                       own  cycles  margin  samples  total  cycles  margin  samples
      main:3 add r1, r1, 1      5.1%       3      ±0        3   5.1%       3      ±0        3
      main:4 jeq r1, 1, first   5.1%       3      ±0        3   5.1%       3      ±0        3
      main:6 work 4            20.3%      12      ±0       12  20.3%      12      ±0       12
      main:7 jlt r1, 3, first   5.1%       3      ±0        3   5.1%       3      ±0        3
      main:8 add r2, r2, 1      3.4%       2      ±0        2   3.4%       2      ±0        2
      main:9 jge r2, 2, on      3.4%       2      ±0        2   3.4%       2      ±0        2
      main:10 jump second       1.7%       1      ±0        1   1.7%       1      ±0        1
      main:12 call b            5.1%       3      ±0        3  18.6%      11      ±0       11
      main:13 call a            5.1%       3      ±0        3  33.9%      20      ±0       20
      main:14 ret               3.4%       2      ±0        2   3.4%       2      ±0        2
      a:23 work 9              15.3%       9      ±0        9  15.3%       9      ±0        9
      a:25 work 5               8.5%       5      ±0        5   8.5%       5      ±0        5
      a:26 jne r0, 0, ahead     1.7%       1      ±0        1   1.7%       1      ±0        1
      a:27 ret                  3.4%       2      ±0        2   3.4%       2      ±0        2
      b:19 work 5               8.5%       5      ±0        5   8.5%       5      ±0        5
      b:20 jne r0, 0, zig       1.7%       1      ±0        1   1.7%       1      ±0        1
      b:21 ret                  3.4%       2      ±0        2   3.4%       2      ±0        2

      Never sampled: 1 line, at 0 ±0 cycles each.

      loop                own  cycles  margin  samples  total  cycles  margin  samples
      main:2-7 first    35.6%      21      ±0       21  35.6%      21      ±0       21
      main:5-10 second  33.9%      20      ±0       20  33.9%      20      ±0       20
      b:18-20 zig       10.2%       6      ±0        6  10.2%       6      ±0        6
      a:24-26 ahead     10.2%       6      ±0        6  10.2%       6      ±0        6
      """)
  })
}

test "a saved profile outlives its program, and compares with an older one" with scenarios {
  with_tool(() => {
    write_file("p.asm", nested_loops)
    expect run_command("run p.asm --interval 5 --seed 1 --save new.json") == printed("""
      196 cycles, 37 samples, answer 0 (--interval 5 --seed 1)

      function    own  cycles  margin  samples   total  cycles  margin  samples
      help      78.4%     154     ±46       29   78.4%     154     ±46       29
      main      21.6%      42     ±46        8  100.0%     196     ±36       37

      Never sampled: 1 function, at 0 ±36 cycles each.
      """)

    write_file("p.asm", "fn main\n  ret\n")
    expect run_command("report new.json --lines") == printed("""
      196 cycles, 37 samples, answer 0 (--interval 5 --seed 1)

      function    own  cycles  margin  samples   total  cycles  margin  samples
      help      78.4%     154     ±46       29   78.4%     154     ±46       29
      main      21.6%      42     ±46        8  100.0%     196     ±36       37

      Never sampled: 1 function, at 0 ±36 cycles each.

      line                       own  cycles  margin  samples  total  cycles  margin  samples
      help:15 rem r3, r1, 7    73.0%     143     ±47       27  73.0%     143     ±47       27
      help:16 ret               5.4%      11     ±41        2   5.4%      11     ±41        2
      main:6 call help          5.4%      11     ±41        2  67.6%     132     ±47       25
      main:7 sub r2,r2,1        5.4%      11     ±41        2   5.4%      11     ±41        2
      main:8 jne r2, 0, cells   8.1%      16     ±42        3   8.1%      16     ±42        3
      main:9 sub r1, r1, 1      2.7%       5     ±39        1   2.7%       5     ±39        1
      main:11 call help         0.0%       0     ±36        0  16.2%      32     ±45        6

      Never sampled: 6 lines, at 0 ±36 cycles each.

      loop              own  cycles  margin  samples  total  cycles  margin  samples
      main:3-10 rows  21.6%      42     ±46        8  83.8%     164     ±45       31
      main:5-8 cells  18.9%      37     ±46        7  81.1%     159     ±46       30
      """)

    write_file("old.json", shared_callee_without_lines)
    expect run_command("compare old.json new.json") == printed("""
      before: 67 cycles, 67 samples, answer 0 (--interval 1 --seed 1)
      after:  196 cycles, 37 samples, answer 0 (--interval 5 --seed 1)

      cycles     before  after  change  margin
      whole run      67    196    +129      ±0  SLOWER

      own cycles  before  after  change  margin
      help             0    154    +154     ±46  SLOWER
      b               44      0     -44      ±0  faster
      main             8     42     +34     ±46
      a               15      0     -15      ±0  faster

      total cycles  before  after  change  margin
      help               0    154    +154     ±46  SLOWER
      main              67    196    +129     ±36  SLOWER
      b                 44      0     -44      ±0  faster
      a                 37      0     -37      ±0  faster
      """)
    expect run_command("report old.json --lines --tree") == printed("""
      67 cycles, 67 samples, answer 0 (--interval 1 --seed 1)

      function    own  cycles  margin  samples   total  cycles  margin  samples
      b         65.7%      44      ±0       44   65.7%      44      ±0       44
      a         22.4%      15      ±0       15   55.2%      37      ±0       37
      main      11.9%       8      ±0        8  100.0%      67      ±0       67

      call tree    own  cycles  margin  samples   total  cycles  margin  samples
      main       11.9%       8      ±0        8  100.0%      67      ±0       67
        a        22.4%      15      ±0       15   55.2%      37      ±0       37
          b      32.8%      22      ±0       22   32.8%      22      ±0       22
        b        32.8%      22      ±0       22   32.8%      22      ±0       22

      This profile was saved without lines. Run the program again to see them.
      """)
  })
}
