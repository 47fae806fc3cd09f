import server/scenarios { CommandResult, run_command, start_command, write_file }
import ./end_to_end/fixtures {
  nested_loops, recursive, saved_recursive, saved_without_lines, shared_callee,
  shared_callee_report, unsampled_short, unusual,
}
import ./end_to_end/tool {
  file_names, no_folder, printed, refused, save_profile, unsaved, with_tool, working_for,
}

test "sampling every cycle gives the exact profile" with scenarios {
  with_tool(() => {
    expect run_command("run in.asm --interval 1 --seed 5") == printed("""
      43 cycles, 43 samples, answer 0 (--interval 1 --seed 5)

      function     own  cycles  margin  samples   total  cycles  margin  samples
      countdown  86.0%      37      ±0       37   86.0%      37      ±0       37
      main       14.0%       6      ±0        6  100.0%      43      ±0       43

      Never sampled: 1 function, at 0 ±0 cycles each.
      """)
  })
}

test "a run with no samples says so" with scenarios {
  with_tool(() => {
    expect run_command("run in.asm -i 1000000 --seed 1") == printed("""
      43 cycles, 0 samples, answer 0 (--interval 1000000 --seed 1)

      The run ended before its first sample. Try a smaller --interval.
      """)
  })
}

test "the interval is 1,000 unless another is given" with scenarios {
  with_tool(() => {
    expect run_command("run in.asm --seed 1").stdout.contains("(--interval 1000 --seed 1)")
  })
}

fn seed_in(outcome: CommandResult) -> Int {
  outcome.stdout.cut_text("--seed ").1?.cut(')').0.to_int() else panic("the report has a seed")
}

test "each run has a new seed, which repeats it" with scenarios {
  with_tool(() => {
    first = run_command("run in.asm -i 3")
    expect run_command("run in.asm -i 3") != first
    expect run_command("run in.asm -i 3 --seed {seed_in(first)}") == first
  })
}

// Two runs with one seed would make the same error, and one would seem to confirm the other.
test "new seeds are drawn from a billion" with scenarios {
  with_tool(() => {
    seeds = List.filled_by(30, _ => seed_in(run_command("run in.asm")))
    expect Set.of(seeds).size == 30 and seeds.any(seed => seed >= 500_000_000)
  })
}

test "a seed that's given is used whole" with scenarios {
  with_tool(() => {
    for seed in [-1, 999_999_999, Int.min_value(), Int.max_value()] {
      expect seed_in(run_command("run in.asm --seed {seed}")) == seed
    }
  })
}

test "a program's mistakes and faults exit with 1" with scenarios {
  with_tool(() => {
    for (text, message) in [
      ("", "bad: there's no function 'main'"),
      ("fn main\nfly", "bad:2: there's no instruction 'fly'"),
      ("fn main\nwork 5000\ndiv r0, r0, 0\nret", "bad:3: division by zero"),
    ] {
      write_file("bad", text)
      expect run_command("run bad") == refused(1, message)
    }
  })
}

// The program forgets to cut its random number down to size, so it asks for 3 * 10^18 cycles.
test "work that's too long for any run faults at once, at the default interval" with scenarios {
  with_tool(() => {
    write_file(
      "bad",
      """
        fn main
          set r1, 1
          mul r1, r1, 6364136223846793005
          shr r1, r1, 1
          work r1
          ret
        """,
    )
    expect run_command("run bad") == refused(1, "bad:5: the cycle counter is full")
  })
}

test "a wrong command line or a missing file exits with 2" with scenarios {
  with_tool(() => {
    expect run_command("run x") == refused(2, "\"x\": no such file or folder")
    expect run_command("run in.asm --interval 0").exit_code == 2
    expect run_command("").exit_code == 2
  })
}

test "an option with a value can't be given twice, and nothing is run or written" with scenarios {
  with_tool(() => {
    save_profile("before.json", working_for(100_000))
    save_profile("after.json", working_for(200_000))
    files = file_names()
    for (command, option) in [
      ("compare before.json after.json --fail-over 10 --fail-over 999", "--fail-over"),
      ("compare --fail-over=999 before.json after.json --fail-over 999", "--fail-over"),
      ("run in.asm --save a --save b", "--save"),
      ("run in.asm --save a --seed 1 --seed 1", "--seed"),
      ("run in.asm -i 1 --seed 1 --interval 1", "--interval"),
      ("run in.asm -i1 -i 2", "--interval"),
    ] {
      outcome = run_command(command)
      expect outcome.exit_code == 2 and outcome.stdout == "" and file_names() == files
      expect outcome.stderr.contains("{option} was given twice")
    }
  })
}

test "a flag can be given twice" with scenarios {
  with_tool(() => {
    command = "run in.asm -i 1 --seed 1 --tree --lines"
    expect run_command("{command} --tree --lines") == run_command(command)
  })
}

test "a reader that goes away ends the tool with 141" with scenarios {
  with_tool(() => {
    process = start_command("run in.asm")
    process.close_output()
    expect process.wait_for_exit(1m) == 141
  })
}

test "a profile of no cycles is refused, even with no samples" {
  empty = `{"interval":1,"seed":5,"answer":0,"cycles":1,`
    + `"tree":{"names":["main"],"nodes":[],"samples":0}}`
  expect json.decode_saved<Profile>(empty).cycles == 1
  expect json.decode_saved<Profile>(empty.replace(`"cycles":1`, `"cycles":0`)) fails _
}

// Checks, in the slow and plain way, what's true of every real run.
fn expect_possible(loaded: Profile) {
  tree = loaded.tree
  expect loaded.interval > 1 or tree.samples == loaded.cycles

  var chain = List<Text>(), chains = List<List<Text>>()
  for node in tree.nodes {
    chain.truncate(node.depth)
    chain.push(tree.names[node.function])
    expect chain[0] == "main" and not chains.has(chain)
    chains.push(chain)
  }

  for name in tree.names.filter(name => name != "main") {
    expect assembler.assemble("fn {name}\nret\nfn main\nret").names[0] == name
  }

  listing = loaded.listing else return
  for line in listing.lines {
    expect line.number >= 1 and listing.lines.count(other => other.number == line.number) == 1
  }

  for found in listing.loops {
    program = assembler.assemble("fn main\n{found.label}:\njump {found.label}")
    expect program.loops[0].label == found.label and min(found.first_line, found.last_line) >= 1
    expect found.own
      == listing.lines
        .filter(line => line.function == found.function)
        .filter(line => found.first_line <= line.number <= found.last_line)
        .sum(line => Int(line.own))
  }
}

test "whichever number in a profile is changed, what opens is possible" {
  for at, byte in unusual.bytes {
    end = unusual.skip(at + 1, ascii_set("0123456789"))
    if byte != ':' or end == at + 1 { continue }
    for number in List.filled_by(20, i => i - 1) + [100, Int.min_value(), Int.max_value()] {
      changed = "{unusual[..at]}:{number}{unusual[end..]}"
      expect_possible(from_saved("p", changed) catch _ { continue })
    }
  }
}

test "whichever bit of a profile is flipped, what opens is possible" {
  bit = u8(1) << each(0..8)
  for at in 0..unusual.size {
    var saved = copy unusual.bytes
    saved[at] ^= bit
    expect_possible(from_saved("p", saved) catch _ { continue })
  }
}

test "a damaged profile is reported or refused, without a panic" (position: u16, byte: u8) {
  var saved = copy saved_recursive.bytes
  saved[Int(position) % saved.size] = byte
  loaded = json.decode_saved<Profile>(saved) catch _ { return }
  _ = report.single_run(loaded, with_tree: true, with_lines: true)
}

test "--tree adds the chains of calls" with scenarios {
  with_tool(() => {
    measured = run_command("run in.asm -i 1 --save out.json --tree")
    expect measured.stdout == run_command("report out.json").stdout + """

      call tree          own  cycles  margin  samples   total  cycles  margin  samples
      main             14.0%       6      ±0        6  100.0%      43      ±0       43
        countdown      39.5%      17      ±0       17   86.0%      37      ±0       37
          countdown    39.5%      17      ±0       17   46.5%      20      ±0       20
            countdown   7.0%       3      ±0        3    7.0%       3      ±0        3

      """
    expect run_command("report out.json --tree") == measured
  })
}

// The run takes 519 cycles, so only the last level's 3 are under 1%.
test "a deep tree numbers its levels, and leaves out the smallest chains" with scenarios {
  with_tool(() => {
    write_file("deep.asm", recursive.replace("set r1, 2", "set r1, 30"))
    tree = run_command("run deep.asm -i 1 --tree").stdout
    indent = " ".repeat(32)
    expect tree.contains("\n{indent}countdown ") and tree.contains("\n{indent}[17] countdown ")
    expect tree.contains("[30]") and not tree.contains("[31]")
    expect tree.ends_with("\nNot shown: 1 chain of calls under 1%.\n")
  })
}

test "--lines adds each sampled line, even if the save fails" with scenarios {
  with_tool(() => {
    write_file("p.asm", shared_callee)
    expect run_command("run p.asm --interval 1 --seed 1 --lines --save missing/p.json")
      == unsaved(no_folder, """
        {shared_callee_report}

        line             own  cycles  margin  samples  total  cycles  margin  samples
        b:10 work 20   59.7%      40      ±0       40  59.7%      40      ±0       40
        b:11 ret        6.0%       4      ±0        4   6.0%       4      ±0        4
        a:6 work 10    14.9%      10      ±0       10  14.9%      10      ±0       10
        a:7 call b      4.5%       3      ±0        3  37.3%      25      ±0       25
        a:8 ret         3.0%       2      ±0        2   3.0%       2      ±0        2
        main:2 call a   4.5%       3      ±0        3  59.7%      40      ±0       40
        main:3 call b   4.5%       3      ±0        3  37.3%      25      ±0       25
        main:4 ret      3.0%       2      ±0        2   3.0%       2      ±0        2
        """)
  })
}

test "--lines only adds to a report, and a saved profile has them without its program"
    with scenarios {
  with_tool(() => {
    (command, tree) = ("run in.asm -i {each(1, 7)} --seed 5", each("", "--tree"))
    plain = run_command("{command} {tree} --save out.json")
    with_lines = run_command("{command} {tree} --lines")
    expect with_lines.exit_code == 0 and with_lines.stdout.starts_with("{plain.stdout}\nline  ")

    write_file("in.asm", "fn main\nret")
    expect run_command("report out.json {tree} --lines") == with_lines
    expect run_command("report out.json {tree}") == plain
  })
}

test "--lines says when a profile was saved without them" with scenarios {
  with_tool(() => {
    write_file("old.json", saved_without_lines)
    command = "report old.json {each("", "--tree")}"
    expect run_command("{command} --lines") == printed(
      "{run_command(command).stdout}\n"
        + "This profile was saved without lines. Run the program again to see them."
    )
  })
}

test "--lines adds nothing to a run with no samples, whether its profile is old or new"
    with scenarios {
  with_tool(() => {
    write_file("p.asm", shared_callee)
    write_file("old.json", unsampled_short)
    plain = run_command("run p.asm -i 1000000 --seed 1")
    expect plain.stdout.contains(" 0 samples")
    expect run_command("run p.asm -i 1000000 --seed 1 --lines --save new.json") == plain
    expect run_command("report {each("old", "new")}.json --lines") == plain
  })
}

test "--lines adds the loops, each with what it calls" with scenarios {
  with_tool(() => {
    write_file("p.asm", nested_loops)
    expect run_command("run p.asm --interval 1 --seed 1 --lines") == printed("""
      196 cycles, 196 samples, answer 0 (--interval 1 --seed 1)

      function    own  cycles  margin  samples   total  cycles  margin  samples
      help      78.6%     154      ±0      154   78.6%     154      ±0      154
      main      21.4%      42      ±0       42  100.0%     196      ±0      196

      Never sampled: 1 function, at 0 ±0 cycles each.

      line                       own  cycles  margin  samples  total  cycles  margin  samples
      help:15 rem r3, r1, 7    71.4%     140      ±0      140  71.4%     140      ±0      140
      help:16 ret               7.1%      14      ±0       14   7.1%      14      ±0       14
      main:2 set r1, 2          0.5%       1      ±0        1   0.5%       1      ±0        1
      main:4 set r2, 3          1.0%       2      ±0        2   1.0%       2      ±0        2
      main:6 call help          9.2%      18      ±0       18  76.5%     150      ±0      150
      main:7 sub r2,r2,1        3.1%       6      ±0        6   3.1%       6      ±0        6
      main:8 jne r2, 0, cells   3.1%       6      ±0        6   3.1%       6      ±0        6
      main:9 sub r1, r1, 1      1.0%       2      ±0        2   1.0%       2      ±0        2
      main:10 jne r1, 0, rows   1.0%       2      ±0        2   1.0%       2      ±0        2
      main:11 call help         1.5%       3      ±0        3  12.8%      25      ±0       25
      main:12 ret               1.0%       2      ±0        2   1.0%       2      ±0        2

      Never sampled: 2 lines, at 0 ±0 cycles each.

      loop              own  cycles  margin  samples  total  cycles  margin  samples
      main:3-10 rows  18.4%      36      ±0       36  85.7%     168      ±0      168
      main:5-8 cells  15.3%      30      ±0       30  82.7%     162      ±0      162
      """)
  })
}

test "a loop that recurses from two lines counts each sample once" with scenarios {
  with_tool(() => {
    write_file(
      "p.asm",
      """
        fn main
          set r1, 2
          call walk
          ret
        fn walk
          jlt r1, 1, leaf
          sub r1, r1, 1
          set r2, 2
        again:
          push r2
          call walk
          call walk
          pop r2
          sub r2, r2, 1
          jne r2, 0, again
          add r1, r1, 1
          ret
        leaf:
          work 10
          ret
        """,
    )
    expect run_command("run p.asm --interval 1 --seed 1 --tree --lines") == printed("""
      364 cycles, 364 samples, answer 0 (--interval 1 --seed 1)

      function    own  cycles  margin  samples   total  cycles  margin  samples
      walk      98.4%     358      ±0      358   98.4%     358      ±0      358
      main       1.6%       6      ±0        6  100.0%     364      ±0      364

      call tree     own  cycles  margin  samples   total  cycles  margin  samples
      main         1.6%       6      ±0        6  100.0%     364      ±0      364
        walk       8.2%      30      ±0       30   98.4%     358      ±0      358
          walk    33.0%     120      ±0      120   90.1%     328      ±0      328
            walk  57.1%     208      ±0      208   57.1%     208      ±0      208

      line                        own  cycles  margin  samples  total  cycles  margin  samples
      walk:6 jlt r1, 1, leaf     5.8%      21      ±0       21   5.8%      21      ±0       21
      walk:7 sub r1, r1, 1       1.4%       5      ±0        5   1.4%       5      ±0        5
      walk:8 set r2, 2           1.4%       5      ±0        5   1.4%       5      ±0        5
      walk:10 push r2            5.5%      20      ±0       20   5.5%      20      ±0       20
      walk:11 call walk          8.2%      30      ±0       30  64.3%     234      ±0      234
      walk:12 call walk          8.2%      30      ±0       30  64.3%     234      ±0      234
      walk:13 pop r2             5.5%      20      ±0       20   5.5%      20      ±0       20
      walk:14 sub r2, r2, 1      2.7%      10      ±0       10   2.7%      10      ±0       10
      walk:15 jne r2, 0, again   2.7%      10      ±0       10   2.7%      10      ±0       10
      walk:16 add r1, r1, 1      1.4%       5      ±0        5   1.4%       5      ±0        5
      walk:17 ret                2.7%      10      ±0       10   2.7%      10      ±0       10
      walk:19 work 10           44.0%     160      ±0      160  44.0%     160      ±0      160
      walk:20 ret                8.8%      32      ±0       32   8.8%      32      ±0       32
      main:2 set r1, 2           0.3%       1      ±0        1   0.3%       1      ±0        1
      main:3 call walk           0.8%       3      ±0        3  99.2%     361      ±0      361
      main:4 ret                 0.5%       2      ±0        2   0.5%       2      ±0        2

      loop               own  cycles  margin  samples  total  cycles  margin  samples
      walk:9-15 again  33.0%     120      ±0      120  96.7%     352      ±0      352
      """)
  })
}

test "loops may overlap, and equal totals go by their labels' lines" with scenarios {
  with_tool(() => {
    write_file(
      "p.asm",
      """
        fn main
        first:
          add r1, r1, 1
          jeq r1, 1, first
        second:
          work 4
          jlt r1, 3, first
          add r2, r2, 1
          jge r2, 2, on
          jump second
        on:
          call b
          call a
          ret
        stuck:
          jump stuck
        fn b
        zig:
          work 5
          jne r0, 0, zig
          ret
        fn a
          work 9
        ahead:
          work 5
          jne r0, 0, ahead
          ret
        """,
    )
    expect run_command("run p.asm --interval 1 --seed 1 --lines") == printed("""
      59 cycles, 59 samples, answer 0 (--interval 1 --seed 1)

      function    own  cycles  margin  samples   total  cycles  margin  samples
      main      57.6%      34      ±0       34  100.0%      59      ±0       59
      a         28.8%      17      ±0       17   28.8%      17      ±0       17
      b         13.6%       8      ±0        8   13.6%       8      ±0        8

      line                       own  cycles  margin  samples  total  cycles  margin  samples
      main:3 add r1, r1, 1      5.1%       3      ±0        3   5.1%       3      ±0        3
      main:4 jeq r1, 1, first   5.1%       3      ±0        3   5.1%       3      ±0        3
      main:6 work 4            20.3%      12      ±0       12  20.3%      12      ±0       12
      main:7 jlt r1, 3, first   5.1%       3      ±0        3   5.1%       3      ±0        3
      main:8 add r2, r2, 1      3.4%       2      ±0        2   3.4%       2      ±0        2
      main:9 jge r2, 2, on      3.4%       2      ±0        2   3.4%       2      ±0        2
      main:10 jump second       1.7%       1      ±0        1   1.7%       1      ±0        1
      main:12 call b            5.1%       3      ±0        3  18.6%      11      ±0       11
      main:13 call a            5.1%       3      ±0        3  33.9%      20      ±0       20
      main:14 ret               3.4%       2      ±0        2   3.4%       2      ±0        2
      a:23 work 9              15.3%       9      ±0        9  15.3%       9      ±0        9
      a:25 work 5               8.5%       5      ±0        5   8.5%       5      ±0        5
      a:26 jne r0, 0, ahead     1.7%       1      ±0        1   1.7%       1      ±0        1
      a:27 ret                  3.4%       2      ±0        2   3.4%       2      ±0        2
      b:19 work 5               8.5%       5      ±0        5   8.5%       5      ±0        5
      b:20 jne r0, 0, zig       1.7%       1      ±0        1   1.7%       1      ±0        1
      b:21 ret                  3.4%       2      ±0        2   3.4%       2      ±0        2

      Never sampled: 1 line, at 0 ±0 cycles each.

      loop                own  cycles  margin  samples  total  cycles  margin  samples
      main:2-7 first    35.6%      21      ±0       21  35.6%      21      ±0       21
      main:5-10 second  33.9%      20      ±0       20  33.9%      20      ±0       20
      b:18-20 zig       10.2%       6      ±0        6  10.2%       6      ±0        6
      a:24-26 ahead     10.2%       6      ±0        6  10.2%       6      ±0        6
      """)
  })
}

const shared_callee_without_lines = `{"interval":1,"seed":1,"answer":0,"cycles":67,"tree":{`
  + `"names":["main","a","b"],"nodes":[{"function":0,"depth":0,"own":8},`
  + `{"function":1,"depth":1,"own":15},{"function":2,"depth":2,"own":22},`
  + `{"function":2,"depth":1,"own":22}],"samples":67}}`

test "a saved profile outlives its program, and compares with an older one" with scenarios {
  with_tool(() => {
    write_file("p.asm", nested_loops)
    expect run_command("run p.asm --interval 5 --seed 1 --save new.json") == printed("""
      196 cycles, 37 samples, answer 0 (--interval 5 --seed 1)

      function    own  cycles  margin  samples   total  cycles  margin  samples
      help      78.4%     154     ±46       29   78.4%     154     ±46       29
      main      21.6%      42     ±46        8  100.0%     196     ±36       37

      Never sampled: 1 function, at 0 ±36 cycles each.
      """)

    write_file("p.asm", "fn main\n  ret\n")
    expect run_command("report new.json --lines") == printed("""
      196 cycles, 37 samples, answer 0 (--interval 5 --seed 1)

      function    own  cycles  margin  samples   total  cycles  margin  samples
      help      78.4%     154     ±46       29   78.4%     154     ±46       29
      main      21.6%      42     ±46        8  100.0%     196     ±36       37

      Never sampled: 1 function, at 0 ±36 cycles each.

      line                       own  cycles  margin  samples  total  cycles  margin  samples
      help:15 rem r3, r1, 7    73.0%     143     ±47       27  73.0%     143     ±47       27
      help:16 ret               5.4%      11     ±41        2   5.4%      11     ±41        2
      main:6 call help          5.4%      11     ±41        2  67.6%     132     ±47       25
      main:7 sub r2,r2,1        5.4%      11     ±41        2   5.4%      11     ±41        2
      main:8 jne r2, 0, cells   8.1%      16     ±42        3   8.1%      16     ±42        3
      main:9 sub r1, r1, 1      2.7%       5     ±39        1   2.7%       5     ±39        1
      main:11 call help         0.0%       0     ±36        0  16.2%      32     ±45        6

      Never sampled: 6 lines, at 0 ±36 cycles each.

      loop              own  cycles  margin  samples  total  cycles  margin  samples
      main:3-10 rows  21.6%      42     ±46        8  83.8%     164     ±45       31
      main:5-8 cells  18.9%      37     ±46        7  81.1%     159     ±46       30
      """)

    write_file("old.json", shared_callee_without_lines)
    expect run_command("compare old.json new.json") == printed("""
      before: 67 cycles, 67 samples, answer 0 (--interval 1 --seed 1)
      after:  196 cycles, 37 samples, answer 0 (--interval 5 --seed 1)

      cycles     before  after  change  margin
      whole run      67    196    +129      ±0  SLOWER

      own cycles  before  after  change  margin
      help             0    154    +154     ±46  SLOWER
      b               44      0     -44      ±0  faster
      main             8     42     +34     ±46
      a               15      0     -15      ±0  faster

      total cycles  before  after  change  margin
      help               0    154    +154     ±46  SLOWER
      main              67    196    +129     ±36  SLOWER
      b                 44      0     -44      ±0  faster
      a                 37      0     -37      ±0  faster
      """)
    expect run_command("report old.json --lines --tree") == printed("""
      67 cycles, 67 samples, answer 0 (--interval 1 --seed 1)

      function    own  cycles  margin  samples   total  cycles  margin  samples
      b         65.7%      44      ±0       44   65.7%      44      ±0       44
      a         22.4%      15      ±0       15   55.2%      37      ±0       37
      main      11.9%       8      ±0        8  100.0%      67      ±0       67

      call tree    own  cycles  margin  samples   total  cycles  margin  samples
      main       11.9%       8      ±0        8  100.0%      67      ±0       67
        a        22.4%      15      ±0       15   55.2%      37      ±0       37
          b      32.8%      22      ±0       22   32.8%      22      ±0       22
        b        32.8%      22      ±0       22   32.8%      22      ±0       22

      This profile was saved without lines. Run the program again to see them.
      """)
  })
}
