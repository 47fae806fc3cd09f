// What `compare --fail-over` names, and how it exits.
import server/scenarios { CommandResult, run_command, start_command, write_file }
import ./fixtures { unsampled_long, unsampled_short }
import ./tool { printed, refused, save_profile, with_tool, working_for }

const old_drawing = `{"interval":1,"seed":1,"answer":0,"cycles":100000,"tree":{`
  + `"names":["main","parse","scan","draw"],"nodes":[{"function":0,"depth":0,"own":8},`
  + `{"function":3,"depth":1,"own":79992},{"function":1,"depth":1,"own":10000},`
  + `{"function":2,"depth":2,"own":10000}],"samples":100000}}`

// A program whose functions have these own cycles. main has 8.
fn drawing(parse: Int, scan: Int, draw: Int) -> Text {
  "fn main\ncall parse\ncall draw\nret\nfn parse\nwork {parse - 5}\ncall scan\nret\n"
    + "fn scan\nwork {scan - 2}\nret\nfn draw\nwork {draw - 2}\nret"
}

// A profile of 10,000 cycles, in which f has this many of the 1,000 samples and main has the rest.
fn profile_with(f_samples: Int, seed: Int) -> Text {
  `{"interval":10,"seed":`
    + "{seed}"
    + `,"answer":0,"cycles":10000,"tree":{"names":["main","f"],`
    + `"nodes":[{"function":0,"depth":0,"own":`
    + "{1000 - f_samples}"
    + `},{"function":1,"depth":1,"own":`
    + "{f_samples}"
    + `}],"samples":1000}}`
}

fn failed_over(text: Str) -> CommandResult { CommandResult { ..printed(text), exit_code: 4 } }

test "--fail-over names what's too slow, in the order of the totals, and exits with 4"
    with scenarios {
  with_tool(() => {
    save_profile("before.json", drawing(10_000, 10_000, 79_992))
    save_profile("after.json", drawing(24_000, 11_000, 78_992))
    expect run_command("compare before.json after.json --fail-over 10") == failed_over("""
      before: 100,000 cycles, 100,000 samples, answer 0 (--interval 1 --seed 1)
      after:  114,000 cycles, 114,000 samples, answer 0 (--interval 1 --seed 1)

      cycles      before    after   change  margin
      whole run  100,000  114,000  +14,000      ±0  SLOWER

      own cycles  before   after   change  margin
      parse       10,000  24,000  +14,000      ±0  SLOWER
      draw        79,992  78,992   -1,000      ±0  faster
      scan        10,000  11,000   +1,000      ±0  SLOWER
      main             8       8        0      ±0

      total cycles   before    after   change  margin
      parse          20,000   35,000  +15,000      ±0  SLOWER
      main          100,000  114,000  +14,000      ±0  SLOWER
      draw           79,992   78,992   -1,000      ±0  faster
      scan           10,000   11,000   +1,000      ±0  SLOWER

      Slower by more than 10%: whole run, parse, main.
      """)
  })
}

test "--fail-over passes exactly its percentage, and doesn't judge own cycles" with scenarios {
  with_tool(() => {
    write_file("before.json", old_drawing)
    save_profile("after.json", drawing(13_000, 9000, 79_992))
    expect run_command("compare before.json after.json --fail-over 10") == printed("""
      before: 100,000 cycles, 100,000 samples, answer 0 (--interval 1 --seed 1)
      after:  102,000 cycles, 102,000 samples, answer 0 (--interval 1 --seed 1)

      cycles      before    after  change  margin
      whole run  100,000  102,000  +2,000      ±0  SLOWER

      own cycles  before   after  change  margin
      parse       10,000  13,000  +3,000      ±0  SLOWER
      scan        10,000   9,000  -1,000      ±0  faster
      draw        79,992  79,992       0      ±0
      main             8       8       0      ±0

      total cycles   before    after  change  margin
      parse          20,000   22,000  +2,000      ±0  SLOWER
      main          100,000  102,000  +2,000      ±0  SLOWER
      scan           10,000    9,000  -1,000      ±0  faster
      draw           79,992   79,992       0      ±0

      No slowdown of more than 10% was found.
      """)
  })
}

test "--fail-over fails one cycle past its percentage, even in a faster run" with scenarios {
  with_tool(() => {
    write_file("before.json", old_drawing)
    save_profile("after.json", drawing(13_001, 9000, 39_992))
    expect run_command("compare --fail-over 10 before.json after.json") == failed_over("""
      before: 100,000 cycles, 100,000 samples, answer 0 (--interval 1 --seed 1)
      after:  62,001 cycles, 62,001 samples, answer 0 (--interval 1 --seed 1)

      cycles      before   after   change  margin
      whole run  100,000  62,001  -37,999      ±0  faster

      own cycles  before   after   change  margin
      draw        79,992  39,992  -40,000      ±0  faster
      parse       10,000  13,001   +3,001      ±0  SLOWER
      scan        10,000   9,000   -1,000      ±0  faster
      main             8       8        0      ±0

      total cycles   before   after   change  margin
      draw           79,992  39,992  -40,000      ±0  faster
      main          100,000  62,001  -37,999      ±0  faster
      parse          20,000  22,001   +2,001      ±0  SLOWER
      scan           10,000   9,000   -1,000      ±0  faster

      Slower by more than 10%: parse.
      """)
  })
}

test "--fail-over passes a renamed function" with scenarios {
  with_tool(() => {
    write_file("before.json", old_drawing)
    write_file("after.json", old_drawing.replace("draw", "paint"))
    expect run_command("compare before.json after.json --fail-over 0") == printed("""
      before: 100,000 cycles, 100,000 samples, answer 0 (--interval 1 --seed 1)
      after:  100,000 cycles, 100,000 samples, answer 0 (--interval 1 --seed 1)

      cycles      before    after  change  margin
      whole run  100,000  100,000       0      ±0

      own cycles  before   after   change  margin
      draw        79,992       0  -79,992      ±0  faster
      paint            0  79,992  +79,992      ±0  SLOWER
      parse       10,000  10,000        0      ±0
      scan        10,000  10,000        0      ±0
      main             8       8        0      ±0

      total cycles   before    after   change  margin
      draw           79,992        0  -79,992      ±0  faster
      paint               0   79,992  +79,992      ±0  SLOWER
      parse          20,000   20,000        0      ±0
      scan           10,000   10,000        0      ±0
      main          100,000  100,000        0      ±0

      No slowdown of more than 0% was found.
      """)
  })
}

test "growth from 0 is more than any percentage" with scenarios {
  with_tool(() => {
    callees = "ret\nfn draw\nwork 998\nret\nfn retry\nwork 48\nret"
    save_profile("before.json", "fn main\nwork 995\ncall draw\n{callees}")
    save_profile("after.json", "fn main\nwork 995\ncall draw\ncall retry\n{callees}")
    expect run_command("compare before.json after.json --fail-over 999") == failed_over("""
      before: 2,000 cycles, 2,000 samples, answer 0 (--interval 1 --seed 1)
      after:  2,053 cycles, 2,053 samples, answer 0 (--interval 1 --seed 1)

      cycles     before  after  change  margin
      whole run   2,000  2,053     +53      ±0  SLOWER

      own cycles  before  after  change  margin
      retry            0     50     +50      ±0  SLOWER
      main         1,000  1,003      +3      ±0  SLOWER
      draw         1,000  1,000       0      ±0

      total cycles  before  after  change  margin
      main           2,000  2,053     +53      ±0  SLOWER
      retry              0     50     +50      ±0  SLOWER
      draw           1,000  1,000       0      ±0

      Slower by more than 999%: retry.
      """)
  })
}

test "--fail-over judges the whole run even if neither run has a sample" with scenarios {
  with_tool(() => {
    write_file(
      "before.json",
      `{"interval":1000,"seed":1,"answer":0,"cycles":40,`
        + `"tree":{"names":["main"],"nodes":[],"samples":0}}`,
    )
    save_profile("after.json", working_for(49), "--seed 1")
    expect run_command("compare before.json after.json --fail-over 25") == failed_over("""
      before: 40 cycles, 0 samples, answer 0 (--interval 1000 --seed 1)
      after:  51 cycles, 0 samples, answer 0 (--interval 1000 --seed 1)

      cycles     before  after  change  margin
      whole run      40     51     +11      ±0  SLOWER

      Neither run has a sample, so no functions can be compared. Try a smaller --interval.

      Slower by more than 25%: whole run.
      """)
  })
}

test "--fail-over judges sampled runs" with scenarios {
  with_tool(() => {
    for (file, work, seed) in [("before", 1_999_998, 1), ("after", 3_999_998, 2)] {
      program = "fn main\ncall parse\ncall draw\nret\n"
        + "fn parse\nwork {work}\nret\nfn draw\nwork 7999990\nret"
      save_profile("{file}.json", program, "--seed {seed}")
    }

    expect run_command("compare before.json after.json --fail-over 50") == failed_over("""
      before: 10,000,000 cycles, 10,074 samples, answer 0 (--interval 1000 --seed 1)
      after:  12,000,000 cycles, 12,038 samples, answer 0 (--interval 1000 --seed 2)

      cycles         before       after      change  margin
      whole run  10,000,000  12,000,000  +2,000,000      ±0  SLOWER

      own cycles     before      after      change    margin
      parse       1,970,419  3,977,405  +2,006,986  ±278,342  SLOWER
      draw        8,029,581  8,022,595      -6,986  ±278,342
      main                0          0           0   ±18,869

      total cycles      before       after      change    margin
      parse          1,970,419   3,977,405  +2,006,986  ±278,342  SLOWER
      main          10,000,000  12,000,000  +2,000,000   ±18,869  SLOWER
      draw           8,029,581   8,022,595      -6,986  ±278,342

      Slower by more than 50%: parse.
      """)
  })
}

test "--fail-over passes growth that equals its margin, and fails one more sample" with scenarios {
  with_tool(() => {
    write_file("before.json", profile_with(f_samples: 5, seed: 1))
    write_file("after.json", profile_with(f_samples: 39, seed: 2))
    expect run_command("compare before.json after.json --fail-over 10") == printed("""
      before: 10,000 cycles, 1,000 samples, answer 0 (--interval 10 --seed 1)
      after:  10,000 cycles, 1,000 samples, answer 0 (--interval 10 --seed 2)

      cycles     before   after  change  margin
      whole run  10,000  10,000       0      ±0

      own cycles  before  after  change  margin
      main         9,950  9,610    -340    ±340
      f               50    390    +340    ±340

      total cycles  before   after  change  margin
      f                 50     390    +340    ±340
      main          10,000  10,000       0    ±172

      No slowdown of more than 10% was found.
      """)

    write_file("after.json", profile_with(f_samples: 40, seed: 2))
    expect run_command("compare before.json after.json --fail-over 10") == failed_over("""
      before: 10,000 cycles, 1,000 samples, answer 0 (--interval 10 --seed 1)
      after:  10,000 cycles, 1,000 samples, answer 0 (--interval 10 --seed 2)

      cycles     before   after  change  margin
      whole run  10,000  10,000       0      ±0

      own cycles  before  after  change  margin
      main         9,950  9,600    -350    ±342  faster
      f               50    400    +350    ±342  SLOWER

      total cycles  before   after  change  margin
      f                 50     400    +350    ±342  SLOWER
      main          10,000  10,000       0    ±172

      Slower by more than 10%: f.
      """)
  })
}

test "--fail-over takes only a whole number from 0 to 999" with scenarios {
  with_tool(() => {
    write_file("a.json", old_drawing)
    for percent in ["2.5", "-1", "1000", "10%", "ten", ""] {
      outcome = run_command("compare a.json a.json --fail-over {percent}")
      expect outcome.exit_code == 2 and outcome.stdout == ""
      expect outcome.stderr.contains("--fail-over")
    }
  })
}

test "--fail-over keeps the exit codes of a missing profile and a closed pipe" with scenarios {
  with_tool(() => {
    write_file("a.json", unsampled_short)
    write_file("b.json", unsampled_long)
    expect run_command("compare a.json b.json --fail-over 0").exit_code == 4
    expect run_command("compare a.json x --fail-over 0")
      == refused(2, "\"x\": no such file or folder")

    process = start_command("compare a.json b.json --fail-over 0")
    process.close_output()
    expect process.wait_for_exit(1m) == 141
  })
}
