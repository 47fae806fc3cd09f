// What `compare` prints.
import server/scenarios { run_command, write_file }
import ./fixtures { recursive, saved_recursive, unsampled_long, unsampled_short }
import ./tool { printed, refused, save_profile, with_tool }

const primes: [u8] = embed "../../examples/primes.asm"
const tuned: [u8] = embed "../../examples/tuned.asm"

test "a comparison marks what changed" with scenarios {
  with_tool(() => {
    write_file("before.json", saved_recursive)
    slower = recursive.replace("work 10", "work 510\n  set r0, 9")
    save_profile("after.json", slower, "-i 1 --seed 6")
    expect run_command("compare before.json after.json") == printed("""
      before: 43 cycles, 43 samples, answer 0 (--interval 1 --seed 5)
      after:  1,045 cycles, 1,045 samples, answer 9 (--interval 1 --seed 6)
      The two runs gave different answers.

      cycles     before  after  change  margin
      whole run      43  1,045  +1,002      ±0  SLOWER

      own cycles  before  after  change  margin
      countdown       37  1,039  +1,002      ±0  SLOWER
      main             6      6       0      ±0

      total cycles  before  after  change  margin
      countdown         37  1,039  +1,002      ±0  SLOWER
      main              43  1,045  +1,002      ±0  SLOWER
      """)
    expect run_command("compare before.json x") == refused(2, "\"x\": no such file or folder")
  })
}

test "a comparison of two runs with no samples says so, in place of its tables" with scenarios {
  with_tool(() => {
    write_file("a.json", unsampled_short)
    write_file("b.json", unsampled_long)
    expect run_command("compare a.json a.json") == printed("""
      before: 67 cycles, 0 samples, answer 0 (--interval 1000000 --seed 1)
      after:  67 cycles, 0 samples, answer 0 (--interval 1000000 --seed 1)

      cycles     before  after  change  margin
      whole run      67     67       0      ±0

      Neither run has a sample, so no functions can be compared. Try a smaller --interval.
      """)
    expect run_command("compare a.json b.json") == printed("""
      before: 67 cycles, 0 samples, answer 0 (--interval 1000000 --seed 1)
      after:  98 cycles, 0 samples, answer 7 (--interval 1000000 --seed 2)
      The two runs gave different answers.

      cycles     before  after  change  margin
      whole run      67     98     +31      ±0  SLOWER

      Neither run has a sample, so no functions can be compared. Try a smaller --interval.
      """)
  })
}

test "a comparison has its tables if just one run has samples" with scenarios {
  with_tool(() => {
    write_file("a.json", unsampled_short)
    write_file(
      "b.json",
      `{"interval":1,"seed":3,"answer":0,"cycles":507,"tree":{"names":["main","b"],"nodes":[`
        + `{"function":0,"depth":0,"own":5},{"function":1,"depth":1,"own":502}],"samples":507}}`,
    )
    expect run_command("compare a.json b.json") == printed("""
      before: 67 cycles, 0 samples, answer 0 (--interval 1000000 --seed 1)
      after:  507 cycles, 507 samples, answer 0 (--interval 1 --seed 3)

      cycles     before  after  change  margin
      whole run      67    507    +440      ±0  SLOWER

      own cycles  before  after  change  margin
      b                0    502    +502     ±67  SLOWER
      main             0      5      +5     ±67

      total cycles  before  after  change  margin
      main               0    507    +507     ±67  SLOWER
      b                  0    502    +502     ±67  SLOWER
      """)
  })
}

// There are 669 primes below 5,000, and the 24th Fibonacci number is 46,368.
test "the examples give one answer, and only is_prime's own time changes" with scenarios {
  with_tool(() => {
    write_file("primes.asm", primes)
    write_file("tuned.asm", tuned)
    expect run_command("run primes.asm --seed 1 --save a.json").stdout.contains("answer 47037 ")
    expect run_command("run tuned.asm --seed 2 --save b.json").stdout.contains("answer 47037 ")

    compared = run_command("compare a.json b.json").stdout
    own = compared.cut_text("own cycles").1?.cut_text("total cycles").0 else panic("no own table")
    expect not compared.contains("SLOWER") and own.count("faster") == 1
    expect own.lines()[1].starts_with("is_prime ") and own.lines()[1].ends_with(" faster")
  })
}
