// Which saved profiles `report` and `compare` open, and which they refuse.
import server/scenarios { read_file, run_command, write_file }
import ./fixtures { nested_loops, saved_recursive, saved_without_lines, unusual }
import ./tool { printed, save_profile, with_tool, working_for }

const three_calls = """
  fn main
    set r1, 3
  again:
    call f
    sub r1, r1, 1
    jne r1, 0, again
    ret
  fn f
    work 10
    ret
  """

const wrong_sum = "a function's lines don't add up to its own samples"
const wrong_total = "a total is below its own samples or above its function's"

// Copies the sound profile in the file "good" to the file "copy", with this part changed.
fn write_changed_copy(part: Str, changed: Str) {
  saved = read_file("good") else panic("it was saved")
  expect saved.contains(part)
  write_file("copy", saved.replace(part, changed))
}

// Expects each way of reading the file "copy" to refuse it, for this reason.
fn expect_damaged(reason: Str) {
  for command in [
    "report copy",
    "report copy --lines",
    "report copy --tree --lines",
    "compare good copy",
    "compare copy good",
    "compare copy good --fail-over 10",
  ] {
    outcome = run_command(command)
    expect outcome.exit_code == 2 and outcome.stdout == ""
    expect outcome.stderr.starts_with("jitter: copy isn't a saved profile: ")
    expect outcome.stderr.contains(reason)
  }
}

test "a saved profile gives the same report" with scenarios {
  with_tool(() => {
    measured = run_command("run in.asm -i 1 --seed 5 --save out.json")
    expect read_file("out.json") == "{saved_recursive}\n"
    expect measured.exit_code == 0 and run_command("report out.json") == measured

    write_file("old.json", saved_without_lines)
    expect run_command("report old.json") == measured
  })
}

test "a profile that's unusual but sound still opens" with scenarios {
  with_tool(() => {
    write_file("sound.json", unusual)
    expect run_command("report sound.json --lines") == printed("""
      72 cycles, 72 samples, answer 0 (--interval 1 --seed 1)

      function    own  cycles  margin  samples   total  cycles  margin  samples
      main      58.3%      42      ±0       42  100.0%      72      ±0       72
      _f2       41.7%      30      ±0       30   41.7%      30      ±0       30

      line                       own  cycles  margin  samples  total  cycles  margin  samples
      main:5 add r1, r1, 1      4.2%       3      ±0        3   4.2%       3      ±0        3
      main:6 jge r1, 2, out     4.2%       3      ±0        3   4.2%       3      ±0        3
      main:9 call _f2           8.3%       6      ±0        6  25.0%      18      ±0       18
      main:11 add r2, r2, 1     4.2%       3      ±0        3   4.2%       3      ±0        3
      main:12 jlt r2, 2, one    4.2%       3      ±0        3   4.2%       3      ±0        3
      main:13 call main         8.3%       6      ±0        6  44.4%      32      ±0       32
      main:14 jlt r2, 3, two    2.8%       2      ±0        2   2.8%       2      ±0        2
      main:15 jne r0, 0, same   1.4%       1      ±0        1   1.4%       1      ±0        1
      main:17 call _f2         12.5%       9      ±0        9  37.5%      27      ±0       27
      main:18 ret               8.3%       6      ±0        6   8.3%       6      ±0        6
      _f2:2 work 4             27.8%      20      ±0       20  27.8%      20      ±0       20
      _f2:3 ret                13.9%      10      ±0       10  13.9%      10      ±0       10

      loop              own  cycles  margin  samples  total  cycles  margin  samples
      main:8-15 same  29.2%      21      ±0       21  81.9%      59      ±0       59
      main:10-14 two  19.4%      14      ±0       14  55.6%      40      ±0       40
      main:7-12 one   16.7%      12      ±0       12  33.3%      24      ±0       24
      """)
  })
}

test "a profile that contradicts itself is refused" with scenarios {
  with_tool(() => {
    write_file("good", saved_recursive)
    for (part, changed, reason) in [
      (`"samples":43`, `"samples":42`, "the nodes don't add up to the samples"),
      (`"depth":3`, `"depth":4`, "a node has no caller or no name"),
      (`"function":0`, `"function":3`, "a node has no caller or no name"),
      (`"unused"`, `"main"`, "two functions have the same name"),
      (`"cycles":43`, `"cycles":42`, "the run has too few cycles"),
      (`"own":3`, `"own":-3`, "tree.nodes[3].own"),
    ] {
      write_changed_copy(part, changed)
      expect_damaged(reason)
    }
  })
}

// countdown has 37 samples of its own, and as many in its total.
test "a profile whose lines break the sum or the bounds is refused by every command"
    with scenarios {
  with_tool(() => {
    write_file("good", saved_recursive)
    write_changed_copy(`"total":23`, `"total":37`)
    expect run_command("report copy").exit_code == 0

    for (part, changed, reason) in [
      (`"own":6,"total":23`, `"own":5,"total":23`, wrong_sum),
      (`"own":6,"total":23`, `"own":7,"total":23`, wrong_sum),
      (`"own":6,"total":23`, `"own":72057594037927936,"total":72057594037927936`, wrong_sum),
      (`"function":0,"number":4`, `"function":1,"number":4`, wrong_sum),
      (`"function":0,"number":4`, `"function":3,"number":4`, wrong_sum),
      (`"total":23`, `"total":5`, wrong_total),
      (`"total":23`, `"total":38`, wrong_total),
      (`"own":1,"total":1`, `"own":0,"total":0`, "a line has no samples"),
    ] {
      write_changed_copy(part, changed)
      expect_damaged(reason)
    }
  })
}

test "a profile whose loops break the bounds is refused" with scenarios {
  with_tool(() => {
    save_profile("good", nested_loops.replace("rem r3, r1, 7", "top:\njne r3, 0, top"))

    // help takes 21 of the run's 63 cycles.
    top = `"function":1,"first_line":15,"last_line":16,"label":"top","own":7,"total":7`
    write_changed_copy(top, top.replace(`"total":7`, `"total":21`))
    expect run_command("report copy --lines").exit_code == 0

    for (part, changed, reason) in [
      (`"total":7`, `"total":22`, wrong_total),
      (`"total":7`, `"total":6`, wrong_total),
      (`"own":7`, `"own":8`, wrong_total),
      (`"own":7,"total":7`, `"own":0,"total":0`, "a loop has no samples"),
      (`"function":1`, `"function":3`, wrong_total),
    ] {
      write_changed_copy(top, top.replace(part, changed))
      expect_damaged(reason)
    }
  })
}

test "an exact profile with more cycles than samples can't pass a build" with scenarios {
  with_tool(() => {
    save_profile("good", working_for(100_000))
    write_changed_copy(`"cycles":100002`, `"cycles":300002`)
    save_profile("good", working_for(200_000))
    expect_damaged("the interval is 1, but not every cycle was sampled")
  })
}

test "a profile with calls, names, lines or loops that no run has is refused" with scenarios {
  with_tool(() => {
    save_profile("good", three_calls)
    for (part, changed, reason) in [
      (`"names":["main","f"]`, `"names":["f","main"]`, "an outermost call isn't main"),
      (`"own":36}`, `"own":18},{"function":1,"depth":1,"own":18}`, "calls is listed twice"),
      (`"number":5`, `"number":4`, "a line is listed twice"),
      (`"number":10`, `"number":2`, "a line is listed twice"),
      (`"f"]`, `"f\ng"]`, "no program could have"),
      (`"f"]`, `"f","9lives"]`, "no program could have"),
      (`"label":"again"`, `"label":""`, "no program could have"),
      (`"number":2`, `"number":0`, "a line number is below 1"),
      (`"first_line":3`, `"first_line":0`, "a line number is below 1"),
      (`"last_line":6`, `"last_line":-6`, "a line number is below 1"),
      (`"own":15`, `"own":14`, "a loop's lines don't add up"),
      (`"own":15`, `"own":16`, "a loop's lines don't add up"),
      (`"last_line":6`, `"last_line":7`, "a loop's lines don't add up"),
      (`"last_line":6`, `"last_line":1`, "a loop's lines don't add up"),
    ] {
      write_changed_copy(part, changed)
      expect_damaged(reason)
    }
  })
}

test "a profile without lines is refused for a second outermost call" with scenarios {
  with_tool(() => {
    write_file(
      "good",
      `{"interval":1,"seed":1,"answer":0,"cycles":54,"tree":{"names":["main","f"],"nodes":[`
        + `{"function":0,"depth":0,"own":18},{"function":1,"depth":1,"own":36}],"samples":54}}`,
    )
    write_changed_copy(`"depth":1`, `"depth":0`)
    expect_damaged("an outermost call isn't main")
    write_changed_copy(`"function":1,"depth":1`, `"function":0,"depth":0`)
    expect_damaged("a chain of calls is listed twice")
  })
}
