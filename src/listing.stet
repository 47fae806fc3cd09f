// The lines and loops that were sampled, with their counts and all that's needed to name them.
import json { Json }
import ./call_tree { CallTree }
import ./line_counter { Tallies, Tally }
import ./program { FunctionId, Program }

pub data Line { function: FunctionId, number: Int, text: Text, own: Size, total: Size }
  where total > 0, "a line has no samples"

pub data Loop {
  function: FunctionId,
  first_line: Int,
  last_line: Int,
  label: Text,
  own: Size,
  total: Size,
} where total > 0, "a loop has no samples"

pub data Listing { lines: List<Line>, unsampled_lines: Size, loops: List<Loop> }

pub Listing is Json

pub fn Listing.of(program: Program, tallies: Tallies) -> Listing {
  (lines, loops) = (sampled_lines(program, tallies.lines), sampled_loops(program, tallies.loops))
  Listing { lines, unsampled_lines: tallies.lines.size - lines.size, loops }
}

fn sampled_lines(program: Program, tallies: [Tally]) -> List<Line> {
  written = program.written.lines()
  var lines = List<Line>()
  for address, tally in tallies {
    if tally.total == 0 { continue }
    lines.push(Line {
      function: program.function_at(address),
      number: program.line_numbers[address],
      text: written[address].words().list().join(" "),
      own: tally.own,
      total: tally.total,
    })
  }

  lines
}

fn sampled_loops(program: Program, tallies: [Tally]) -> List<Loop> {
  var loops = List<Loop>()
  for at, tally in tallies {
    if tally.total == 0 { continue }
    found = program.loops[at]
    loops.push(Loop {
      function: program.function_at(found.first),
      first_line: found.line_number,
      last_line: program.line_numbers[found.last],
      label: found.label,
      own: tally.own,
      total: tally.total,
    })
  }

  loops
}

// Whether the own samples of each function's lines add up to its own.
pub fn Listing.adds_up_to(self, tree: CallTree) -> Bool {
  // The counts may come from a damaged file, so they're subtracted, which can't overflow.
  var remaining = tree.own_samples()
  for line in @lines {
    edit samples = remaining.get(line.function) else return false
    if line.own > samples { return false }
    samples -= line.own
  }

  remaining.all(samples => samples == 0)
}

// Whether each total is at least its own samples, and at most its function's total.
pub fn Listing.is_within(self, tree: CallTree) -> Bool {
  totals = tree.total_samples()
  @lines.all(line => totals.get(line.function) is some(most) and line.own <= line.total <= most)
    and @loops.all(
      each => totals.get(each.function) is some(most) and each.own <= each.total <= most
    )
}
