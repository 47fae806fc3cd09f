// The lines that were sampled, with their counts and all that a report needs to name them.
import json { Json }
import ./call_tree { CallTree }
import ./line_counter { Tally }
import ./program { FunctionId, Program }

pub data Line { function: FunctionId, number: Int, text: Text, own: Size, total: Size }
  where total > 0, "a line has no samples"

pub data Listing { lines: List<Line>, unsampled_lines: Size }

pub Listing is Json

pub fn Listing.of(program: Program, tallies: [Tally]) -> Listing {
  written = program.written.lines()
  var lines = List<Line>()
  for address, tally in tallies {
    if tally.total == 0 { continue }
    lines.push(Line {
      function: program.function_at(address),
      number: program.line_numbers[address],
      text: written[address].words().list().join(" "),
      own: tally.own,
      total: tally.total,
    })
  }

  Listing { lines, unsampled_lines: tallies.size - lines.size }
}

// Whether the own samples of each function's lines add up to its own.
pub fn Listing.adds_up_to(self, tree: CallTree) -> Bool {
  // The counts may come from a damaged file, so they're subtracted, which can't overflow.
  var remaining = tree.own_samples()
  for line in @lines {
    edit samples = remaining.get(line.function) else return false
    if line.own > samples { return false }
    samples -= line.own
  }

  remaining.all(samples => samples == 0)
}

// Whether each total is at least its own samples, and at most its function's total.
pub fn Listing.is_within(self, tree: CallTree) -> Bool {
  totals = tree.total_samples()
  @lines.all(line => totals.get(line.function) is some(limit) and line.own <= line.total <= limit)
}
