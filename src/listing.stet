// The lines and loops that were sampled, with their counts and all that's needed to name them.
// src/saved_profile.stet lists their rules along with the other checks on a saved profile.
import json { Json }
import ./call_tree { CallTree }
import ./line_counter { ProgramHits, Trail, own_between, total_between }
import ./program { FunctionId, Program }

pub data Line { function: FunctionId, number: Int, text: Text, own: Size, total: Size }
  where total > 0, "a line has no samples"

pub data Loop {
  function: FunctionId,
  first_line: Int,
  last_line: Int,
  label: Text,
  own: Size,
  total: Size,
} where total > 0, "a loop has no samples"

pub data Listing { lines: List<Line>, unsampled_lines: Size, loops: List<Loop> }

pub Listing is Json

// Whether just the lines and loops that are in these samples are listed, each with its own counts.
pub spec fn Listing.is_of(self, program: Program, sampled: [Trail]) -> Bool {
  are_lines_of(@lines, program, sampled, program.code.size)
    and @lines.size + @unsampled_lines == program.code.size
    and are_loops_of(@loops, program.loops, sampled)
}

spec fn are_lines_of(lines: [Line], program: Program, sampled: [Trail], size: Int) -> Bool {
  addresses = range_list(0, size).filter(address => total_between(sampled, address, address) > 0)
  lines.size == addresses.size and every at, address in addresses {
    lines[at].number == program.line_numbers.get(address)
      and lines[at].own == own_between(sampled, address, address)
      and lines[at].total == total_between(sampled, address, address)
  }
}

spec fn are_loops_of(loops: [Loop], all: [program.Loop], sampled: [Trail]) -> Bool {
  seen = all.filter(each => total_between(sampled, each.first, each.last) > 0)
  loops.size == seen.size and every at, each in seen {
    loops[at].first_line == each.line_number
      and loops[at].own == own_between(sampled, each.first, each.last)
      and loops[at].total == total_between(sampled, each.first, each.last)
  }
}

pub fn Listing.of(
  program: Program,
  counted: ProgramHits,
  sampled: ProofOnly<List<Trail>>,
) -> Listing {
  proved require counted.lines.size == program.code.size, counted.are_of(program.loops, sampled)
  claim result.is_of(program, sampled)

  (lines, loops) =
    (sampled_lines(program, counted, sampled), sampled_loops(program, counted, sampled))
  Listing { lines, unsampled_lines: counted.lines.size - lines.size, loops }
}

fn sampled_lines(
  program: Program,
  counted: ProgramHits,
  sampled: ProofOnly<List<Trail>>,
) -> List<Line> {
  proved require counted.are_of(program.loops, sampled)
  claim are_lines_of(result, program, sampled, counted.lines.size)

  written = program.written.lines()
  var lines = List<Line>()
  for address, hits in counted.lines {
    if hits.total == 0 { continue }
    lines.push(Line {
      function: program.function_at(address),
      number: program.line_numbers[address],
      text: written[address].words().list().join(" "),
      own: hits.own,
      total: hits.total,
    })
  }

  lines
}

fn sampled_loops(
  program: Program,
  counted: ProgramHits,
  sampled: ProofOnly<List<Trail>>,
) -> List<Loop> {
  proved require counted.are_of(program.loops, sampled)
  claim are_loops_of(result, program.loops, sampled)

  var loops = List<Loop>()
  for at, hits in counted.loops {
    if hits.total == 0 { continue }
    found = program.loops[at]
    loops.push(Loop {
      function: program.function_at(found.first),
      first_line: found.line_number,
      last_line: program.line_numbers[found.last],
      label: found.label,
      own: hits.own,
      total: hits.total,
    })
  }

  loops
}

// Whether the own samples of each function's lines add up to its own.
pub fn Listing.adds_up_to(self, tree: CallTree) -> Bool {
  // The counts may come from a damaged file, so they're subtracted, which can't overflow.
  var remaining = tree.own_samples()
  for line in @lines {
    edit samples = remaining.get(line.function) else return false
    if line.own > samples { return false }
    samples -= line.own
  }

  remaining.all(samples => samples == 0)
}

// Whether each total is at least its own samples, and at most its function's total.
pub fn Listing.is_within(self, tree: CallTree) -> Bool {
  totals = tree.total_samples()
  @lines.all(line => totals.get(line.function) is some(most) and line.own <= line.total <= most)
    and @loops.all(
      each => totals.get(each.function) is some(most) and each.own <= each.total <= most
    )
}
