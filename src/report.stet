// Lays out what was measured as text.
import unicode { Align }
import ./profile { Profile }

// Says what was run, and how to take the same samples again.
fn summary(run: Profile) -> Text {
  "{run.cycles.with_noun("cycle", "cycles")}, {run.tree.samples.with_noun("sample", "samples")}"
    + ", answer {run.answer} (--interval {run.interval} --seed {run.seed})"
}

// The first column is aligned left, and the others right.
fn format_table(rows: [List<Text>]) -> Text {
  alignments = List.filled_by(rows[0].size, i => if i == 0 { Align.left } else { Align.right })
  unicode.format_table(rows, alignments)
}

fn percent(part: Int, whole: Int) -> Text { "{(100.0 * F64(part) / F64(whole)).to_fixed(1)}%" }

fn time_cells(run: Profile, hits: Int) -> List<Text> {
  time = run.estimate(hits)
  share = percent(hits, run.tree.samples)
  [share, time.cycles.with_commas(), "±{time.margin.with_commas()}", hits.with_commas()]
}

pub fn functions(run: Profile) -> Text {
  if run.tree.samples == 0 {
    return "{summary(run)}\n\nThe run ended before its first sample. Try a smaller --interval.\n"
  }

  var rows: List<List<Text>> = [
    ["function", "own", "cycles", "margin", "samples", "total", "cycles", "margin", "samples"],
  ]
  var unseen = 0
  for function in run.functions() {
    if function.total == 0 {
      unseen += 1
    } else {
      name: List<Text> = [function.name]
      rows.push(name + time_cells(run, function.own) + time_cells(run, function.total))
    }
  }

  var text = "{summary(run)}\n\n{format_table(rows)}"
  if unseen > 0 {
    text.add("\nNever sampled: {unseen.with_noun("function", "functions")}, ")
    text.add("at 0 ±{run.estimate(0).margin.with_commas()} cycles each.\n")
  }

  text
}
