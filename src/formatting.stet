// What one run's report and a comparison's lay out in the same way.
import unicode { Align }
import ./profile { Profile }

// Says what was run, and how to take the same samples again.
pub fn summary(run: Profile) -> Text {
  "{run.cycles.with_noun("cycle", "cycles")}, {run.tree.samples.with_noun("sample", "samples")}"
    + ", answer {run.answer} (--interval {run.interval} --seed {run.seed})"
}

// The first row has the headings. Those after the first are of numbers, which are aligned right.
pub fn format_table(rows: [List<Text>]) -> Text {
  columns = rows[0].size
  alignments = List.filled_by(columns, i => if i == 0 { Align.left } else { Align.right })
  unicode.format_table(rows, alignments)
}
