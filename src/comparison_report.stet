// Lays out a comparison of two runs as text.
import ./comparison { Difference, Row, largest_first }
import ./formatting { format_table, summary }
import ./profile { Profile }

fn difference_cells(name: Str, difference: Difference) -> List<Text> {
  spec change = difference.after.cycles - difference.before.cycles
  spec margin = difference.before.margin + difference.after.margin

  // The mark follows from the change and the margin that the row states.
  claim result.size >= 5 and result[0] == name
  claim result[3] == "{if change > 0 { "+" } else { "" }}{change.with_commas()}"
  claim result[4] == "±{margin.with_commas()}"
  claim (result[5..] == ["SLOWER"]) == (change > margin)
  claim (result[5..] == ["faster"]) == (-change > margin)
  claim (result.size == 5) == (change.abs() <= margin)

  sign = if difference.change() > 0 { "+" } else { "" }
  var cells: List<Text> = [
    name,
    difference.before.cycles.with_commas(),
    difference.after.cycles.with_commas(),
    "{sign}{difference.change().with_commas()}",
    "±{difference.margin().with_commas()}",
  ]
  match difference.verdict() {
    :slower => cells.push("SLOWER")
    :faster => cells.push("faster")
    :noise => {}
  }

  cells
}

fn difference_table(title: Str, differences: [(Text, Difference)]) -> Text {
  // Headings alone would read as if nothing had changed.
  proved require not differences.is_empty()

  var rows: List<List<Text>> = [[title, "before", "after", "change", "margin"]]
  for (name, difference) in largest_first(differences) {
    rows.push(difference_cells(name, difference))
  }

  format_table(rows)
}

pub fn text_of(before: Profile, after: Profile) -> Text {
  text_from_rows(before, after, comparison.functions(before, after))
}

// Like text_of, for a caller that already has the functions' rows, which are slow to work out.
pub fn text_from_rows(before: Profile, after: Profile, rows: [Row]) -> Text {
  var text = "before: {summary(before)}\nafter:  {summary(after)}\n"
  if before.answer != after.answer { text.add("The two runs gave different answers.\n") }
  text.add("\n{difference_table("cycles", [("whole run", comparison.whole_run(before, after))])}")

  if rows.is_empty() {
    text.add("\nNeither run has a sample, so no functions can be compared. ")
    text.add("Try a smaller --interval.\n")
    return text
  }

  text.add("\n{difference_table("own cycles", rows.map(row => (row.name, row.own)))}")
  text.add("\n{difference_table("total cycles", rows.map(row => (row.name, row.total)))}")
  text
}
