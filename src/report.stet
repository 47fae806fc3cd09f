// Lays out the report on one run as text.
import ./formatting { format_table, summary }
import ./listing { Listing }
import ./profile { Profile }

fn percent(part: Int, whole: Int) -> Text { "{(100.0 * F64(part) / F64(whole)).to_fixed(1)}%" }

fn time_cells(run: Profile, hits: Int) -> List<Text> {
  time = run.estimate(hits)
  share = percent(hits, run.tree.samples)
  [share, time.cycles.with_commas(), "±{time.margin.with_commas()}", hits.with_commas()]
}

pub fn single_run(run: Profile, with_tree: Bool, with_lines: Bool = false) -> Text {
  // Everything above the lines and loops is the same with or without them.
  claim result.starts_with(without_lines(run, with_tree))
  claim if not with_lines or run.tree.samples == 0 { result == without_lines(run, with_tree) }

  text = without_lines(run, with_tree)
  if with_lines and run.tree.samples > 0 { "{text}\n{listing_tables(run)}" } else { text }
}

fn without_lines(run: Profile, with_tree: Bool) -> Text {
  if run.tree.samples == 0 {
    return "{summary(run)}\n\nThe run ended before its first sample. Try a smaller --interval.\n"
  }

  text = "{summary(run)}\n\n{function_table(run)}"
  if with_tree { "{text}\n{tree_table(run)}" } else { text }
}

fn headings(title: Str) -> List<Text> {
  [title, "own", "cycles", "margin", "samples", "total", "cycles", "margin", "samples"]
}

fn time_row(run: Profile, label: Str, own: Int, total: Int) -> List<Text> {
  cells: List<Text> = [label]
  cells + time_cells(run, own) + time_cells(run, total)
}

fn function_table(run: Profile) -> Text {
  var rows: List<List<Text>> = [headings("function")]
  var unseen = 0
  for function in run.functions() {
    if function.total == 0 {
      unseen += 1
    } else {
      rows.push(time_row(run, function.name, function.own, function.total))
    }
  }

  format_table(rows) + never_sampled(run, unseen, "function", "functions")
}

// What follows a table that has left out this many rows.
fn never_sampled(run: Profile, count: Int, noun: Str, plural: Str) -> Text {
  if count == 0 { return "" }
  "\nNever sampled: {count.with_noun(noun, plural)}, "
    + "at 0 ±{run.estimate(0).margin.with_commas()} cycles each.\n"
}

// Deeper calls show their depth as a number, or a deep recursion would print gigabytes of spaces.
const max_indent = 16

// Shows the chains of calls that have at least 1% of the samples.
fn tree_table(run: Profile) -> Text {
  totals = run.tree.subtree_samples()
  var rows: List<List<Text>> = [headings("call tree")]
  var hidden = 0
  for at, node in run.tree.nodes {
    if 100 * totals[at] < run.tree.samples {
      hidden += 1
      continue
    }

    indent = "  ".repeat(min(node.depth, max_indent))
    depth = if node.depth > max_indent { "[{node.depth}] " } else { "" }
    rows.push(time_row(run, "{indent}{depth}{run.tree.names[node.function]}", node.own, totals[at]))
  }

  var text = format_table(rows)
  if hidden > 0 {
    text.add("\nNot shown: {hidden.with_noun("chain", "chains")} of calls under 1%.\n")
  }

  text
}

fn listing_tables(run: Profile) -> Text {
  listing = run.listing
    else return "This profile was saved without lines. Run the program again to see them.\n"
  text = line_table(run, listing)
  if listing.loops.is_empty() { text } else { "{text}\n{loop_table(run, listing)}" }
}

// Functions come in the function table's order, and each one's lines by number.
fn line_table(run: Profile, listing: Listing) -> Text {
  var ranks = List.filled(run.tree.names.size, 0)
  for rank, function in run.functions() { ranks[function.id] = rank }

  var rows: List<List<Text>> = [headings("line")]
  for line in listing.lines.sorted_by(line => (ranks[line.function], line.number)) {
    name = "{run.tree.names[line.function]}:{line.number} {line.text}"
    rows.push(time_row(run, name, line.own, line.total))
  }

  format_table(rows) + never_sampled(run, listing.unsampled_lines, "line", "lines")
}

// The largest total comes first, and on a tie the earlier label.
fn loop_table(run: Profile, listing: Listing) -> Text {
  var rows: List<List<Text>> = [headings("loop")]
  for each in listing.loops.sorted_by(each => (-each.total, each.first_line)) {
    name = "{run.tree.names[each.function]}:{each.first_line}-{each.last_line} {each.label}"
    rows.push(time_row(run, name, each.own, each.total))
  }

  format_table(rows)
}
