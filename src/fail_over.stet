// Chooses what fails a build under --fail-over, and adds the line that names it to a comparison.
import ./comparison { Difference, Row, is_within, largest_first }
import ./comparison_report { text_from_rows, text_of }
import ./profile { Profile }

pub type Percent = Int where 0 <= it <= 999

// Growth within the margin is never a slowdown, however large a percentage it is. Otherwise one
// stray sample of a small function would fail a build.
fn is_too_slow(difference: Difference, limit: Percent) -> Bool {
  claim result == exceeds(difference, limit)

  difference.verdict() == :slower and 100 * difference.change() > limit * difference.before.cycles
}

// Whether it grew by more than this percentage, and by more than the two margins.
spec fn exceeds(difference: Difference, limit: Int) -> Bool {
  (before, after) = (difference.before, difference.after)
  100 * after.cycles > (100 + limit) * before.cycles
    and after.cycles - after.margin > before.cycles + before.margin
}

// No build is failed by something that didn't get slower, as long as each run's true time is within
// its own margin.
pub proof fn too_slow_is_slower(
  difference: Difference,
  limit: Percent,
  true_before: Int,
  true_after: Int,
) {
  require is_within(true_before, difference.before), is_within(true_after, difference.after)
  claim if is_too_slow(difference, limit) { true_after > true_before }
}

// The margin excuses nothing that was counted exactly.
pub proof fn exact_growth_is_caught(difference: Difference, limit: Percent) {
  require difference.margin() == 0
  claim is_too_slow(difference, limit)
    == (100 * difference.after.cycles > (100 + limit) * difference.before.cycles)
}

// A function that was added or removed isn't judged, since its time shows in its callers.
fn is_function_too_slow(row: Row, limit: Percent) -> Bool {
  row.is_in_both and is_too_slow(row.total, limit)
}

// Whether these name all that's too slow, and nothing else.
spec fn are_too_slow(names: [Text], whole_run: Difference, rows: [Row], limit: Int) -> Bool {
  every name: Text {
    names.has(name)
      == ((name == "whole run" and exceeds(whole_run, limit)) or any row in rows {
        row.name == name and row.is_in_both and exceeds(row.total, limit)
      })
  }
}

// The whole run comes first, and then the functions in the order of the table of total cycles.
fn too_slow_names(whole_run: Difference, rows: [Row], limit: Percent) -> List<Text> {
  claim are_too_slow(result, whole_run, rows, limit)

  totals = rows.filter(row => is_function_too_slow(row, limit)).map(row => (row.name, row.total))
  var names = largest_first(totals).map(((name, _)) => name)
  if is_too_slow(whole_run, limit) { names.insert(0, "whole run") }
  names
}

// A comparison, and the names that its last line gives as too slow.
pub data Judged { text: Text, too_slow: List<Text> }

pub fn judge(before: Profile, after: Profile, limit: Percent) -> Judged {
  // Everything above the empty line and the last is the plain comparison.
  claim result.text == "{text_of(before, after)}\n{last_line(result.too_slow, limit)}"
  claim are_too_slow(
    result.too_slow,
    comparison.whole_run(before, after),
    comparison.functions(before, after),
    limit,
  )

  rows = comparison.functions(before, after)
  too_slow = too_slow_names(comparison.whole_run(before, after), rows, limit)
  Judged { text: "{text_from_rows(before, after, rows)}\n{last_line(too_slow, limit)}", too_slow }
}

fn last_line(too_slow: [Text], limit: Percent) -> Text {
  claim result.starts_with("Slower by ") == not too_slow.is_empty()

  if too_slow.is_empty() { return "No slowdown of more than {limit}% was found.\n" }
  "Slower by more than {limit}%: {too_slow.join(", ")}.\n"
}
