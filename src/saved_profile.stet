// Turns a profile into a file's contents and back. Always read one with `decode`, which is the only
// way that makes every check of whether it's sound. Those come in two stages.
//
// 1. The rules on the saved types, which hold whenever a profile is built or its JSON is read. They
//    are part of the saved format, so they can't be narrowed without a new version of it.
//    - call_tree.CallTree: each node has a caller and a name, no two functions share a name, and
//      the nodes add up to the samples.
//    - listing.Line and listing.Loop: each has at least one sample.
//    - profile.Profile: there's at least one cycle, and no more samples than cycles. The own
//      samples of each function's lines add up to its own. The total of each line and loop is at
//      least its own samples, and at most its function's total.
//    - The fields' own types: no count is negative, and the interval and the cycles are in range.
// 2. The cases of Damage, below, which meet those rules but which no run could have saved. A new
//    check goes here.
import json
import ./assembler { is_name }
import ./call_tree { CallTree, Node }
import ./listing { Listing }
import ./profile { Profile }
import ./program { FunctionId }

table Damage      | message: Str {
  missed_cycles   | "the interval is 1, but not every cycle was sampled"
  not_from_main   | "an outermost call isn't main"
  repeated_chain  | "a chain of calls is listed twice"
  repeated_line   | "a line is listed twice"
  bad_name        | "a function has a name that no program could have"
  bad_label       | "a loop has a label that no program could have"
  bad_line_number | "a line number is below 1"
  wrong_loop_sum  | "a loop's lines don't add up to its own samples"
}

pub data Unsound { reason: Text }

pub fn encode(run: Profile) -> Text { json.encode(run) + "\n" }

pub fn decode(saved: [u8]) -> Profile {
  run = json.decode_saved<Profile>(saved) catch e { fail Unsound { reason: "{e}" } }
  if find_damage(run) is some(damage) { fail Unsound { reason: damage.message } }
  run
}

fn find_damage(run: Profile) -> Damage? {
  tree = run.tree
  if run.interval == 1 and tree.samples < run.cycles { return :missed_cycles }
  if not tree.names.all(name => is_name(name)) { return :bad_name }
  if tree.nodes.any(node => node.depth == 0 and tree.names[node.function] != "main") {
    return :not_from_main
  }

  if repeats_a_chain(tree) { return :repeated_chain }
  find_in_listing(try run.listing)
}

fn find_in_listing(listing: Listing) -> Damage? {
  var numbers = listing.lines.map(line => line.number)
  numbers.sort()
  numbers.dedup()
  if numbers.size < listing.lines.size { return :repeated_line }
  if numbers.any(number => number < 1) { return :bad_line_number }
  if listing.loops.any(each => min(each.first_line, each.last_line) < 1) { return :bad_line_number }
  if not listing.loops.all(each => is_name(each.label)) { return :bad_label }
  if not loops_add_up(listing) { return :wrong_loop_sum }
  none
}

// Two nodes can only have the same chain if some caller has one callee twice, or two outermost
// calls are the same.
fn repeats_a_chain(tree: CallTree) -> Bool {
  // The nodes whose caller hasn't been reached yet.
  var waiting = List<Node>()

  // For each function, the position of the latest node that was found to call it, if any has been.
  var callers: List<Int?> = List.filled(tree.names.size, none)
  for at, node in reverse tree.nodes {
    while waiting.last() is some(callee) and callee.depth > node.depth {
      if callers[callee.function] == at { return true }
      callers[callee.function] = at
      _ = waiting.pop()
    }

    waiting.push(node)
  }

  Set.of(waiting.map(outermost => outermost.function)).size < waiting.size
}

// Whether each loop's own samples are the sum of its lines'. Many loops may have the same lines, so
// this goes by running sums. They can't overflow, since a Profile's lines add up to its samples.
fn loops_add_up(listing: Listing) -> Bool {
  var owns = listing.lines.map(line => (place_of(line.function, line.number), line.own))
  owns.sort()
  var sums: List<Int> = [0]
  for at, (_, own) in owns { sums.push(sums[at] + own) }

  listing.loops.all(each => {
    (first, last) =
      (place_of(each.function, each.first_line), place_of(each.function, each.last_line))
    start = owns.partition_point(((place, _)) => place < first)

    // No line is listed twice, so the loop's last can't be further off than this.
    nearby = owns[start..].first_items((each.last_line - each.first_line + 1).clamp(0, owns.size))
    each.own == sums[start + nearby.partition_point(((place, _)) => place <= last)] - sums[start]
  })
}

// Orders lines by function and then by number. One integer is quicker to search for than a pair.
fn place_of(function: FunctionId, number: Int) -> i128 { (i128(function) << 64) + number }
