// Finds what no run could have saved, in a profile that already meets its types' rules. Those rules
// are a part of the saved format, and can't be narrowed without a new version of it.
import ./assembler { is_name }
import ./call_tree { CallTree, Node }
import ./listing { Listing }
import ./profile { Profile }
import ./program { FunctionId }

pub table Damage  | message: Str {
  missed_cycles   | "the interval is 1, but not every cycle was sampled"
  not_from_main   | "an outermost call isn't main"
  repeated_chain  | "a chain of calls is listed twice"
  repeated_line   | "a line is listed twice"
  bad_name        | "a function has a name that no program could have"
  bad_label       | "a loop has a label that no program could have"
  bad_line_number | "a line number is below 1"
  wrong_loop_sum  | "a loop's lines don't add up to its own samples"
}

pub fn find(run: Profile) -> Damage? {
  tree = run.tree
  if run.interval == 1 and tree.samples < run.cycles { return :missed_cycles }
  if not tree.names.all(name => is_name(name)) { return :bad_name }
  if tree.nodes.any(node => node.depth == 0 and tree.names[node.function] != "main") {
    return :not_from_main
  }

  if repeats_a_chain(tree) { return :repeated_chain }
  find_in_listing(try run.listing)
}

fn find_in_listing(listing: Listing) -> Damage? {
  var numbers = listing.lines.map(line => line.number)
  numbers.sort()
  numbers.dedup()
  if numbers.size < listing.lines.size { return :repeated_line }
  if numbers.any(number => number < 1) { return :bad_line_number }
  if listing.loops.any(each => min(each.first_line, each.last_line) < 1) { return :bad_line_number }
  if not listing.loops.all(each => is_name(each.label)) { return :bad_label }
  if not loops_add_up(listing) { return :wrong_loop_sum }
  none
}

// Two nodes can only have the same chain if some caller has one callee twice, or two outermost
// calls are the same.
fn repeats_a_chain(tree: CallTree) -> Bool {
  // The nodes whose caller hasn't been reached yet, and where each function's latest caller was.
  var waiting = List<Node>(), callers = List.filled(tree.names.size, tree.nodes.size)
  for at, node in reverse tree.nodes {
    while waiting.last() is some(callee) and callee.depth > node.depth {
      if callers[callee.function] == at { return true }
      callers[callee.function] = at
      _ = waiting.pop()
    }

    waiting.push(node)
  }

  Set.of(waiting.map(outermost => outermost.function)).size < waiting.size
}

// Whether each loop's own samples are the sum of its lines'. Many loops may have the same lines, so
// this goes by running sums. They can't overflow, since a Profile's lines add up to its samples.
fn loops_add_up(listing: Listing) -> Bool {
  var owns = listing.lines.map(line => (place_of(line.function, line.number), line.own))
  owns.sort()
  var sums: List<Int> = [0]
  for at, (_, own) in owns { sums.push(sums[at] + own) }

  listing.loops.all(each => {
    (first, last) =
      (place_of(each.function, each.first_line), place_of(each.function, each.last_line))
    start = owns.partition_point(((place, _)) => place < first)

    // No line is listed twice, so the loop's last can't be further off than this.
    nearby = owns[start..].first_items((each.last_line - each.first_line + 1).clamp(0, owns.size))
    each.own == sums[start + nearby.partition_point(((place, _)) => place <= last)] - sums[start]
  })
}

// Orders lines by function and then by number. One integer is quicker to search for than a pair.
fn place_of(function: FunctionId, number: Int) -> i128 { (i128(function) << 64) + number }
