// A sum for each of a program's loops. An amount can be added to all the loops around a stretch of
// code at once, and that costs about the same however many of them nest or overlap there.
import ./prefix_sums { PrefixSums }
import ./program { Loop }

// The addresses from `first` to `last`, including both.
type Span { first: Size, last: Size }

pub type LoopSums {
  pub readonly loops: [Loop],

  // For each address, one more than the last address of any loop that starts there or before.
  reach: List<Size>,

  // Amounts wait here, and are shared out among the loops in batches.
  pending: Map<Span, Int> = Map(),
  sums: List<Int>,
}

pub fn LoopSums.new(loops: [Loop], code_size: Size) -> LoopSums {
  require every i in 1..loops.size { loops[i - 1].first <= loops[i].first }
  require every each in loops { each.first <= each.last < code_size }

  var reach = List<Size>(), furthest: Size = 0, started = 0
  for address in 0..code_size {
    while started < loops.size and loops[started].first <= address {
      furthest = max(furthest, loops[started].last + 1)
      started += 1
    }

    reach.push(furthest)
  }

  LoopSums { loops, reach, sums: List.filled(loops.size, 0) }
}

// Whether any one loop has both of these addresses.
pub fn LoopSums.has_loop_around(self, first: Size, last: Size) -> Bool { last < @reach[first] }

// Adds an amount to each loop that has both of these addresses.
pub fn LoopSums.add(edit self, first: Size, last: Size, amount: Int) {
  if not @has_loop_around(first, last) { return }
  @pending.get_or_insert(Span { first, last }, 0) += amount

  // A batch as large as the program is worth a pass over it, and keeps memory from growing.
  if @pending.size > @reach.size { @settle() }
}

// Returns the sum for each loop.
pub fn LoopSums.finish(edit self) -> List<Int> {
  @settle()
  @sums
}

// Goes up the program. At each loop, `by_last` has the spans that don't start above it.
fn LoopSums.settle(edit self) {
  var waiting = @pending.entry_list(), by_last = PrefixSums(@reach.size)
  waiting.sort_by_int(entry => entry.key.first)
  for at, each in reverse @loops {
    while waiting.last() is some(entry) and entry.key.first >= each.first {
      by_last.add(entry.key.last, entry.value)
      _ = waiting.pop()
    }

    @sums[at] += by_last.through(each.last)
  }

  @pending.clear()
}
