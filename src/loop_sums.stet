// A sum for each of a program's loops. An amount can be added to all the loops around a stretch of
// code at once, and that costs about the same however many of them nest or overlap there.
import ./prefix_sums { PrefixSums }
import ./program { Loop }

// The addresses from `first` to `last`, including both.
type Span { first: Size, last: Size }

pub type LoopSums {
  pub readonly loops: [Loop],

  // How far the loops reach from each address, to pass over a span that's in none of them.
  reach: List<Size>,

  // Amounts wait here, and are shared out among the loops in batches.
  pending: Map<Span, Int> = Map(),
  sums: List<Int>,
}
  claim @sums.size == @loops.size
  claim every i in 0..@loops.size {
    every earlier in 0..i { @loops[earlier].first <= @loops[i].first }
  }
  claim is_reach_of(@reach, @loops)

pub spec fn has_span(around: Loop, first: Int, last: Int) -> Bool {
  around.first <= first and last <= around.last
}

spec fn sum_inside(entries: [MapEntry<Span, Int>], first: Int, last: Int) -> Int {
  entries.sum(entry => if first <= entry.key.first and entry.key.last <= last {
    entry.value
  } else {
    0
  })
}

// All that has been added to the loop at this position.
pub spec fn LoopSums.sum_for(self, at: Int) -> Int {
  if not 0 <= at < @loops.size { return 0 }
  @sums[at] + sum_inside(@pending.entry_list(), @loops[at].first, @loops[at].last)
}

pub spec fn is_reach_of(reach: [Size], loops: [Loop]) -> Bool {
  every each in loops {
    each.last < reach.size
      and every address in each.first..each.last + 1 { each.last < reach[address] }
  }
}

// Returns, for each address, one more than the last address of any loop that starts there or
// before.
pub fn reach_of(loops: [Loop], code_size: Size) -> List<Size> {
  require every i in 1..loops.size { loops[i - 1].first <= loops[i].first }
  require every each in loops { each.first <= each.last < code_size }
  claim result.size == code_size and is_reach_of(result, loops)

  var reach = List<Size>(), furthest: Size = 0, started = 0
  for address in 0..code_size {
    invariant every each in loops[..started] { each.last < furthest }

    while started < loops.size and loops[started].first <= address {
      furthest = max(furthest, loops[started].last + 1)
      started += 1
    }

    reach.push(furthest)
  }

  reach
}

pub fn LoopSums.new(loops: [Loop], code_size: Size) -> LoopSums {
  require every i in 1..loops.size { loops[i - 1].first <= loops[i].first }
  claim result.loops == loops and every at in 0..loops.size { result.sum_for(at) == 0 }

  LoopSums { loops, reach: reach_of(loops, code_size), sums: List.filled(loops.size, 0) }
}

// Adds an amount to each loop that has both of these addresses.
pub fn LoopSums.add(edit self, first: Size, last: Size, amount: Int) {
  require first <= last
  claim @loops == old @loops
  claim every at, each in @loops {
    @sum_for(at) == (old self).sum_for(at) + if has_span(each, first, last) { amount } else { 0 }
  }

  if last >= @reach[first] { return }  // No loop has both.
  @pending.get_or_insert(Span { first, last }, 0) += amount

  // A batch as large as the program is worth a pass over it, and keeps memory from growing.
  if @pending.size > @reach.size { @settle() }
}

// Returns the sum for each loop.
pub fn LoopSums.finish(edit self) -> List<Int> {
  claim result.size == old @loops.size
  claim every at, sum in result { sum == (old self).sum_for(at) }

  @settle()
  @sums
}

// Goes through the loops from the last to the first. At each one, `by_last` has the spans that
// start at its first address or a higher one.
fn LoopSums.settle(edit self) {
  claim @loops == old @loops and @reach == old @reach and @pending.is_empty()
  claim every at, sum in @sums { sum == (old self).sum_for(at) }

  var waiting = @pending.entry_list(), by_last = PrefixSums(@reach.size)
  waiting.sort_by_int(entry => entry.key.first)
  spec all = waiting
  for at, each in reverse @loops {
    invariant waiting.is_prefix_of(all) and by_last.size() == @reach.size
    invariant every last in 0..@reach.size {
      by_last.sum_to(last) == sum_inside(all[waiting.size..], 0, last)
    }

    while waiting.last() is some(entry) and entry.key.first >= each.first {
      invariant every last in 0..@reach.size {
        by_last.sum_to(last) == sum_inside(all[waiting.size..], 0, last)
      }

      invariant every added in all[waiting.size..] { each.first <= added.key.first }

      by_last.add(entry.key.last, entry.value)
      _ = waiting.pop()
    }

    // The spans that are still waiting start at lower addresses, so they aren't inside this loop.
    prove sum_inside(all, each.first, each.last)
      == sum_inside(all[waiting.size..], each.first, each.last)
    @sums[at] += by_last.through(each.last)
  }

  @pending.clear()
}
