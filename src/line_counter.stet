// Counts the samples of each line and loop while a program runs. It keeps no stack but the latest.
// A function that calls itself from two lines can reach a new chain of lines in every sample, so a
// tree of those would never stop growing.
import sorted { SortedMap }
import ./loop_sums { LoopSums, has_span }
import ./program { Loop }

// The address of each call that's in progress in a sample, and then of the running instruction.
pub type Trail = List<Int>

// The samples in which an instruction from `first` to `last` was running.
pub spec fn own_between(sampled: [Trail], first: Int, last: Int) -> Int {
  sampled.count(trail => trail.last() is some(address) and first <= address <= last)
}

spec fn has_between(addresses: [Int], first: Int, last: Int) -> Bool {
  any address in addresses { first <= address <= last }
}

// The samples in which any of them was running or calling, no matter how many or how many times.
pub spec fn total_between(sampled: [Trail], first: Int, last: Int) -> Int {
  claim own_between(sampled, first, last) <= result <= sampled.size

  sampled.count(trail => has_between(trail, first, last))
}

// The samples in which a line or a loop was running, and those in which it was running or calling.
pub data Tally { own: Int = 0, total: Int = 0 }

pub spec fn Tally.is_of(self, sampled: [Trail], first: Int, last: Int) -> Bool {
  @own == own_between(sampled, first, last) and @total == total_between(sampled, first, last)
}

// One for each address, and one for each of the program's loops.
pub data Tallies { lines: List<Tally>, loops: List<Tally> }

pub spec fn Tallies.are_of(self, loops: [Loop], sampled: [Trail]) -> Bool {
  @loops.size == loops.size
    and every address, tally in @lines { tally.is_of(sampled, address, address) }
    and every at, tally in @loops { tally.is_of(sampled, loops[at].first, loops[at].last) }
}

// A total loses the samples so far when its line or loop starts calling, and gains the samples so
// far when it stops, which leaves it with those in between. Calls nested in that one add nothing.
pub type LineCounter {
  // The address of each call that's in progress, with the outermost first.
  pub readonly calls: List<Int> = [],

  // For each address, how many times it's in `calls`, and its line's samples.
  open_calls: List<u32>,
  lines: List<Tally>,

  // Those addresses in `calls` that are in a loop.
  calls_in_loops: SortedMap<Int, ()>,
  loop_totals: LoopSums,

  samples: Size = 0,
  pub readonly sampled: ProofOnly<List<Trail>> = proof_only([]),
}
  claim @open_calls.size == @lines.size
  claim every address, count in @open_calls { count == @calls.count_of(address) }
  claim @calls_in_loops.is_valid()
  claim every address: Int {
    @calls_in_loops.has(address) == (@calls.has(address) and @loop_totals.is_in_loop(address))
  }

pub spec fn LineCounter.is_for(self, loops: [Loop], code_size: Int) -> Bool {
  @loop_totals.loops == loops and @lines.size == code_size
}

// What a total would be if every call ended now.
spec fn LineCounter.line_total(self, address: Int) -> Int {
  (@lines.get(address)?.total else 0) + if @calls.has(address) { @samples } else { 0 }
}

spec fn LineCounter.loop_total(self, at: Int) -> Int {
  each = @loop_totals.loops.get(at) else return 0
  @loop_totals.sum_for(at) + if has_between(@calls, each.first, each.last) { @samples } else { 0 }
}

// Whether the counts are what you'd get by going through the samples one by one.
pub spec fn LineCounter.is_right(self) -> Bool {
  every address, line in @lines {
    line.own == own_between(@sampled, address, address)
      and @line_total(address) == total_between(@sampled, address, address)
  }
    and every at, each in @loop_totals.loops {
      @loop_total(at) == total_between(@sampled, each.first, each.last)
    }
}

spec fn LineCounter.has_samples_of(self, other: LineCounter) -> Bool {
  @is_for(other.loop_totals.loops, other.lines.size)
    and @samples == other.samples
    and @sampled == other.sampled
}

pub fn LineCounter.new(loops: [Loop], code_size: Size) -> LineCounter {
  claim result.is_for(loops, code_size) and result.is_right()
  claim result.sampled.is_empty() and result.calls.is_empty()

  LineCounter {
    open_calls: List.filled(code_size, u32(0)),
    lines: List.filled(code_size, Tally {}),
    calls_in_loops: SortedMap.new(),
    loop_totals: LoopSums(loops, code_size),
  }
}

// Adds a sample of the instruction at `address`. The first `kept` return addresses have to be the
// same as in the previous sample. They aren't looked at again, so depth costs nothing.
pub fn LineCounter.record(edit self, return_addresses: [u32], kept: Size, address: Int) {
  spec calls = return_addresses.map(next => Int(next) - 1)

  require kept <= return_addresses.size
  proved require @is_right(), @calls.first_items(kept).is_prefix_of(calls)
  claim @is_right() and @is_for(old @loop_totals.loops, old @lines.size)
  claim @sampled == old @sampled + [calls + [address]] and @calls == calls

  @leave_to(kept)
  for depth in @calls.size..return_addresses.size {
    invariant @is_right() and @has_samples_of(old self) and @calls == calls[..depth]

    @enter(Int(return_addresses[depth]) - 1)
  }

  prove @calls == calls
  @lines[address].own += 1
  @credit(address, 1)
  @samples += 1
  @sampled = proof_only(@sampled + [@calls + [address]])
}

pub fn LineCounter.finish(edit self) -> Tallies {
  proved require @is_right()
  claim result.lines.size == old @lines.size
  claim result.are_of(old @loop_totals.loops, old @sampled)

  @leave_to(0)

  var loop_owns = LoopSums(@loop_totals.loops, @lines.size)
  for address, line in @lines {
    invariant loop_owns.loops == @loop_totals.loops
    invariant every at, each in loop_owns.loops {
      loop_owns.sum_for(at) == own_between(@sampled, each.first, min(each.last, address - 1))
    }

    loop_owns.add(address, address, line.own)
  }

  (own, total) = (loop_owns.finish(), @loop_totals.finish())
  loops = List.filled_by(own.size, at => Tally { own: own[at], total: total[at] })
  Tallies { lines: @lines, loops }
}

fn LineCounter.enter(edit self, address: Int) {
  proved require @is_right()
  claim @is_right() and @has_samples_of(old self) and @calls == old @calls + [address]

  @credit(address, -@samples)
  if @loop_totals.is_in_loop(address) { _ = @calls_in_loops.put(address, ()) }
  @calls.push(address)
  @open_calls[address] += 1
}

fn LineCounter.leave(edit self) {
  proved require @is_right(), not @calls.is_empty()
  claim @is_right() and @has_samples_of(old self) and @calls == (old @calls)[..old @calls.size - 1]

  address = @calls[@calls.size - 1]
  if @open_calls[address] == 1 and @loop_totals.is_in_loop(address) {
    _ = @calls_in_loops.remove(address)
  }

  _ = @calls.pop()
  @open_calls[address] -= 1
  @credit(address, @samples)
}

fn LineCounter.leave_to(edit self, depth: Size) {
  proved require @is_right()
  claim @is_right() and @has_samples_of(old self) and @calls == (old @calls).first_items(depth)

  while @calls.size > depth { @leave() }
}

// Adds to the totals of the line at this address and the loops around it, apart from those that a
// call in progress is already counting for.
fn LineCounter.credit(edit self, address: Int, samples: Int) {
  claim @has_samples_of(old self) and @calls == old @calls
  claim every other, line in @lines {
    was = (old @lines)[other]
    is_new = other == address and not @calls.has(address)
    line.own == was.own and line.total == was.total + if is_new { samples } else { 0 }
  }

  claim every at, each in @loop_totals.loops {
    is_new = has_span(each, address, address) and not has_between(@calls, each.first, each.last)
    @loop_totals.sum_for(at) == (old @loop_totals).sum_for(at) + if is_new { samples } else { 0 }
  }

  if @open_calls[address] > 0 { return }
  @lines[address].total += samples
  if not @loop_totals.is_in_loop(address) { return }

  // A loop that has this address and a call in progress has the nearest call above or below it.
  // So take the samples back from the loops that have either, but only once if they have both.
  (above, below) =
    (nearest_above(@calls_in_loops, address), nearest_below(@calls_in_loops, address))
  @loop_totals.add(address, address, samples)
  if above is some(first) { @loop_totals.add(first, address, -samples) }
  if below is some(last) { @loop_totals.add(address, last, -samples) }
  if above is some(first) and below is some(last) { @loop_totals.add(first, last, samples) }
}

fn nearest_above(addresses: SortedMap<Int, ()>, address: Int) -> Int? {
  proved require addresses.is_valid()
  claim if result is some(found) { found < address and addresses.has(found) }
  claim every other: Int {
    if other < address and addresses.has(other) { result is some(found) and other <= found }
  }

  var walk = addresses.iter().less_than(address).descending()
  walk.next()?.key
}

fn nearest_below(addresses: SortedMap<Int, ()>, address: Int) -> Int? {
  proved require addresses.is_valid()
  claim if result is some(found) { found > address and addresses.has(found) }
  claim every other: Int {
    if other > address and addresses.has(other) { result is some(found) and other >= found }
  }

  var walk = addresses.iter().greater_than(address)
  walk.next()?.key
}
