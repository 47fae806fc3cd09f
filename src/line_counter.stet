// Counts the samples of each line and loop while a program runs. It keeps no stack but the latest.
// A function that calls itself from two lines can reach a new chain of lines in every sample, so a
// tree of those would never stop growing.
import ./loop_sums { LoopSums, has_span }
import ./open_calls { OpenCalls }
import ./program { Loop }

part proofs/line_counter

// The address of each call that's in progress in a sample, and then of the running instruction.
pub type Trail = List<Int>

// The samples in which an instruction from `first` to `last` was running.
pub spec fn own_between(sampled: [Trail], first: Int, last: Int) -> Int {
  sampled.count(trail => trail.last() is some(address) and first <= address <= last)
}

spec fn has_between(addresses: [Int], first: Int, last: Int) -> Bool {
  any address in addresses { first <= address <= last }
}

// The samples in which any of them was running or calling, no matter how many or how many times.
pub spec fn total_between(sampled: [Trail], first: Int, last: Int) -> Int {
  claim own_between(sampled, first, last) <= result <= sampled.size

  sampled.count(trail => has_between(trail, first, last))
}

// The samples in which a line or a loop was running, and those in which it was running or calling.
pub data Hits { own: Int, total: Int }

pub spec fn Hits.is_of(self, sampled: [Trail], first: Int, last: Int) -> Bool {
  @own == own_between(sampled, first, last) and @total == total_between(sampled, first, last)
}

// One for each address, and one for each of the program's loops.
pub data ProgramHits { lines: List<Hits>, loops: List<Hits> }

pub spec fn ProgramHits.are_of(self, loops: [Loop], sampled: [Trail]) -> Bool {
  @loops.size == loops.size
    and every address, hits in @lines { hits.is_of(sampled, address, address) }
    and every at, hits in @loops { hits.is_of(sampled, loops[at].first, loops[at].last) }
}

// A sample is credited to its running line at once. A line that's calling is credited when its
// outermost call ends, with all the samples since that began, so a call that lasts costs nothing.
pub type LineCounter {
  pub readonly calls: OpenCalls,

  // For each address, the samples that its line has been credited with.
  owns: List<Int>,
  totals: List<Int>,

  // For each address that's calling, the number of samples before its outermost call began.
  calling_since: List<Int>,

  // A sample can be in several of a loop's lines, but counts once in the loop. So a loop's total is
  // the sum of its lines' totals, less these repeats.
  repeats: LoopSums,

  samples: Size = 0,
  pub readonly sampled: ProofOnly<List<Trail>> = proof_only([]),
}
  claim @owns.size == @totals.size and @calling_since.size == @totals.size
  claim @calls.loops == @repeats.loops

pub spec fn LineCounter.is_for(self, loops: [Loop], code_size: Int) -> Bool {
  @repeats.loops == loops and @totals.size == code_size
}

// The samples that a stretch of code will be credited with when its calls end.
spec fn LineCounter.owed_to(self, first: Int, last: Int) -> Int {
  outermost = outermost_between(@calls.addresses, first, last) else return 0
  @samples - (@calling_since.get(outermost) else 0)
}

spec fn outermost_between(calls: [Int], first: Int, last: Int) -> Int? {
  claim (result is not none) == has_between(calls, first, last)
  claim if result is some(found) { first <= found <= last and calls.has(found) }

  innermost = try calls.last()
  if outermost_between(calls[..calls.size - 1], first, last) is some(outer) { return outer }
  if first <= innermost <= last { innermost } else { none }
}

// What a total would be if every call ended now.
spec fn LineCounter.line_total(self, address: Int) -> Int {
  (@totals.get(address) else 0) + @owed_to(address, address)
}

spec fn LineCounter.loop_total(self, at: Int) -> Int {
  each = @repeats.loops.get(at) else return 0
  @loop_credit(at) + @owed_to(each.first, each.last)
}

// All that a loop has been credited with so far.
spec fn LineCounter.loop_credit(self, at: Int) -> Int {
  each = @repeats.loops.get(at) else return 0
  sum_between(@totals, each.first, each.last) - @repeats.sum_for(at)
}

spec fn sum_between(amounts: [Int], first: Int, last: Int) -> Int {
  amount = amounts.last() else return 0
  at = amounts.size - 1
  sum_between(amounts[..at], first, last) + if first <= at <= last { amount } else { 0 }
}

// Whether the counts are what you'd get by going through the samples one by one.
pub spec fn LineCounter.is_right(self) -> Bool {
  every address, own in @owns {
    own == own_between(@sampled, address, address)
      and @line_total(address) == total_between(@sampled, address, address)
  }
    and every at, each in @repeats.loops {
      @loop_total(at) == total_between(@sampled, each.first, each.last)
    }
}

spec fn LineCounter.has_samples_of(self, other: LineCounter) -> Bool {
  @is_for(other.repeats.loops, other.totals.size)
    and @samples == other.samples
    and @sampled == other.sampled
}

pub fn LineCounter.new(loops: [Loop], code_size: Size) -> LineCounter {
  claim result.is_for(loops, code_size) and result.is_right()
  claim result.sampled.is_empty() and result.calls.addresses.is_empty()

  LineCounter {
    calls: OpenCalls(loops, code_size),
    owns: List.filled(code_size, 0),
    totals: List.filled(code_size, 0),
    calling_since: List.filled(code_size, 0),
    repeats: LoopSums(loops, code_size),
  }
}

// Adds a sample of the instruction at `address`. The first `kept` return addresses have to be the
// same as in the previous sample. They aren't looked at again, so a sample only takes a step for
// each of the other calls, in this stack and in that one.
pub fn LineCounter.record(edit self, return_addresses: [u32], kept: Size, address: Int) {
  spec calls = return_addresses.map(next => Int(next) - 1)

  require kept <= return_addresses.size
  proved require @is_right(), @calls.addresses.first_items(kept).is_prefix_of(calls)
  claim @is_right() and @is_for(old @repeats.loops, old @totals.size)
  claim @sampled == old @sampled + [calls + [address]] and @calls.addresses == calls

  if kept < @calls.addresses.size { @leave_to(kept) }  // Many samples have no call to end.
  for depth in @calls.addresses.size..return_addresses.size {
    invariant @is_right() and @has_samples_of(old self) and @calls.addresses == calls[..depth]

    @enter(Int(return_addresses[depth]) - 1)
  }

  prove @calls.addresses == calls
  @owns[address] += 1
  if not @calls.has(address) { @credit(address, 1) }
  @samples += 1
  @sampled = proof_only(@sampled + [@calls.addresses + [address]])
}

pub fn LineCounter.finish(edit self) -> ProgramHits {
  proved require @is_right()
  claim result.lines.size == old @totals.size
  claim result.are_of(old @repeats.loops, old @sampled)

  @leave_to(0)

  owns = sum_in_each(@repeats.loops, @owns)
  line_totals = sum_in_each(@repeats.loops, @totals)
  prove every each in @repeats.loops {
    sum_between(@owns, each.first, each.last) == own_between(@sampled, each.first, each.last)
  } by {
    owns_add_up(@owns, @sampled, each.first, each.last)
  }

  repeats = @repeats.finish()
  ProgramHits {
    lines: List.filled_by(@owns.size, at => Hits { own: @owns[at], total: @totals[at] }),
    loops: List.filled_by(repeats.size, at => Hits {
      own: owns[at],
      total: line_totals[at] - repeats[at],
    }),
  }
}

// Returns, for each loop, the sum of its lines' amounts. Many loops may have the same lines, so
// this goes by running sums.
fn sum_in_each(loops: [Loop], amounts: [Int]) -> List<Int> {
  require every each in loops { each.first <= each.last < amounts.size }
  claim result.size == loops.size
  claim every at, each in loops { result[at] == sum_between(amounts, each.first, each.last) }

  var sum_before: List<Int> = [0]
  for address, amount in amounts {
    invariant sum_before.size == address + 1
    invariant every each in loops {
      sum_between(amounts[..address], each.first, each.last)
        == sum_before[min(each.last + 1, address)] - sum_before[min(each.first, address)]
    }

    sum_before.push(sum_before[address] + amount)
  }

  loops.map(each => sum_before[each.last + 1] - sum_before[each.first])
}

fn LineCounter.enter(edit self, address: Int) {
  proved require @is_right()
  claim @is_right()
    and @has_samples_of(old self)
    and @calls.addresses == old @calls.addresses + [address]

  if not @calls.has(address) { @calling_since[address] = @samples }
  @calls.push(address)
}

fn LineCounter.leave(edit self) {
  proved require @is_right(), not @calls.addresses.is_empty()
  claim @is_right()
    and @has_samples_of(old self)
    and @calls.addresses == (old @calls.addresses)[..old @calls.addresses.size - 1]

  address = @calls.pop()
  if not @calls.has(address) { @credit(address, @samples - @calling_since[address]) }
}

fn LineCounter.leave_to(edit self, depth: Size) {
  proved require @is_right()
  claim @is_right()
    and @has_samples_of(old self)
    and @calls.addresses == (old @calls.addresses).first_items(depth)

  while @calls.addresses.size > depth { @leave() }
}

// Adds to the total of a line that isn't calling, and to those of the loops around it. A loop that
// has a call in progress is left out, since it will get these samples when that call ends.
inline fn LineCounter.credit(edit self, address: Int, samples: Int) {
  proved require not @calls.addresses.has(address)
  claim @has_samples_of(old self) and @calls.addresses == old @calls.addresses
  claim @owns == old @owns and @calling_since == old @calling_since
  claim every other, total in @totals {
    total == (old @totals)[other] + if other == address { samples } else { 0 }
  }

  claim every at, each in @repeats.loops {
    is_new =
      has_span(each, address, address) and not has_between(@calls.addresses, each.first, each.last)
    @loop_credit(at) == (old self).loop_credit(at) + if is_new { samples } else { 0 }
  }

  @totals[address] += samples
  prove every each in @repeats.loops {
    sum_between(@totals, each.first, each.last)
      == sum_between(old @totals, each.first, each.last)
        + if has_span(each, address, address) { samples } else { 0 }
  }

  // That has added to every loop around it. Only in a recursion can one have a call in progress.
  if not @calls.may_share_loop_with(address) { return }

  // A loop that has this address and a call in progress has the nearest call on one side.
  // So these samples are repeats in the loops that have either, but only once if they have both.
  (lower, higher) = @calls.neighbors_of(address)
  if lower is some(first) { @repeats.add(first, address, samples) }
  if higher is some(last) { @repeats.add(address, last, samples) }
  if lower is some(first) and higher is some(last) { @repeats.add(first, last, -samples) }
}
