// Counts the samples of each line and loop while a program runs. It keeps no stack but the latest.
// A function that calls itself from two lines can reach a new chain of lines in every sample, so a
// tree of those would never stop growing.
import sorted { SortedMap }
import ./loop_sums { LoopSums }
import ./program { Loop }

// The samples in which a line or a loop was running, and those in which it was running or calling.
pub data Tally { own: Int = 0, total: Int = 0 }

// One for each address, and one for each of the program's loops.
pub data Tallies { lines: List<Tally>, loops: List<Tally> }

// A total loses the samples so far when its line or loop starts calling, and gains the samples so
// far when it stops, which leaves it with those in between. Calls nested in that one add nothing.
pub type LineCounter {
  // The address of each call that's in progress, with the outermost first.
  calls: List<Int> = [],

  // For each address, how many times it's in `calls`, and its line's samples.
  open_calls: List<u32>,
  lines: List<Tally>,

  // Those addresses in `calls` that are in a loop.
  calls_in_loops: SortedMap<Int, ()>,
  loop_totals: LoopSums,

  samples: Size = 0,
}

pub fn LineCounter.new(loops: [Loop], code_size: Size) -> LineCounter {
  LineCounter {
    open_calls: List.filled(code_size, u32(0)),
    lines: List.filled(code_size, Tally {}),
    calls_in_loops: SortedMap.new(),
    loop_totals: LoopSums(loops, code_size),
  }
}

// Adds a sample of the instruction at `address`. The first `kept` return addresses have to be the
// same as in the previous sample. They aren't looked at again, so depth costs nothing.
pub fn LineCounter.record(edit self, return_addresses: [u32], kept: Size, address: Int) {
  require kept <= return_addresses.size

  @leave_to(kept)
  for depth in @calls.size..return_addresses.size { @enter(Int(return_addresses[depth]) - 1) }

  @lines[address].own += 1
  @credit(address, 1)
  @samples += 1
}

pub fn LineCounter.finish(edit self) -> Tallies {
  @leave_to(0)

  var loop_owns = LoopSums(@loop_totals.loops, @lines.size)
  for address, line in @lines { loop_owns.add(address, address, line.own) }

  (own, total) = (loop_owns.finish(), @loop_totals.finish())
  loops = List.filled_by(own.size, at => Tally { own: own[at], total: total[at] })
  Tallies { lines: @lines, loops }
}

fn LineCounter.enter(edit self, address: Int) {
  @credit(address, -@samples)
  @calls.push(address)
  @open_calls[address] += 1
  if @is_in_loop(address) { _ = @calls_in_loops.put(address, ()) }
}

fn LineCounter.leave(edit self) {
  address = @calls.pop() else panic("only a call that was entered is left")
  @open_calls[address] -= 1
  if @open_calls[address] == 0 and @is_in_loop(address) { _ = @calls_in_loops.remove(address) }
  @credit(address, @samples)
}

fn LineCounter.leave_to(edit self, depth: Size) {
  while @calls.size > depth { @leave() }
}

fn LineCounter.is_in_loop(self, address: Int) -> Bool {
  @loop_totals.has_loop_around(address, address)
}

// Adds to the totals of the line at this address and the loops around it, apart from those that a
// call in progress is already counting for.
fn LineCounter.credit(edit self, address: Int, samples: Int) {
  if @open_calls[address] > 0 { return }
  @lines[address].total += samples
  if not @is_in_loop(address) { return }

  // A loop that has this address and a call in progress has the nearest call above or below it.
  // So take the samples back from the loops that have either, but only once if they have both.
  above = @calls_in_loops.iter().less_than(address).descending().first()?.key
  below = @calls_in_loops.iter().greater_than(address).first()?.key
  @loop_totals.add(address, address, samples)
  if above is some(first) { @loop_totals.add(first, address, -samples) }
  if below is some(last) { @loop_totals.add(address, last, -samples) }
  if above is some(first) and below is some(last) { @loop_totals.add(first, last, samples) }
}
