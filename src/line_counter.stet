// Counts each line's samples while a program runs. It keeps no stack but the latest. A function
// that calls itself from two lines can reach a new chain of lines in every sample, so a tree of
// those would never stop growing.

// The samples in which a line was running, and those in which it was running or calling.
pub data Tally { own: Int = 0, total: Int = 0 }

// A total loses the samples so far when its line starts calling, and gains the samples so far when
// it stops, which leaves it with those in between. Calls that are nested in that one add nothing.
pub type LineCounter {
  // The address of each call that's in progress, with the outermost first.
  calls: List<Int> = [],

  // For each address, how many times it's in `calls`, and its line's samples.
  open_calls: List<u32>,
  lines: List<Tally>,

  samples: Size = 0,
}

pub fn LineCounter.new(code_size: Size) -> LineCounter {
  LineCounter {
    open_calls: List.filled(code_size, u32(0)),
    lines: List.filled(code_size, Tally {}),
  }
}

// Adds a sample of the instruction at `address`. The first `kept` return addresses have to be the
// same as in the previous sample. They aren't looked at again, so depth costs nothing.
pub fn LineCounter.record(edit self, return_addresses: [u32], kept: Size, address: Int) {
  require kept <= return_addresses.size

  @leave_to(kept)
  for depth in @calls.size..return_addresses.size { @enter(Int(return_addresses[depth]) - 1) }

  @lines[address].own += 1
  @credit(address, 1)
  @samples += 1
}

// Returns the tally for each address.
pub fn LineCounter.finish(edit self) -> List<Tally> {
  @leave_to(0)
  @lines
}

fn LineCounter.enter(edit self, address: Int) {
  @credit(address, -@samples)
  @calls.push(address)
  @open_calls[address] += 1
}

fn LineCounter.leave(edit self) {
  address = @calls.pop() else panic("only a call that was entered is left")
  @open_calls[address] -= 1
  @credit(address, @samples)
}

fn LineCounter.leave_to(edit self, depth: Size) {
  while @calls.size > depth { @leave() }
}

// Adds to the total of the line at this address, unless a call in progress is counting for it.
fn LineCounter.credit(edit self, address: Int, samples: Int) {
  if @open_calls[address] == 0 { @lines[address].total += samples }
}
