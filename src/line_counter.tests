// With so few addresses, generated stacks often have one of them many times.
const code_size = 6
type Address = Int where 0 <= it < code_size
type Step = call(Address) | back | sample(Address)

// Returns the counter, and for each sample the addresses of its calls and its instruction.
fn follow(take counter: LineCounter, steps: [Step]) -> (LineCounter, List<List<Int>>) {
  var return_addresses = List<u32>(), kept: Size = 0, sampled = List<List<Int>>()
  for step in steps {
    match step {
      :call(address) => return_addresses.push(u32(address + 1))
      :back => {
        _ = return_addresses.pop()
        kept = min(kept, return_addresses.size)
      }
      :sample(address) => {
        counter.record(return_addresses, kept, address)
        sampled.push(return_addresses.map(next => Int(next) - 1) + [address])
        kept = return_addresses.size
      }
    }
  }

  (counter, sampled)
}

test "a line that's calling twice over, and running too, counts that sample once" {
  steps: List<Step> = [:sample(0), :call(2), :call(2), :sample(2), :back, :sample(1), :sample(1)]
  var counter = follow(LineCounter(3), steps).0
  expect counter.finish()
    == [Tally { own: 1, total: 1 }, Tally { own: 2, total: 2 }, Tally { own: 1, total: 3 }]
}

test "the tallies agree with a plain list of every sample" (steps: List<Step>) {
  (followed, sampled) = follow(LineCounter(code_size), steps)
  var counter = followed
  for address, tally in counter.finish() {
    expect tally.own == sampled.count(trail => trail.last() == address)
    expect tally.total == sampled.count(trail => trail.has(address))
  }
}
