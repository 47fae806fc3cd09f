// With so few addresses, generated stacks often have one of them many times.
const code_size = 6
type Address = Int where 0 <= it < code_size
type Step = call(Address) | back | sample(Address)

// Returns the counter, and for each sample the addresses of its calls and its instruction.
fn follow(take counter: LineCounter, steps: [Step]) -> (LineCounter, List<List<Int>>) {
  var return_addresses = List<u32>(), kept: Size = 0, sampled = List<List<Int>>()
  for step in steps {
    match step {
      :call(address) => return_addresses.push(u32(address + 1))
      :back => {
        _ = return_addresses.pop()
        kept = min(kept, return_addresses.size)
      }
      :sample(address) => {
        counter.record(return_addresses, kept, address)
        sampled.push(return_addresses.map(next => Int(next) - 1) + [address])
        kept = return_addresses.size
      }
    }
  }

  (counter, sampled)
}

test "a line that's calling twice over, and running too, counts that sample once" {
  steps: List<Step> = [:sample(0), :call(2), :call(2), :sample(2), :back, :sample(1), :sample(1)]
  var counter = follow(LineCounter([], 3), steps).0
  expect counter.finish().lines
    == [Hits { own: 1, total: 1 }, Hits { own: 2, total: 2 }, Hits { own: 1, total: 3 }]
}

test "the hits agree with a plain list of every sample" (
  ends: List<(Address, Address)>,
  steps: List<Step>,
) {
  loops = ends
    .map(((a, b)) => Loop { label: "top", line_number: 1, first: min(a, b), last: max(a, b) })
    .sorted_by(made => made.first)
  (followed, sampled) = follow(LineCounter(loops, code_size), steps)
  var counter = followed
  counted = counter.finish()
  expect counted.lines.size == code_size and counted.loops.size == loops.size
  for at, hits in counted.loops {
    (first, last) = (loops[at].first, loops[at].last)
    expect hits.own == sampled.count(trail => first <= trail[trail.size - 1] <= last)
    expect hits.total == sampled.count(trail => trail.any(address => first <= address <= last))
  }

  for address, hits in counted.lines {
    expect hits.own == sampled.count(trail => trail.last() == address)
    expect hits.total == sampled.count(trail => trail.has(address))
  }
}

test "every loop counts a sample once, wherever three calls and the running line are" {
  var loops = List<Loop>()
  for first in 0..4 {
    for last in first..4 {
      loops.push(Loop { label: "top", line_number: 1, first, last })
    }
  }

  trail: List<Address> = [each(0..4), each(0..4), each(0..4), each(0..4)]
  steps: List<Step> = [:call(trail[0]), :call(trail[1]), :call(trail[2]), :sample(trail[3])]
  var counter = follow(LineCounter(loops, 4), steps + steps[3..]).0
  for at, hits in counter.finish().loops {
    is_hit = trail.any(address => loops[at].first <= address <= loops[at].last)
    expect hits.total == if is_hit { 2 } else { 0 }
  }
}
