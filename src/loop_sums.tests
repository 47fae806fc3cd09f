const code_size = 9
type Address = Int where 0 <= it < code_size

fn loop_between(a: Address, b: Address) -> Loop {
  Loop { label: "top", line_number: 1, first: min(a, b), last: max(a, b) }
}

test "each loop gets the amounts of the spans inside it" (
  ends: List<(Address, Address)>,
  amounts: List<(Address, Address, i16)>,
) {
  loops = ends.map(((a, b)) => loop_between(a, b)).sorted_by(made => made.first)
  var sums = LoopSums(loops, code_size), plain = List.filled(loops.size, 0)
  for (a, b, amount) in amounts {
    sums.add(min(a, b), max(a, b), amount)
    for at, around in loops {
      if around.first <= a <= around.last and around.first <= b <= around.last {
        plain[at] += amount
      }
    }
  }

  expect sums.finish() == plain
}

// There are 45 spans, of which 6 are in the inner loop.
test "no more spans wait than the program has instructions, and none is lost between batches" {
  loops = [loop_between(0, 8), loop_between(3, 5)]
  var sums = LoopSums(loops, code_size)
  for last in 0..code_size {
    for first in 0..=last {
      sums.add(first, last, 1)
      expect sums.pending.size <= code_size
    }
  }

  expect sums.finish() == [45, 6]
}
