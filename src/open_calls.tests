// Two overlapping loops make one nest of 1 to 4, and the loop that only touches them is another.
test "a call may share a loop with just the addresses in its nest" {
  spans: List<(Size, Size)> = [(1, 3), (3, 4), (5, 6)]
  loops = spans.map(((first, last)) => Loop { label: "top", line_number: 1, first, last })
  nests = [0, 1, 1, 1, 1, 5, 5, 7]
  call = each(0..8)
  var calls = OpenCalls(loops, 8)
  calls.push(call)
  for address in 0..8 {
    expect calls.may_share_loop_with(address) == (nests[address] == nests[call])
  }

  expect calls.pop() == call
  expect not calls.may_share_loop_with(call)
}

test "a line that recurses is calling until its outermost call ends" {
  var calls = OpenCalls([], 8)
  for address in [2, 6, 2] { calls.push(address) }
  expect calls.pop() == 2
  expect calls.has(2) and calls.neighbors_of(4) == (some(2), some(6))
  expect calls.pop() == 6
  expect calls.pop() == 2
  expect not calls.has(2) and calls.neighbors_of(4) is (none, none)
}
