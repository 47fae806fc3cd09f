// How the sums over a stretch of lines follow from each line's counts.
part of line_counter

// A stretch's own samples are the sum of its lines'.
proof fn owns_add_up(owns: [Int], sampled: [Trail], first: Int, last: Int) {
  require every address, own in owns { own == own_between(sampled, address, address) }
  require first >= 0
  claim sum_between(owns, first, last) == own_between(sampled, first, min(last, owns.size - 1))

  if owns.size > 0 { owns_add_up(owns[..owns.size - 1], sampled, first, last) }
}
