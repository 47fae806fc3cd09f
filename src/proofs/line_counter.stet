// How the sums over a stretch of lines follow from each line's counts.
part of line_counter

// A stretch's own samples are the sum of its lines'.
proof fn owns_add_up(owns: [Int], sampled: [Trail], first: Int, last: Int) {
  require every address, own in owns { own == own_between(sampled, address, address) }
  require first >= 0
  claim sum_between(owns, first, last) == own_between(sampled, first, min(last, owns.size - 1))

  if owns.size > 0 { owns_add_up(owns[..owns.size - 1], sampled, first, last) }
}

// Adding to one line's total adds as much to each stretch that has it, and to no other.
proof fn sum_after_adding(
  before: [Int],
  after: [Int],
  address: Int,
  amount: Int,
  first: Int,
  last: Int,
) {
  require before.size == after.size
  require every at in 0..after.size {
    after[at] == before[at] + if at == address { amount } else { 0 }
  }

  claim sum_between(after, first, last)
    == sum_between(before, first, last)
      + if first <= address <= last and 0 <= address < after.size { amount } else { 0 }

  if after.size > 0 {
    sum_after_adding(
      before[..after.size - 1],
      after[..after.size - 1],
      address,
      amount,
      first,
      last,
    )
  }
}
