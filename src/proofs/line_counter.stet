// Why adding to one line's total adds as much to each stretch of lines that has it, and to no
// other.
part of line_counter

proof fn sum_after_adding(
  before: [Int],
  after: [Int],
  address: Int,
  amount: Int,
  first: Int,
  last: Int,
) {
  require before.size == after.size
  require every at in 0..after.size {
    after[at] == before[at] + if at == address { amount } else { 0 }
  }

  claim sum_between(after, first, last)
    == sum_between(before, first, last)
      + if first <= address <= last and 0 <= address < after.size { amount } else { 0 }

  if after.size > 0 {
    sum_after_adding(
      before[..after.size - 1],
      after[..after.size - 1],
      address,
      amount,
      first,
      last,
    )
  }
}
