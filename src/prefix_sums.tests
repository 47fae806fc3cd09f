type Count = Int where 1 <= it <= 70

test "the sums agree with a plain list" (size: Count, changes: List<(u8, i16)>) {
  var sums = PrefixSums(size), plain = List.filled(size, 0)
  for (choice, amount) in changes {
    position = Int(choice) % size
    sums.add(position, amount)
    plain[position] += amount
  }

  for position in 0..size { expect sums.through(position) == plain[..position + 1].sum() }
}
