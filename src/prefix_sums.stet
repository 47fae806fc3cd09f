// A row of numbers, in which changing one and adding up the first few both take log n steps.

// This is a Fenwick tree. The item at `i` is the sum of the numbers from `i & (i + 1)` to `i`.
pub type PrefixSums { blocks: List<Int> }

pub spec fn PrefixSums.size(self) -> Int { @blocks.size }

// The sum of the numbers as far as this position, including it.
pub spec fn PrefixSums.sum_to(self, position: Int) -> Int {
  decreases position + 1

  if not 0 <= position < @blocks.size { return 0 }
  @blocks[position] + @sum_to((position & (position + 1)) - 1)
}

spec fn is_in_block(position: Int, block: Int) -> Bool {
  (block & (block + 1)) <= position <= block
}

// The numbers start at 0.
pub fn PrefixSums.new(size: Size) -> PrefixSums {
  claim result.size() == size and every last in 0..size { result.sum_to(last) == 0 }

  sums = PrefixSums { blocks: List.filled(size, 0) }
  prove every last in 0..size { sums.sum_to(last) == 0 } by { zeros_add_up(sums, last) }
  sums
}

pub fn PrefixSums.add(edit self, position: Size, amount: Int) {
  require position < @blocks.size
  claim @size() == (old self).size()
  claim every last in 0..@size() {
    @sum_to(last) == (old self).sum_to(last) + if position <= last { amount } else { 0 }
  }

  var i: Int = position
  while i < @blocks.size {
    invariant @blocks.size == old @blocks.size and 0 <= i and is_in_block(position, i)
    invariant every block in 0..@blocks.size {
      @blocks[block]
        == (old @blocks)[block]
          + if block < i and is_in_block(position, block) { amount } else { 0 }
    }

    @blocks[i] += amount
    i |= i + 1  // This is the next block that has the position.
  }

  // The blocks that a sum reads don't overlap and leave no gap, so just one has the changed number.
  prove every last in 0..@size() {
    @sum_to(last) == (old self).sum_to(last) + if position <= last { amount } else { 0 }
  }
}

// Adds up the numbers as far as this position, including it.
pub fn PrefixSums.through(self, position: Size) -> Int {
  claim result == @sum_to(position)

  var sum = 0, i: Int = position
  while i >= 0 {
    sum += @blocks[i]
    i = (i & (i + 1)) - 1
  }

  sum
}

proof fn zeros_add_up(sums: PrefixSums, last: Int) {
  require every block in sums.blocks { block == 0 }
  claim sums.sum_to(last) == 0
  decreases last + 1

  if 0 <= last < sums.blocks.size { zeros_add_up(sums, (last & (last + 1)) - 1) }
}
