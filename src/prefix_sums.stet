// A row of numbers, in which changing one and adding up the first few both take log n steps.

// This is a Fenwick tree. The item at `i` is the sum of the numbers from `i & (i + 1)` to `i`.
pub type PrefixSums { blocks: List<Int> }

pub spec fn PrefixSums.size(self) -> Int { @blocks.size }

// The sum of the numbers as far as this position, including it.
pub spec fn PrefixSums.sum_to(self, position: Int) -> Int {
  decreases position + 1

  if not 0 <= position < @blocks.size { return 0 }
  @blocks[position] + @sum_to((position & (position + 1)) - 1)
}

spec fn is_in_block(position: Int, block: Int) -> Bool {
  (block & (block + 1)) <= position <= block
}

// The numbers start at 0.
pub fn PrefixSums.new(size: Size) -> PrefixSums {
  claim result.size() == size and every last in 0..size { result.sum_to(last) == 0 }

  sums = PrefixSums { blocks: List.filled(size, 0) }
  prove every last in 0..size { sums.sum_to(last) == 0 } by { zeros_add_up(sums, last) }
  sums
}

pub fn PrefixSums.add(edit self, position: Size, amount: Int) {
  require position < @blocks.size
  claim @size() == (old self).size()
  claim every last in 0..@size() {
    @sum_to(last) == (old self).sum_to(last) + if position <= last { amount } else { 0 }
  }

  var i: Int = position
  while i < @blocks.size {
    invariant @blocks.size == old @blocks.size and 0 <= i and is_in_block(position, i)
    invariant every block in 0..@blocks.size {
      @blocks[block]
        == (old @blocks)[block]
          + if block < i and is_in_block(position, block) { amount } else { 0 }
    }

    proof next_block(position, i, i)
    prove every block in i + 1..min(i | (i + 1), @blocks.size) {
      not is_in_block(position, block)
    } by {
      next_block(position, i, block)
    }

    @blocks[i] += amount
    i |= i + 1
  }

  prove every last in 0..@size() {
    @sum_to(last) == (old self).sum_to(last) + if position <= last { amount } else { 0 }
  } by {
    blocks_add_up(old self, self, position, amount, last)
  }
}

// Adds up the numbers as far as this position, including it.
pub fn PrefixSums.through(self, position: Size) -> Int {
  claim result == @sum_to(position)

  var sum = 0, i: Int = position
  while i >= 0 {
    invariant sum + @sum_to(i) == @sum_to(position)

    sum += @blocks[i]
    i = (i & (i + 1)) - 1
  }

  sum
}

// Setting a block's lowest clear bit gives the next block that has the same position.
proof fn next_block(position: Size, block: Size, other: Size) {
  require is_in_block(position, block)
  claim is_in_block(position, block | (block + 1)) and block < (block | (block + 1)) by bits
  claim if block < other < (block | (block + 1)) { not is_in_block(position, other) } by bits
}

proof fn zeros_add_up(sums: PrefixSums, last: Int) {
  require every block in sums.blocks { block == 0 }
  claim sums.sum_to(last) == 0
  decreases last + 1

  if 0 <= last < sums.blocks.size { zeros_add_up(sums, (last & (last + 1)) - 1) }
}

// The blocks that a sum reads don't overlap and leave no gap, so just one has the changed number.
proof fn blocks_add_up(
  before: PrefixSums,
  after: PrefixSums,
  position: Size,
  amount: Int,
  last: Int,
) {
  require after.blocks.size == before.blocks.size, last < after.blocks.size
  require every block in 0..after.blocks.size {
    after.blocks[block]
      == before.blocks[block] + if is_in_block(position, block) { amount } else { 0 }
  }

  claim after.sum_to(last) == before.sum_to(last) + if position <= last { amount } else { 0 }
  decreases last + 1

  if last >= 0 {
    blocks_add_up(before, after, position, amount, (last & (last + 1)) - 1)
  }
}
