// A row of numbers, in which changing one and adding up the first few both take log n steps.

// This is a Fenwick tree. The item at `i` is the sum of the numbers from `i & (i + 1)` to `i`.
pub type PrefixSums { blocks: List<Int> }

// The numbers start at 0.
pub fn PrefixSums.new(size: Size) -> PrefixSums { PrefixSums { blocks: List.filled(size, 0) } }

pub fn PrefixSums.add(edit self, position: Size, amount: Int) {
  require position < @blocks.size

  var i: Int = position
  while i < @blocks.size {
    @blocks[i] += amount
    i |= i + 1
  }
}

// Adds up the numbers as far as this position, including it.
pub fn PrefixSums.through(self, position: Size) -> Int {
  var sum = 0, i: Int = position
  while i >= 0 {
    sum += @blocks[i]
    i = (i & (i + 1)) - 1
  }

  sum
}
