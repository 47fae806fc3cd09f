// A set of addresses. Adding one, removing one and finding the nearest usually take one step, and
// at most four in a program of 16 million instructions.

// A row of bits, 64 to a word.
type Level = List<u64>
type Bit = Int where 0 <= it < 64

// The first level has a bit for each address. Each of the others has a bit for each word of the one
// before, which is set unless that word is 0. The last has just one word.
pub type AddressSet { levels: List<Level> }
  claim @levels.size > 0 and @levels[@levels.size - 1].size == 1
  claim every i in 1..@levels.size { summarizes(@levels[i], @levels[i - 1]) }

spec fn is_set(level: [u64], at: Int) -> Bool {
  0 <= at < 64 * level.size and has_bit(level[at / 64], at % 64)
}

spec fn is_used(level: [u64], index: Int) -> Bool { 0 <= index < level.size and level[index] != 0 }

spec fn summarizes(summary: [u64], level: [u64]) -> Bool {
  every index: Int { is_set(summary, index) == is_used(level, index) }
}

pub spec fn AddressSet.has(self, address: Int) -> Bool { is_set(@levels.first() else [], address) }

// Makes an empty set for the addresses less than `size`.
pub fn AddressSet.new(size: Size) -> AddressSet {
  claim every address: Int { not result.has(address) }

  var levels = List<Level>(), bits: Size = size
  loop {
    words = bits / 64 + 1
    levels.push(List.filled(words, u64(0)))
    if words == 1 { return AddressSet { levels } }
    bits = words
  }
}

// Adds or removes an address.
pub inline fn AddressSet.put(edit self, address: Size, is_member: Bool) {
  claim every other: Int {
    @has(other) == if other == address { is_member } else { (old self).has(other) }
  }

  var at = address
  for height in 0..@levels.size {
    invariant height > 0 or at == address
    invariant height == 0 or every other: Int {
      is_set(@levels[0], other) == if other == address { is_member } else { (old self).has(other) }
    }

    // Only this level's bit `at` is out of date.
    invariant height == 0 or every index: Int {
      is_used(@levels[height - 1], index)
        == if index == at { is_member } else { is_used((old @levels)[height - 1], index) }
    }

    if not put_bit(edit @levels[height], at, is_member) { return }
    at /= 64
  }
}

// Returns true if the next level's bit for this word has to get the same value.
inline fn put_bit(edit level: Level, at: Size, value: Bool) -> Bool {
  claim level.size == old level.size
  claim every other: Int {
    is_set(level, other) == if other == at { value } else { is_set(old level, other) }
  }

  claim every index: Int {
    is_used(level, index)
      == if result and index == at / 64 { value } else { is_used(old level, index) }
  }

  edit word = level[at / 64]
  was_empty = word == 0
  word = with_bit(word, at % 64, value)
  if value { was_empty } else { word == 0 }
}

pub fn AddressSet.last_before(self, address: Size) -> Size? {
  claim if result is some(found) { found < address and @has(found) }
  claim every other: Int {
    if other < address and @has(other) { result is some(found) and other <= found }
  }

  @last_in_level(0, address)
}

pub fn AddressSet.first_after(self, address: Size) -> Size? {
  claim if result is some(found) { found > address and @has(found) }
  claim every other: Int {
    if other > address and @has(other) { result is some(found) and other >= found }
  }

  @first_in_level(0, address)
}

// Looks in the word that has `at`, or else in the one that the next level finds.
fn AddressSet.last_in_level(self, height: Size, at: Size) -> Size? {
  proved require height < @levels.size
  claim if result is some(found) { found < at and is_set(@levels[height], found) }
  claim every other: Int {
    if other < at and is_set(@levels[height], other) { result is some(found) and other <= found }
  }

  level = @levels[height]
  near = lower_bits(level[at / 64], at % 64)
  if near != 0 { return at / 64 * 64 + highest_bit(near) }
  if level.size == 1 { return none }

  index = @last_in_level(height + 1, at / 64)
  prove every other: Int {
    if is_set(level, other) { is_set(@levels[height + 1], other / 64) }
  }

  index.map(found => found * 64 + highest_bit(level[found]))
}

fn AddressSet.first_in_level(self, height: Size, at: Size) -> Size? {
  proved require height < @levels.size
  claim if result is some(found) { found > at and is_set(@levels[height], found) }
  claim every other: Int {
    if other > at and is_set(@levels[height], other) { result is some(found) and other >= found }
  }

  level = @levels[height]
  near = higher_bits(level[at / 64], at % 64)
  if near != 0 { return at / 64 * 64 + lowest_bit(near) }
  if level.size == 1 { return none }

  index = @first_in_level(height + 1, at / 64)
  prove every other: Int {
    if is_set(level, other) { is_set(@levels[height + 1], other / 64) }
  }

  index.map(found => found * 64 + lowest_bit(level[found]))
}

inline fn with_bit(word: u64, bit: Bit, value: Bool) -> u64 {
  claim every k in 0..64 {
    has_bit(result, k) == if k == bit { value } else { has_bit(word, k) }
  }

  claim if value { result != 0 } else { result <= word }

  if value { word | (u64(1) << bit) } else { word & ~(u64(1) << bit) }
}

inline fn lower_bits(word: u64, bit: Bit) -> u64 {
  claim every k in 0..64 { has_bit(result, k) == (k < bit and has_bit(word, k)) }

  word & ((u64(1) << bit) - 1)
}

inline fn higher_bits(word: u64, bit: Bit) -> u64 {
  claim every k in 0..64 { has_bit(result, k) == (k > bit and has_bit(word, k)) }

  word & (~u64(1) <<% bit)
}

inline fn highest_bit(word: u64) -> Bit {
  require word != 0
  claim has_bit(word, result) and every k in 0..64 { k <= result or not has_bit(word, k) }

  63 - word.leading_zeros()
}

inline fn lowest_bit(word: u64) -> Bit {
  require word != 0
  claim has_bit(word, result) and every k in 0..64 { k >= result or not has_bit(word, k) }

  word.trailing_zeros()
}
