// Sets of positions as bit vectors. The position with index i is bit i % 64 of word i / 64.

pub const word_bits = 64

// A set with a word for every 64 positions of its table.
pub type Dense = List<u64>

// 64 words. On a board of 64 squares, that's every placement of the last two pieces.
pub type Block = [u64; 64]
pub const block_words = 64

pub data Chunk { word: Size, bits: u64 }

// A set that lists only its words that aren't zero, in order. Most sets in a search are narrow.
pub type Sparse = List<Chunk>

// Returns the positions whose cells pass a test.
pub inline fn select(cells: [u8], is_wanted: fn(u8) -> Bool) -> Dense {
  cells.chunks(word_bits).map(chunk => {
    var bits = u64(0)
    for lane, cell in chunk { bits |= u64(Int(is_wanted(cell))) << lane }
    bits
  })
}

// Returns the set whose words are `bits_at(0)` and so on.
pub inline fn sparse(words: Size, bits_at: fn(Size) -> u64) -> Sparse {
  var set = Sparse()
  for word in 0..words {
    bits = bits_at(word)
    if bits != 0 { set.push(Chunk { word, bits }) }
  }

  set
}

pub simd fn count(set: [Chunk]) -> Size {
  var total = 0
  for chunk in set { total += chunk.bits.count_ones() }
  total
}

// Calls visit with the index of each of a chunk's positions, in order.
pub inline fn Chunk.each_index(self, visit: fn(Size)) {
  var rest = @bits
  while rest != 0 {
    visit(@word * word_bits + rest.trailing_zeros())
    rest &= rest - 1
  }
}

// Returns the word in which bit k is `is_set(k)`.
pub inline fn word_where(is_set: fn(Size) -> Bool) -> u64 {
  var found = u64(0)
  for k in 0..word_bits { found |= u64(Int(is_set(k))) << k }
  found
}

pub inline fn has(set: [u64], index: Size) -> Bool {
  (set[index / word_bits] >> (index % word_bits)) & 1 == 1
}

// Returns a word with all of its bits set, or none.
pub inline fn all_if(condition: Bool) -> u64 { 0 -% u64(Int(condition)) }

// Returns the positions of a set that are in `passing(word)`, which is called in order.
pub inline fn narrow(set: [Chunk], passing: fn(Size) -> u64) -> Sparse {
  var kept = List.filled(set.size, Chunk { word: 0, bits: 0 }), size = 0
  for chunk in set {
    bits = chunk.bits & passing(chunk.word)
    kept[size] = Chunk { word: chunk.word, bits }
    size += Int(bits != 0)
  }

  kept.truncate(size)
  kept
}

pub inline fn is_empty(block: Block) -> Bool {
  var union = [u64(0); 8]
  for row in 0..8 {
    for k in 0..8 { union[k] |= block[8 * row + k] }
  }

  var any = u8(0)
  for k in 0..8 {
    any |= if union[k] != 0 { u8(1) << k } else { 0 }
  }

  any == 0
}
