// Sets of positions as bit vectors. Position number i is bit i % 64 of word i / 64. That number is
// its index in the table, except in a search whose roster lists the legal ones (roster.stet).

pub const word_bits = 64

// A set with a word for every 64 positions.
pub type Dense = List<u64>

// 64 words. For a whole table on 64 squares, that's every placement of the last two pieces.
pub type Block = [u64; 64]
pub const block_words = 64

pub data Chunk { word: Size, bits: u64 }

// A set that lists only its words that aren't zero, in order. Most sets in a search are narrow.
pub type Sparse = List<Chunk>

// Returns the positions whose cells pass a test.
pub inline fn select(cells: [u8], is_wanted: fn(u8) -> Bool) -> Dense {
  cells.chunks(word_bits).map(chunk => {
    var bits = u64(0)
    for lane, cell in chunk { bits |= u64(Int(is_wanted(cell))) << lane }
    bits
  })
}

// Returns the positions whose numbers are below `end`.
pub fn below(end: Size) -> Dense {
  var set = List.filled(end / word_bits, u64.max_value())
  if end % word_bits > 0 { set.push((u64(1) << (end % word_bits)) - 1) }
  set
}

// Returns the set whose words are `bits_at(0)` and so on.
pub inline fn sparse(words: Size, bits_at: fn(Size) -> u64) -> Sparse {
  var set = Sparse()
  for word in 0..words {
    bits = bits_at(word)
    if bits != 0 { set.push(Chunk { word, bits }) }
  }

  set
}

pub simd fn count(set: [Chunk]) -> Size {
  var total = 0
  for chunk in set { total += chunk.bits.count_ones() }
  total
}

pub simd fn count_dense(set: [u64]) -> Size {
  var total = 0
  for word in set { total += word.count_ones() }
  total
}

// Returns how many positions from `start` up to `end` are in both sets.
pub simd fn count_both(a: [u64], b: [u64], start: Size, end: Size) -> Size {
  (first, last) = (start / word_bits, end / word_bits)
  (in_a, in_b) = (a[first..last], b[first..last])
  var total = 0
  for word in 0..in_a.size { total += (in_a[word] & in_b[word]).count_ones() }
  total - count_below(a, b, start) + count_below(a, b, end)
}

// Returns how many of the positions that come before this one in its word are in both sets.
inline fn count_below(a: [u64], b: [u64], index: Size) -> Size {
  (word, place) = (index / word_bits, index % word_bits)
  if place == 0 { 0 } else { (a[word] & b[word] & ((u64(1) << place) - 1)).count_ones() }
}

// Calls visit with the index of each of a chunk's positions, in order.
pub inline fn Chunk.each_index(self, visit: fn(Size)) {
  var rest = @bits
  while rest != 0 {
    visit(@word * word_bits + rest.trailing_zeros())
    rest &= rest - 1
  }
}

// Returns the word in which bit k is `is_set(k)`.
pub inline fn word_where(is_set: fn(Size) -> Bool) -> u64 {
  var found = u64(0)
  for k in 0..word_bits { found |= u64(Int(is_set(k))) << k }
  found
}

pub inline fn has(set: [u64], index: Size) -> Bool {
  (set[index / word_bits] >> (index % word_bits)) & 1 == 1
}

// Returns a word whose bits are all the same as one bit of this one.
pub inline fn spread(word: u64, bit: Int) -> u64 { 0 -% ((word >> bit) & 1) }

// Returns a word with all of its bits set, or none.
pub inline fn all_if(condition: Bool) -> u64 { 0 -% u64(Int(condition)) }

// Returns the positions of a set that are in `passing(word)`, which is called in order.
pub inline fn narrow(set: [Chunk], passing: fn(Size) -> u64) -> Sparse {
  var kept = Sparse(), buffer = [Chunk { word: 0, bits: 0 }; 64]
  kept.reserve(min(set.size, 4096))
  for part in set.chunks(64) {
    var size = 0
    for chunk in part {
      bits = chunk.bits & passing(chunk.word)
      buffer[size] = Chunk { word: chunk.word, bits }
      size += Int(bits != 0)
    }

    kept.extend(buffer[..size])
  }

  kept
}

// Returns the positions that are in one set but not in both.
pub fn either(a: [Chunk], b: [Chunk]) -> Sparse {
  var found = List.filled(a.size + b.size, Chunk { word: 0, bits: 0 }), i = 0, j = 0, size = 0
  while i < a.size and j < b.size {
    (from_a, from_b) = (a[i].word <= b[j].word, b[j].word <= a[i].word)
    bits = (a[i].bits & all_if(from_a)) ^ (b[j].bits & all_if(from_b))
    found[size] = Chunk { word: min(a[i].word, b[j].word), bits }
    (i, j, size) = (i + Int(from_a), j + Int(from_b), size + Int(bits != 0))
  }

  found.truncate(size)
  found.extend(a[i..])
  found.extend(b[j..])
  found
}

// Returns a set's positions in a word. `at` is the place to look from, for words asked for in
// order.
pub inline fn next_word(set: [Chunk], edit at: Size, word: Size) -> u64 {
  while at < set.size and set[at].word < word { at += 1 }
  if at < set.size and set[at].word == word { set[at].bits } else { 0 }
}

// Returns a bit for each word of a block that isn't zero.
pub inline fn occupied(block: Block) -> u64 {
  var filled = u64(0)
  for row in 0..8 {
    var part = u8(0)
    for k in 0..8 {
      part |= if block[8 * row + k] != 0 { u8(1) << k } else { 0 }
    }

    filled |= u64(part) << (8 * row)
  }

  filled
}

// Calls visit with the place of each word of a block that isn't zero.
pub inline fn each_occupied(block: Block, visit: fn(Size)) {
  var left = occupied(block)
  while left != 0 {
    visit(left.trailing_zeros() % 64)
    left &= left - 1
  }
}

// Adds a block's positions to a set. `first` is the number of its first word.
pub inline fn push_block(edit set: Sparse, first: Size, block: Block) {
  each_occupied(block, k => set.push(Chunk { word: first + k, bits: block[k] }))
}

// A set in about half the room of a sparse one. `blocks` has the number of each block's first word,
// and a bit for each of its words that's in `words`.
pub type Compact { blocks: List<(Size, u64)> = [], words: List<u64> = [] }

pub fn Compact.new() -> Compact { Compact {} }

pub inline fn Compact.add(edit self, first: Size, block: Block) {
  @blocks.push((first, occupied(block)))
  each_occupied(block, k => @words.push(block[k]))
}

// Calls visit with the set's chunks, in order and a few at a time.
pub inline fn Compact.each_part(self, visit: fn([Chunk])) {
  var part = Sparse(), done = 0
  for (first, filled) in @blocks {
    part.clear()
    Chunk { word: first / word_bits, bits: filled }.each_index(word => {
      part.push(Chunk { word, bits: @words[done] })
      done += 1
    })

    visit(part)
  }
}

// A dense set, with a bit for each of its words that isn't zero. Both are padded to whole blocks.
pub type Indexed { pub readonly words: Dense, pub readonly occupied: Dense }

pub simd fn Indexed.new(take words: Dense) -> Indexed {
  words.grow_to(words.size.round_up(block_words), 0)
  var filled = List.filled(words.size.ceil_div(word_bits).round_up(block_words), u64(0))
  for at in 0..words.size / word_bits {
    var block = [u64(0); 64]
    block.copy_from(words.chunk(at, block_words))
    filled[at] = occupied(block)
  }

  Indexed { words, occupied: filled }
}

// Adds those of `flips` that the set lacks, and removes the rest.
pub fn Indexed.flip(edit self, flips: [Chunk]) {
  for chunk in flips {
    @words[chunk.word] ^= chunk.bits
    bit = u64(1) << (chunk.word % word_bits)
    edit filled = @occupied[chunk.word / word_bits]
    filled = (filled & ~bit) | (bit & all_if(@words[chunk.word] != 0))
  }
}

// Keeps the positions of some chunks that are in `passing(word)`, and moves the chunks that still
// have any to the front. Returns how many those are.
pub inline fn retain(edit set: [Chunk], passing: fn(Size) -> u64) -> Size {
  var size: Size = 0
  for at in 0..set.size {
    (word, bits) = (set[at].word, set[at].bits & passing(set[at].word))
    set[size] = Chunk { word, bits }
    size += Int(bits != 0)
  }

  size
}

pub inline fn is_empty(block: Block) -> Bool {
  var union = [u64(0); 8]
  for row in 0..8 {
    for k in 0..8 { union[k] |= block[8 * row + k] }
  }

  var any = u8(0)
  for k in 0..8 {
    any |= if union[k] != 0 { u8(1) << k } else { 0 }
  }

  any == 0
}

pub inline fn count_block(block: Block) -> Size {
  var sums = [u64(0); 8], total = u64(0)
  for row in 0..8 {
    for k in 0..8 { sums[k] +%= u64(block[8 * row + k].count_ones()) }
  }

  for k in 0..8 { total +%= sums[k] }
  Size(total)
}

// Returns the place of the bit that's set and has n set bits below it.
pub inline fn nth_one(word: u64, n: Size) -> Size {
  var place = 0, half = 32
  while half > 0 {
    place += half * Int((word & ((u64(1) << (place + half)) - 1)).count_ones() <= n)
    half /= 2
  }

  place
}
