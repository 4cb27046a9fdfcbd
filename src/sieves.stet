// Applies tests to 64 or 4,096 positions at once, on a board of 64 squares. Only the search uses
// this, and none of it is proved. What's written to a file is worked out by ruling.stet.
import ./atlas { Atlas }
import ./bits { Block, Chunk, Indexed, Sparse, block_words, word_bits }
import ./board { Lane }
import ./crowding { Compound, Crowding }
import ./layout { Layout }
import ./measures { Measure }
import ./relations { Atom, Relations }
import ./rules { Test }
import ./stores

// Where in an index the squares of the last three pieces are.
const by_bit = 0
const by_word = 6
const by_block = 12

// A set is narrowed this many chunks at a time, which stay in the cache.
const part_words = 1024

type Sieve = single(Atom) | compound(Compound)

fn Sieve.negated(self) -> Sieve {
  match self {
    :single(atom) => :single(Atom { ..atom, flip: ~atom.flip })
    :compound(compound) => :compound(Compound { ..compound, flip: ~compound.flip })
  }
}

// A sieve for each of a list of tests, which are named by their indexes in it.
pub type Sieves {
  sieves: List<Sieve>,
  tables: List<u64>,
  anchors: Size,
  pub readonly crowding: Box<Crowding>,
}

pub fn Sieves.new(layout: Layout, atlas: Atlas, tests: [Test]) -> Sieves {
  require stores.is_computable(layout)

  var known = Relations.new(layout, atlas)
  sieves = tests.map(test => {
    range = test.measure.range(layout)
    match test.relation {
      :equal => sieve(edit known, test.measure, test.value, test.value)
      :unequal => sieve(edit known, test.measure, test.value, test.value).negated()
      :at_most => sieve(edit known, test.measure, range.low, test.value)
      :at_least if test.value <= range.low => sieve(edit known, test.measure, range.low, range.high)
      :at_least => sieve(edit known, test.measure, range.low, test.value - 1).negated()
    }
  })

  anchors = layout.pieces.size - 1
  Sieves { sieves, tables: take known.tables, anchors, crowding: Crowding.new(atlas) }
}

// Returns the sieve for a measure being from `low` to `high`.
fn sieve(edit known: Relations, measure: Measure, low: Int, high: Int) -> Sieve {
  if measure == :turn { return :single(known.turn_atom(low, high)) }

  // Other pieces can block a lane, but can't make it absent.
  is_blockable = measure is :lane(_, _) and high != Int(Lane.absent)
  if is_blockable or measure is :exits(_) | :open_lanes(_) | :nearest(_, _) {
    return :compound(Compound { measure, low, high, flip: 0 })
  }

  :single(known.atom(measure, low, high))
}

// Does what `bits.retain` does, for the positions that pass a sieve.
simd fn Sieves.retain(self, sieve: Sieve, edit set: [Chunk]) -> Size {
  tables = @tables[..]
  match sieve {
    :single(atom) if atom.last == by_bit =>
      bits.retain(edit set, word => atom.word(tables, word * word_bits))
    :single(atom) => bits.retain(edit set, word => atom.whole(tables, word * word_bits))
    :compound(compound) => @crowding.retain(@anchors, compound, edit set)
  }
}

// Returns the positions of a set that pass a test, or with `is_negated` those that fail it.
pub fn Sieves.narrow(self, set: [Chunk], test: Size, is_negated: Bool) -> Sparse {
  sieve = if is_negated { @sieves[test].negated() } else { @sieves[test] }
  var kept = Sparse()
  kept.reserve(set.size)
  for part in set.chunks(part_words) {
    start = kept.size
    kept.extend(part)
    kept.truncate(start + @retain(sieve, edit kept[start..]))
  }

  kept
}

// Several tests together. Atoms are sorted by which of the last three pieces they depend on.
pub data Stack {
  blocks: List<Atom> = [],         // neither of the last two
  words: List<Atom> = [],          // the one before the last, but not the last
  bits: List<Atom> = [],           // the last, but not the one before it
  shared: List<Atom> = [],         // both of those, but not the third
  unshared: List<Atom> = [],       // all three
  compounds: List<Compound> = [],  // the slow ones are last
}

fn Stack.add(edit self, sieve: Sieve) {
  match sieve {
    :single(atom) if atom.last >= by_block => @blocks.push(atom)
    :single(atom) if atom.last == by_word => @words.push(atom)
    :single(atom) if not atom.looks_at(by_word) => @bits.push(atom)
    :single(atom) if not atom.looks_at(by_block) => @shared.push(atom)
    :single(atom) => @unshared.push(atom)
    :compound(compound) if compound.measure is :exits(_) | :nearest(_, _) =>
      @compounds.insert(0, compound)
    :compound(compound) => @compounds.push(compound)
  }
}

// Returns the stack for positions that pass `tests` and fail `failed`.
pub fn Sieves.stack(self, tests: [Size], failed: Size? = none) -> Stack {
  var stack = Stack {}
  for test in tests { stack.add(@sieves[test]) }
  if failed is some(test) { stack.add(@sieves[test].negated()) }
  stack
}

// Calls visit with the positions that pass a stack and are in either set, a block at a time, and
// with the number of the block's first word. The second set is only read where it has something, so
// it should be the smaller.
pub inline fn Sieves.each_block(
  self,
  stack: Stack,
  dense: Indexed,
  sparse: Indexed,
  visit: fn(Size, Block),
) {
  tables = @tables[..]
  for first in 0..dense.occupied.size by 64 {
    index = first << by_block
    var blocks = u64.max_value()
    for atom in stack.blocks { blocks &= atom.along(tables, index, by_block) }
    if blocks == 0 { continue }

    // For each of 64 blocks, `words` has those that may pass, and `squares` has the rover's that
    // may.
    var shared = [u64.max_value(); 64], squares = [u64.max_value(); 64], words = [u64(0); 64]
    for atom in stack.shared { atom.keep(tables, index, by_word, edit shared) }
    for atom in stack.bits { atom.keep(tables, index, by_block, edit squares) }
    (in_dense, in_sparse) = (dense.occupied[first..][..64], sparse.occupied[first..][..64])
    possible = bits.occupied(shared)
    for k in 0..64 { words[k] = (in_dense[k] | in_sparse[k]) & possible }
    for atom in stack.words { atom.keep(tables, index, by_block, edit words) }

    // The sets are mostly out of the cache, so each block is asked for well before it's needed.
    var left = blocks & bits.occupied(words) & bits.occupied(squares), unfetched = left
    for _ in 0..3 { prefetch(dense.words, first, edit unfetched) }
    while left != 0 {
      prefetch(dense.words, first, edit unfetched)
      at = left.trailing_zeros() % 64
      left &= left - 1
      (start, chosen) = ((first + at) * block_words, words[at])
      var block = [u64(0); 64]
      block.copy_from(dense.words[start..][..64])
      if in_sparse[at] & chosen != 0 {
        more = sparse.words[start..][..64]
        for k in 0..64 { block[k] |= more[k] }
      }

      for k in 0..64 {
        block[k] = if (chosen >> k) & 1 != 0 { block[k] & shared[k] & squares[at] } else { 0 }
      }

      for atom in stack.unshared { atom.keep(tables, start * word_bits, by_word, edit block) }
      if bits.is_empty(block) { continue }
      for compound in stack.compounds { @crowding.keep(@anchors, compound, start, edit block) }
      visit(start, block)
    }
  }
}

// Asks for the first of some blocks, and removes it from them.
inline fn prefetch(set: [u64], first: Size, edit blocks: u64) {
  if blocks == 0 { return }
  start = (first + blocks.trailing_zeros()) * block_words
  for line in 0..8 { set.prefetch(start + 8 * line) }
  blocks &= blocks - 1
}
