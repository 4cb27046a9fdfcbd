// Applies tests to 64 or 4,096 positions at once, on a board of 64 squares.
import cpu/simd512
import ./atlas { Atlas }
import ./bits { Block, Chunk, Sparse, block_words, word_bits }
import ./board { Lane }
import ./layout { Layout }
import ./measures { Measure }
import ./relations { Atom, Relations }
import ./rules { Test }

// A test as atoms. Those that depend on every piece need several.
type Sieve = single(Atom) | compound(Compound)

data Compound { form: Form, flip: u64 }

type Form =
  | all_but(List<Atom>, List<Atom>)  // all of the first hold, but not all of the second, if any
  | counting(List<List<Atom>>, List<(Size, Atom)>)  // so many of the lists hold, and that atom does

fn Sieve.negated(self) -> Sieve {
  match self {
    :single(atom) => :single(atom.negated())
    :compound(compound) => :compound(Compound { ..compound, flip: ~compound.flip })
  }
}

// A sieve for each of a list of tests, which are named by their indexes in it.
pub type Sieves { sieves: List<Sieve>, tables: List<u64>, block_count: Size }

pub fn Sieves.new(layout: Layout, atlas: Atlas, tests: [Test]) -> Sieves {
  require relations.suits(layout)

  var known = Relations.new(layout, atlas)
  sieves = tests.map(test => {
    range = test.measure.range(layout)
    match test.relation {
      :equal => sieve(edit known, test.measure, test.value, test.value)
      :unequal => sieve(edit known, test.measure, test.value, test.value).negated()
      :at_most => sieve(edit known, test.measure, range.low, test.value)
      :at_least if test.value <= range.low => sieve(edit known, test.measure, range.low, range.high)
      :at_least => sieve(edit known, test.measure, range.low, test.value - 1).negated()
    }
  })

  block_count = layout.position_count / word_bits / block_words
  Sieves { sieves, tables: take known.tables, block_count }
}

// Returns the sieve for a measure being from `low` to `high`.
fn sieve(edit known: Relations, measure: Measure, low: Int, high: Int) -> Sieve {
  match measure {
    :turn => :single(known.turn_atom(low, high))
    :nearest(gait, a) => {
      walk = relations.Quantity.measured(:distance(gait, 0, 1))
      others = known.others(a)
      far = others.map(other => known.atom(walk, [a, other], 0, high).negated())
      if low == 0 {
        return :compound(Compound { form: :all_but(far, []), flip: ~0 })
      }

      not_near = others.map(other => known.atom(walk, [a, other], 0, low - 1).negated())
      :compound(Compound { form: :all_but(not_near, far), flip: 0 })
    }
    :lane(a, b) => {
      absent = known.atom(:measured(:lane(0, 1)), [a, b], Int(Lane.absent), Int(Lane.absent))
      if high == Int(Lane.absent) { return :single(absent) }
      open = known.open_lane(a, b)
      (form, flip) = match (Lane.all[low], Lane.all[high]) {
        (:open, _) => (Form.all_but(open, []), u64(0))
        (:blocked, :blocked) => (Form.all_but([absent.negated()], open), u64(0))
        (:absent, :blocked) => (Form.all_but(open, []), u64.max_value())
        else => (Form.all_but([], []), u64(0))
      }

      :compound(Compound { form, flip })
    }
    :open_lanes(a) => {
      lanes = known.others(a).map(other => known.open_lane(a, other))
      always = known.atom(:measured(:column(0)), [a], 0, 64)
      counts = List.filled_by(high - low + 1, k => (Size(low + k), always))
      :compound(Compound { form: :counting(lanes, counts), flip: 0 })
    }
    :exits(a) => {
      // Two pieces on one square block only one exit.
      others = known.others(a)
      blocks = others.map(other => {
        earlier = others.filter(piece => piece < other)
        earlier.map(piece => known.atom(:is_same_square, [piece, other], 0, 0))
          + [known.atom(:is_beside(Int(other < a)), [a, other], 1, 1)]
      })

      counts = List.filled_by(others.size + 1, blocked => {
        (Size(blocked), known.atom(:measured(:exits(0)), [a], low + blocked, high + blocked))
      })

      :compound(Compound { form: :counting(blocks, counts), flip: 0 })
    }
    else => {
      (alone, pieces) = measure.isolated()
      :single(known.atom(:measured(alone), pieces, low, high))
    }
  }
}

// Removes the positions that fail from the block that begins at `index`.
simd fn Compound.keep(self, tables: [u64], index: Size, edit block: Block) {
  simd512.enable()
  match @form {
    :all_but(required, excluded) => {
      var passing = [u64.max_value(); 64]
      for atom in required { atom.keep(tables, index, edit passing) }
      if not excluded.is_empty() {
        var failing = copy passing
        for atom in excluded { atom.keep(tables, index, edit failing) }
        for k in 0..64 { passing[k] &= ~failing[k] }
      }

      for k in 0..64 { block[k] &= passing[k] ^ @flip }
    }
    :counting(lists, counts) => {
      // A table of 2^48 positions has eight pieces, so three bits can count the others.
      var ones = [u64(0); 64], twos = [u64(0); 64], fours = [u64(0); 64]
      for atoms in lists {
        var holds = [u64.max_value(); 64]
        for atom in atoms { atom.keep(tables, index, edit holds) }
        for k in 0..64 {
          fours[k] |= twos[k] & ones[k] & holds[k]
          twos[k] ^= ones[k] & holds[k]
          ones[k] ^= holds[k]
        }
      }

      var passing = [u64(0); 64]
      for (count, atom) in counts {
        (one, two) = (bits.all_if(count & 1 == 0), bits.all_if(count & 2 == 0))
        four = bits.all_if(count & 4 == 0)
        var holds = [u64(0); 64]
        for k in 0..64 {
          holds[k] = (ones[k] ^ one) & (twos[k] ^ two) & (fours[k] ^ four)
        }

        atom.keep(tables, index, edit holds)
        for k in 0..64 { passing[k] |= holds[k] }
      }

      for k in 0..64 { block[k] &= passing[k] ^ @flip }
    }
  }
}

// Returns the positions of a set that pass a test, or with `is_negated` those that fail it.
pub simd fn Sieves.narrow(self, set: [Chunk], test: Size, is_negated: Bool) -> Sparse {
  flip = bits.all_if(is_negated)
  tables = @tables[..]
  match @sieves[test] {
    :single(shared) => {
      atom = Atom { ..shared, flip: shared.flip ^ flip }
      bits.narrow(set, word => atom.along(tables, word * word_bits, 0))
    }
    :compound(compound) => {
      var passing = [u64(0); 64], block = -1
      bits.narrow(set, word => {
        if word / block_words != block {
          block = word / block_words
          passing = [u64.max_value(); 64]
          compound.keep(tables, block * block_words * word_bits, edit passing)
        }

        passing[word % block_words] ^ flip
      })
    }
  }
}

// Several tests together, sorted by how much work they take for each block.
pub data Stack {
  by_block: List<Atom> = [],  // these depend on neither of the last two pieces
  by_word: List<Atom> = [],   // these depend on the one before the last, but not on the last
  by_bit: List<Atom> = [],    // these depend on the last, but not on the one before it
  by_both: List<Atom> = [],
  compounds: List<Compound> = [],
}

fn Stack.add_atom(edit self, atom: Atom) {
  if atom.spans_block() {
    @by_both.push(atom)
  } else if atom.last == 0 {
    @by_bit.push(atom)
  } else if atom.last == 6 {
    @by_word.push(atom)
  } else {
    @by_block.push(atom)
  }
}

fn Stack.add(edit self, sieve: Sieve) {
  match sieve {
    :single(atom) => @add_atom(atom)
    :compound(Compound { form: :all_but(required, excluded), flip: 0 }) => {
      for atom in required { @add_atom(atom) }
      if not excluded.is_empty() {
        @compounds.push(Compound { form: :all_but(excluded, []), flip: ~0 })
      }
    }
    :compound(compound) => @compounds.push(compound)
  }
}

// Returns the stack for positions that pass `tests` and fail `failed`.
pub fn Sieves.stack(self, tests: [Size], failed: Size? = none) -> Stack {
  var stack = Stack {}
  for test in tests { stack.add(@sieves[test]) }
  if failed is some(test) { stack.add(@sieves[test].negated()) }
  stack
}

// Calls visit, in order, with the first word and the passing positions of each block that has any.
pub inline fn Sieves.each_block(self, stack: Stack, visit: fn(Size, Block)) {
  tables = @tables[..]
  for first in 0..@block_count by 64 {
    var blocks = u64.max_value() >> (64 - min(@block_count - first, 64))
    for atom in stack.by_block { blocks &= atom.along(tables, first << 12, 12) }
    while blocks != 0 {
      index = (first + blocks.trailing_zeros()) << 12
      blocks &= blocks - 1
      var words = u64.max_value(), word = u64.max_value()
      for atom in stack.by_word { words &= atom.along(tables, index, 6) }
      for atom in stack.by_bit { word &= atom.along(tables, index, 0) }
      if words == 0 or word == 0 { continue }

      var block = [u64(0); 64]
      for k in 0..64 {
        block[k] = if (words >> k) & 1 != 0 { word } else { 0 }
      }

      for atom in stack.by_both { atom.keep(tables, index, edit block) }
      for compound in stack.compounds {
        if bits.is_empty(block) { break }
        compound.keep(tables, index, edit block)
      }

      if not bits.is_empty(block) { visit(index / word_bits, block) }
    }
  }
}
