// The columns turned on their side: each position has a profile, with a bit for every column. A
// thin set, with a few positions in each word, is quicker to count this way. It only takes adding
// up its profiles, 512 columns at once.
import cpu/simd512
import ./bits { Chunk, Dense, Sparse, word_bits }
import ./columns { Columns, everything }
import ./sieves { Sieves }

type Profile = [u64; 8]
const profile_columns = 512

// The sums have this many binary digits, so a batch has to have fewer than 2^digits positions.
const digits = 11
const batch_positions = 2048 - 2 * word_bits

const prefetch_distance = 32
const words_per_job = 128

// `pages[i]` has the columns from `first + 512 * i` on, and ends with a profile that's all zeros.
// If the sides share their profiles, a page has one for each placement of the pieces, and otherwise
// one for each position.
pub type Profiles { first: Size, is_shared: Bool, pages: List<List<Profile>> }

const placements = 64 * 64 * 64

// These are for a whole table of three pieces on 64 squares. The sides share them, so they leave
// out the columns that depend on the turn.
pub fn Profiles.new(known: Columns, sieves: Sieves) -> Profiles {
  // Each column has a test that is just that column, or its opposite.
  var tests = List<(Size, Bool)?>.filled(known.size, none)
  for test, feature in known.features {
    if not feature.is_one_value { tests[feature.column] = (test, feature.is_negated) }
  }

  first = known.groups[1].first()
  pages = tests[first..].chunks(profile_columns).filter(page => page.any(test => test is not none))
  Profiles {
    first,
    is_shared: true,
    pages: pages.map(page => new_page(placements / word_bits, page.size, (column, set) => {
      (test, is_negated) = page[column] else return []
      sieves.narrow(set, test, is_negated)
    })),
  }
}

// Takes a vector for each column, and gives each position in their first words a profile of its
// own.
pub fn Profiles.of_vectors(vectors: [Dense], words: Size) -> Profiles {
  first = everything + 1
  pages = vectors[first..].chunks(profile_columns).map(page => {
    new_page(words, page.size, (column, set) => bits.narrow(set, word => page[column][word]))
  })

  Profiles { first, is_shared: false, pages }
}

// `narrow` has to return the positions of a set that are in one of the page's columns.
fn new_page(
  words: Size,
  column_count: Size,
  narrow: pure fn(Size, [Chunk]) -> Sparse,
) -> List<Profile> {
  var page = List.filled(words * word_bits + 1, [u64(0); 8])
  page[..words * word_bits].parallel_chunks(words_per_job * word_bits, (start, edit part) => {
    first = start / word_bits
    all = List.filled_by(part.size / word_bits, k => Chunk { word: first + k, bits: ~0 })
    var turned = List.filled(all.size, [[u64(0); 8]; 64])
    for column in 0..column_count {
      for chunk in narrow(column, all) {
        turned[chunk.word % words_per_job][column % 64][column / 64] = chunk.bits
      }
    }

    for at, edit rows in turned {
      transpose(edit rows)
      part.chunk(at, word_bits).copy_from(rows)
    }
  })

  page
}

// Transposes eight squares of 64 by 64 bits at once, by swapping ever smaller corners.
simd fn transpose(edit rows: [Profile; 64]) {
  simd512.enable()
  var size = 32, low_halves = u64(0xffff_ffff)
  while size > 0 {
    for top in 0..64 {
      if top & size != 0 { continue }
      var upper = rows[top], lower = rows[top + size]
      for k in 0..8 {
        differing = ((upper[k] >> size) ^ lower[k]) & low_halves
        (upper[k], lower[k]) = (upper[k] ^ (differing <<% size), lower[k] ^ differing)
      }

      (rows[top], rows[top + size]) = (upper, lower)
    }

    size /= 2
    low_halves ^= low_halves <<% size
  }
}

// Adds how many of a set's positions are in each column that has been turned.
pub simd fn Profiles.add_counts(self, set: [Chunk], edit totals: [i32]) {
  if @is_shared {
    @add_by(set, edit totals, position => position % placements)
  } else {
    @add_by(set, edit totals, position => position)
  }
}

// `place_of` says where in a page a position's profile is.
inline fn Profiles.add_by(self, set: [Chunk], edit totals: [i32], place_of: fn(Size) -> Size) {
  var batch = [u32(0); 2048], done = 0
  while done < set.size {
    var size = 0
    while done < set.size and size < batch_positions {
      start = u32(place_of(set[done].word * word_bits))
      size = list_places(set[done].bits, start, size, edit batch)
      done += 1
    }

    batch[size..size + 8 + prefetch_distance].fill(u32(@pages[0].size - 1))
    for at, page in @pages {
      first = @first + at * profile_columns
      add_batch(page, batch, size.ceil_div(8), edit totals[first..].first_items(profile_columns))
    }
  }
}

// Writes the places of a word's profiles from `size` on, and returns where they end. It writes four
// at a time, with junk after the last, so that most words take the same branches.
inline fn list_places(positions: u64, start: u32, size: Size, edit batch: [u32; 2048]) -> Size {
  var rest = positions, at = size
  loop {
    edit four = batch[at..][..4]
    (four[0], rest) = (start + u32(rest.trailing_zeros()), rest & (rest -% 1))
    (four[1], rest) = (start + u32(rest.trailing_zeros()), rest & (rest -% 1))
    (four[2], rest) = (start + u32(rest.trailing_zeros()), rest & (rest -% 1))
    (four[3], rest) = (start + u32(rest.trailing_zeros()), rest & (rest -% 1))
    if rest == 0 { return size + positions.count_ones() }
    at += 4
  }
}

// Adds three bits in each column, leaving the low digit in `sum`, and returns the carry.
inline fn add_bits(edit sum: Profile, a: Profile, b: Profile) -> Profile {
  var carry = [u64(0); 8]
  for k in 0..8 {
    carry[k] = (sum[k] & a[k]) | ((sum[k] ^ a[k]) & b[k])
    sum[k] ^= a[k] ^ b[k]
  }

  carry
}

// Adds up profiles eight at a time, with the sums' binary digits in separate registers.
simd fn add_batch(page: [Profile], batch: [u32; 2048], eights: Size, edit totals: [i32]) {
  simd512.enable()
  for at in 0..prefetch_distance { page.prefetch(batch[at]) }
  var sums = [[u64(0); 8]; digits]
  for eight in 0..eights {
    next = batch[8 * eight..][..8 + prefetch_distance]
    for k in 0..8 { page.prefetch(next[prefetch_distance + k]) }
    var fours = [[u64(0); 8]; 2]
    for half in 0..2 {
      some_twos = add_bits(edit sums[0], page[next[4 * half]], page[next[4 * half + 1]])
      more_twos = add_bits(edit sums[0], page[next[4 * half + 2]], page[next[4 * half + 3]])
      fours[half] = add_bits(edit sums[1], some_twos, more_twos)
    }

    var carry = add_bits(edit sums[2], fours[0], fours[1])
    for digit in 3..digits { carry = add_bits(edit sums[digit], carry, [0; 8]) }
  }

  var words = [[u64(0); 8]; digits]
  for digit in 0..digits { words[digit] = sums[digit] }
  used = u64(8 * eights).bit_width()
  for part in 0..totals.size / 64 {
    var low = [u16(0); 32], high = [u16(0); 32]
    for digit in 0..used {
      (word, value) = (words[digit][part], u16(1 << digit))
      (low_bits, high_bits) = (u32.wrap(word), u32.wrap(word >> 32))
      for k in 0..32 {
        low[k] +%= if (low_bits >> k) & 1 != 0 { value } else { 0 }
      }

      for k in 0..32 {
        high[k] +%= if (high_bits >> k) & 1 != 0 { value } else { 0 }
      }
    }

    edit own = totals[64 * part..][..64]
    for k in 0..32 { own[k] +%= i32(low[k]) }
    for k in 0..32 { own[32 + k] +%= i32(high[k]) }
  }
}
