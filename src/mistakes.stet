// The positions that a list of rules gets wrong, and the gaps between them. A rule changes few of
// them, so the gaps are updated from the words that change and those next to them.
import ./bits { Chunk, Dense, word_bits }
import ./exceptions { Gaps }

// `occupied` has a bit for each word of `wrong` that isn't zero.
pub type Mistakes { pub readonly wrong: Dense, pub readonly gaps: Gaps, occupied: Dense }

pub simd fn Mistakes.new(take wrong: Dense) -> Mistakes {
  var gaps = Gaps.new(), occupied = List.filled(wrong.size.ceil_div(word_bits), u64(0)), start = 0
  for word, positions in wrong {
    if positions == 0 { continue }
    occupied[word / word_bits] |= u64(1) << (word % word_bits)
    start = gaps.count_word(start, Chunk { word, bits: positions }, 1)
  }

  Mistakes { wrong, gaps, occupied }
}

// Returns the gaps that there would be if each of these positions went from right to wrong, or from
// wrong to right.
pub simd fn Mistakes.gaps_after(self, flips: [Chunk]) -> Gaps {
  // The words before `done` have been dealt with, and the next gap begins at these indexes.
  var gaps = @gaps, done = 0, old_start = 0, new_start = 0
  for at in 0..=flips.size {
    word = if at < flips.size { flips[at].word } else { @wrong.size }
    if @first_occupied(done, word) is some(next) {
      first = next * word_bits + @wrong[next].trailing_zeros()
      gaps.count_gap(first - old_start, -1)
      gaps.count_gap(first - new_start, 1)
      last = @last_occupied(word)
      old_start = last * word_bits + @wrong[last].bit_width()
      new_start = old_start
    }

    if at == flips.size { break }
    before = @wrong[word]
    old_start = gaps.count_word(old_start, Chunk { word, bits: before }, -1)
    new_start = gaps.count_word(new_start, Chunk { word, bits: before ^ flips[at].bits }, 1)
    done = word + 1
  }

  gaps
}

// Makes that change. `gaps` has to be what `gaps_after` returned for it.
pub fn Mistakes.flip(edit self, flips: [Chunk], gaps: Gaps) {
  @gaps = gaps
  for chunk in flips {
    @wrong[chunk.word] ^= chunk.bits
    bit = u64(1) << (chunk.word % word_bits)
    edit summary = @occupied[chunk.word / word_bits]
    summary = (summary & ~bit) | (bit & bits.all_if(@wrong[chunk.word] != 0))
  }
}

inline fn Mistakes.first_occupied(self, from: Size, end: Size) -> Size? {
  var word = from
  while word < end {
    ahead = @occupied[word / word_bits] >> (word % word_bits)
    if ahead != 0 {
      word += ahead.trailing_zeros()
      return if word < end { word } else { none }
    }

    word += word_bits - word % word_bits
  }

  none
}

// There has to be one before `end`.
inline fn Mistakes.last_occupied(self, end: Size) -> Size {
  var word = end - 1
  loop {
    behind = @occupied[word / word_bits] <<% (word_bits - 1 - word % word_bits)
    if behind != 0 { return word - behind.leading_zeros() }
    word -= word % word_bits + 1
  }
}
