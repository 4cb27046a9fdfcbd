// The positions that a list of rules gets wrong, and the gaps between them. A rule changes few of
// them, so the gaps are updated from the words that change and those next to them. Sets go by a
// roster's bits, and gaps by the table's indexes.
import ./bits { Chunk, Dense, Indexed, word_bits }
import ./exceptions { Gaps }
import ./roster { Roster }

pub type Mistakes { pub readonly wrong: Indexed, pub readonly gaps: Gaps }

pub simd fn Mistakes.new(roster: Roster, take wrong: Dense) -> Mistakes {
  var gaps = Gaps.new(), start = 0
  for word, positions in wrong {
    start = roster.count_gaps(edit gaps, start, Chunk { word, bits: positions }, 1)
  }

  Mistakes { wrong: Indexed.new(wrong), gaps }
}

// Returns the gaps that there would be if each of these positions went from right to wrong, or from
// wrong to right.
pub simd fn Mistakes.gaps_after(self, roster: Roster, flips: [Chunk]) -> Gaps {
  // The words before `done` have been dealt with, and the next gap begins at these indexes.
  var gaps = @gaps, done = 0, old_start = 0, new_start = 0
  for at in 0..=flips.size {
    word = if at < flips.size { flips[at].word } else { @wrong.words.size }
    if @first_occupied(done, word) is some(next) {
      first = roster.index(next * word_bits + @wrong.words[next].trailing_zeros())
      gaps.count_gap(first - old_start, -1)
      gaps.count_gap(first - new_start, 1)
      last = @last_occupied(word)
      old_start = roster.index(last * word_bits + @wrong.words[last].bit_width() - 1) + 1
      new_start = old_start
    }

    if at == flips.size { break }
    before = @wrong.words[word]
    old_start = roster.count_gaps(edit gaps, old_start, Chunk { word, bits: before }, -1)
    new_start =
      roster.count_gaps(edit gaps, new_start, Chunk { word, bits: before ^ flips[at].bits }, 1)
    done = word + 1
  }

  gaps
}

// Makes that change. `gaps` has to be what `gaps_after` returned for it.
pub fn Mistakes.flip(edit self, flips: [Chunk], gaps: Gaps) {
  @gaps = gaps
  @wrong.flip(flips)
}

inline fn Mistakes.first_occupied(self, from: Size, end: Size) -> Size? {
  var word = from
  while word < end {
    ahead = @wrong.occupied[word / word_bits] >> (word % word_bits)
    if ahead != 0 {
      word += ahead.trailing_zeros()
      return if word < end { word } else { none }
    }

    word += word_bits - word % word_bits
  }

  none
}

// There has to be one before `end`.
inline fn Mistakes.last_occupied(self, end: Size) -> Size {
  var word = end - 1
  loop {
    behind = @wrong.occupied[word / word_bits] <<% (word_bits - 1 - word % word_bits)
    if behind != 0 { return word - behind.leading_zeros() }
    word -= word % word_bits + 1
  }
}
