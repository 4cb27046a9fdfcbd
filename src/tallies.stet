// A set of positions, with an estimate of how many are in each column.
//
// A set with more words than `Features.sample_words` is scored on a sample. The test that wins is
// then counted exactly.
import ./bits { Chunk, Sparse }
import ./columns { everything }
import ./features { Features }
import ./ranking { Estimate }

// `known` is worked out when it's first needed.
pub type Tally { pub readonly set: Sparse, pub readonly count: Size, known: Estimate? = none }

pub fn Tally.new(take set: Sparse) -> Tally { Tally { count: bits.count(set), set } }

// Returns which of the words from `start` to `end` is the sample's i-th. Words at a
// fixed stride could all have a piece on the same square, so each is moved by a hash.
inline fn pick(i: Size, start: Size, end: Size) -> Size {
  start + Int((u64(i) *% 0x9e37_79b9_7f4a_7c15).mul_high(u64(end - start)))
}

// The i-th word is from the part of the set that begins at `i * set.size / size`.
pub fn sample(set: [Chunk], size: Size) -> Sparse {
  (stride, excess) = (set.size / size, set.size % size)
  var start = 0, carried = 0
  List.filled_by(size, i => {
    carry = Int(carried + excess >= size)
    end = start + stride + carry
    chosen = set[pick(i, start, end)]
    (start, carried) = (end, carried + excess - carry * size)
    chosen
  })
}

fn is_sampled(at: Size, set_size: Size, size: Size) -> Bool {
  i = ((at + 1) * size - 1) / set_size
  pick(i, i * set_size / size, (i + 1) * set_size / size) == at
}

pub fn Tally.estimate(edit self, features: Features) -> Estimate {
  if @known is some(estimate) { return estimate }
  totals = if @set.size <= features.sample_words {
    features.totals(@set)
  } else {
    features.totals(sample(@set, features.sample_words))
  }

  estimate = Estimate { scale: scale(@count, totals[everything]), totals }
  @known = estimate
  estimate
}

pub fn scale(count: Size, sampled: Int) -> F64 {
  if count == sampled { 1.0 } else { F64(count) / F64(sampled) }
}

// Adds those of `flips` that the set lacks, and removes the rest. If the same words are sampled
// afterward, only the change has to be counted.
pub fn Tally.flip(edit self, features: Features, flips: [Chunk]) {
  (old_size, limit) = (@set.size, features.sample_words)
  var added = Sparse(), removed = Sparse(), change = 0
  moved = bits.flip(edit @set, flips, (at, chunk, before) => {
    (gained, lost) = (chunk.bits & ~before, chunk.bits & before)
    change += gained.count_ones() - lost.count_ones()
    if old_size > limit and not (at < old_size and is_sampled(at, old_size, limit)) { return }
    if gained != 0 { added.push(Chunk { word: chunk.word, bits: gained }) }
    if lost != 0 { removed.push(Chunk { word: chunk.word, bits: lost }) }
  })

  @count += change
  is_resampled = moved and max(old_size, @set.size) > limit
  if is_resampled or added.size + removed.size >= min(@set.size, limit) { @known = none }
  if edit @known is some(estimate) {
    features.add_totals(added, edit estimate.totals)
    features.remove_totals(removed, edit estimate.totals)
    estimate.scale = scale(@count, estimate.totals[everything])
  }
}

// Returns the part of the set that passes a test.
pub fn Tally.narrowed(self, features: Features, test: Size) -> Tally {
  var kept = Tally.new(features.narrow(@set, test))

  // Most tests remove less than they keep, and then that's the quicker part to count.
  if @known is some(whole) and @set.size <= features.sample_words and 3 * kept.count > 2 * @count {
    var estimate = copy whole
    features.remove_totals(features.narrow(@set, test, is_negated: true), edit estimate.totals)
    kept.known = estimate
  }

  kept
}
