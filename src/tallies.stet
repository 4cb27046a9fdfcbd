// Estimates how many of a set's positions are in each column, and follows the set's changes.
//
// A set with more words than `Features.sample_words` is scored on a sample. The test that wins is
// then counted exactly.
import ./bits { Block, Chunk, Sparse }
import ./columns { everything }
import ./features { Features }
import ./ranking { Estimate }

// What's known about a set, without the set. `size` is its number of words, and `sampled` lists
// those of the sample, if the estimate is from one.
pub type Tally {
  pub readonly count: Size,
  pub readonly size: Size,
  pub readonly estimate: Estimate? = none,
  sampled: List<Size> = [],
}

// A word of a set, before and after a change.
pub data Change { word: Size, before: u64, after: u64 }

pub fn Tally.of(set: [Chunk]) -> Tally { Tally { count: bits.count(set), size: set.size } }

// Returns which of the words from `start` to `end` is the sample's i-th. Words at a
// fixed stride could all have a piece on the same square, so each is moved by a hash.
inline fn pick(i: Size, start: Size, end: Size) -> Size {
  start + Int((u64(i) *% 0x9e37_79b9_7f4a_7c15).mul_high(u64(end - start)))
}

// Returns what `visit` does for the place of each sampled word, in a set of `set_size`. The i-th is
// from the part that begins at `i * set_size / size`.
inline fn map_picks<T>(set_size: Size, size: Size, visit: fn(Size) -> T) -> List<T> {
  (stride, excess) = (set_size / size, set_size % size)
  var start = 0, carried = 0
  List.filled_by(size, i => {
    carry = Int(carried + excess >= size)
    end = start + stride + carry
    place = pick(i, start, end)
    (start, carried) = (end, carried + excess - carry * size)
    visit(place)
  })
}

pub fn sample(set: [Chunk], size: Size) -> Sparse { map_picks(set.size, size, place => set[place]) }

// A large set's outline, which is enough to choose its sample. For each block that has any of its
// positions, this has the first word's number, and a bit for each word that does.
pub type Outline { count: Size = 0, size: Size = 0, blocks: List<(Size, u64)> = [] }

pub fn Outline.new() -> Outline { Outline {} }

pub inline fn Outline.add(edit self, first: Size, block: Block) {
  words = bits.occupied(block)
  if words == 0 { return }
  @count += bits.count_block(block)
  @size += words.count_ones()
  @blocks.push((first, words))
}

// Returns the numbers of the sample's words, or of all the words if there are no more than `size`.
simd fn Outline.sampled(self, size: Size) -> List<Size> {
  var at = 0, passed = 0
  map_picks(@size, min(size, @size), place => {
    while passed + @blocks[at].1.count_ones() <= place {
      (at, passed) = (at + 1, passed + @blocks[at].1.count_ones())
    }

    Size(@blocks[at].0 + bits.nth_one(@blocks[at].1, place - passed))
  })
}

// `listed` has to return the set's positions in the words that it's given.
pub inline fn Outline.tally(self, features: Features, listed: fn([Size]) -> Sparse) -> Tally {
  words = if @size == 0 { [] } else { @sampled(features.sample_words) }
  totals = features.totals(listed(words))
  estimate = Estimate { scale: scale(@count, totals[everything]), totals }
  sampled = if @size > features.sample_words { words } else { [] }
  Tally { count: @count, size: @size, estimate, sampled }
}

pub fn scale(count: Size, sampled: Int) -> F64 {
  if count == sampled { 1.0 } else { F64(count) / F64(sampled) }
}

// Returns the estimate, which it makes from the set if there's none.
fn Tally.complete(edit self, features: Features, set: [Chunk]) -> Estimate {
  if @estimate is some(known) { return known }
  chosen = if set.size > features.sample_words { sample(set, features.sample_words) } else { [] }
  totals = features.totals(if chosen.is_empty() { set } else { chosen })
  estimate = Estimate { scale: scale(@count, totals[everything]), totals }
  (@estimate, @sampled) = (some(estimate), chosen.map(chunk => chunk.word))
  estimate
}

// If the same words would be sampled afterward, the estimate is kept by counting only the changes.
pub simd fn Tally.change(edit self, features: Features, changes: [Change]) {
  var added = Sparse()
  var removed = Sparse()
  var moved = false
  var at = 0
  var size: Int = @size
  var count: Int = @count
  is_sampled = @size > features.sample_words
  for Change { word, before, after } in changes {
    count += after.count_ones() - before.count_ones()
    size += Int(after != 0) - Int(before != 0)
    moved |= (after == 0) != (before == 0)
    while at < @sampled.size and @sampled[at] < word { at += 1 }
    if is_sampled and @sampled.get(at) != word { continue }
    if after & ~before != 0 { added.push(Chunk { word, bits: after & ~before }) }
    if before & ~after != 0 { removed.push(Chunk { word, bits: before & ~after }) }
  }

  (@size, @count) = (size, count)
  is_resampled = moved and (is_sampled or size > features.sample_words)
  if is_resampled or added.size + removed.size >= min(size, features.sample_words) {
    (@estimate, @sampled) = (none, [])
  }

  if edit @estimate is some(estimate) {
    features.add_totals(added, edit estimate.totals)
    features.remove_totals(removed, edit estimate.totals)
    estimate.scale = scale(count, estimate.totals[everything])
  }
}

// A set, and its tally.
pub data Tallied { set: Sparse, tally: Tally }

pub fn Tallied.new(take set: Sparse) -> Tallied { Tallied { tally: Tally.of(set), set } }

pub fn Tallied.estimate(edit self, features: Features) -> Estimate {
  @tally.complete(features, @set)
}

// Gives both tallies of one set an estimate, which is only made if neither has one.
pub fn Tally.share(edit self, features: Features, edit same: Tallied) {
  if @estimate is not none {
    same.tally = self
  } else {
    _ = same.estimate(features)
    self = copy same.tally
  }
}

// Adds those of `flips` that the set lacks, and removes the rest.
pub fn Tallied.flip(edit self, features: Features, flips: [Chunk]) {
  if flips.is_empty() { return }
  var at = Size(0)
  changes = flips.map(chunk => {
    before = bits.next_word(@set, edit at, chunk.word)
    Change { word: chunk.word, before, after: before ^ chunk.bits }
  })

  @tally.change(features, changes)
  @set = bits.either(@set, flips)
}

// Returns the part of the set that passes a test.
pub fn Tallied.narrowed(self, features: Features, test: Size) -> Tallied {
  var kept = Tallied.new(features.narrow(@set, test))

  // Most tests remove less than they keep, and then that's the quicker part to count.
  is_most = 3 * kept.tally.count > 2 * @tally.count
  if @tally.estimate is some(whole) and @set.size <= features.sample_words and is_most {
    var estimate = copy whole
    features.remove_totals(features.narrow(@set, test, is_negated: true), edit estimate.totals)
    kept.tally.estimate = estimate
  }

  kept
}
