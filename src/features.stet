// Applies a search's tests to sets of positions. A test is named by its index in `Features.all`.
import parallel
import cpu/simd512
import ./atlas { Atlas }
import ./bits { Chunk, Dense, Sparse }
import ./census { Census }
import ./columns { Columns, Feature, Totals, everything }
import ./layout { Layout }
import ./ranking { Ranking }
import ./sieves { Sieves }
import ./stored { Stored }

pub type Features {
  pub readonly all: List<Feature>,
  pub readonly ranking: Ranking,
  pub readonly sample_words: Size,
  column_count: Size,
  source: Source,
}

// Where the columns' bits come from.
type Source = stored(Stored) | computed(Sieves, Census)

// Only the positions in `legal` may be asked about.
pub fn Features.new(layout: Layout, atlas: Atlas, legal: Dense, sample_words: Size) -> Features {
  known = Columns.new(layout, atlas)
  source = if census.suits(layout) {
    (sieves, counter) = parallel.both_complete(
      () => Sieves.new(layout, atlas, known.features.map(feature => feature.test)),
      () => Census.new(layout, atlas, known),
    )

    Source.computed(sieves, counter)
  } else {
    Source.stored(Stored.new(layout, atlas, legal, known))
  }

  Features {
    ranking: Ranking.new(known),
    sample_words,
    column_count: known.size,
    all: known.features,
    source,
  }
}

// Returns the positions of a set that pass a test, or with `is_negated` those that fail it.
pub fn Features.narrow(self, set: [Chunk], test: Size, is_negated: Bool = false) -> Sparse {
  match @source {
    :stored(stored) =>
      stored.narrow(set, if is_negated { @all[test].negated() } else { @all[test] })
    :computed(sieves, _) => sieves.narrow(set, test, is_negated)
  }
}

pub fn Features.count(self, set: [Chunk], test: Size) -> Size { bits.count(@narrow(set, test)) }

// Returns the positions in `within` that pass `tests`.
pub simd fn Features.cover(self, within: [u64], tests: [Size]) -> Sparse {
  simd512.enable()
  match @source {
    :stored(stored) => stored.select(within, tests.map(test => @all[test]))
    :computed(sieves, _) => {
      var cover = Sparse()
      sieves.each_block(sieves.stack(tests), (first, block) => {
        words = within[first..][..64]
        var kept = [u64(0); 64]
        for k in 0..64 { kept[k] = block[k] & words[k] }
        bits.push_block(edit cover, first, kept)
      })

      cover
    }
  }
}

// What a rule for some outcome would meet: the positions that reach it, those that are wrong
// without it, and those that have its outcome.
pub data Scene { reaching: [u64], wrong: [u64], right: [u64] }

// Returns the positions that the rule would put right, and those that it would put wrong, among
// those that pass `tests` and fail `failed`.
pub simd fn Features.stakes(self, scene: Scene, tests: [Size], failed: Size?) -> (Sparse, Sparse) {
  simd512.enable()
  match @source {
    :stored(stored) => {
      var features = tests.map(test => @all[test])
      if failed is some(test) { features.push(@all[test].negated()) }
      cover = stored.select(scene.reaching, features)
      fixes = bits.narrow(cover, word => scene.wrong[word] & scene.right[word])
      (fixes, bits.narrow(cover, word => ~(scene.wrong[word] | scene.right[word])))
    }
    :computed(sieves, _) => {
      var fixes = Sparse(), harms = Sparse()
      sieves.each_block(sieves.stack(tests, failed), (first, block) => {
        reaching = scene.reaching[first..][..64]
        (wrong, right) = (scene.wrong[first..][..64], scene.right[first..][..64])
        var fixed = [u64(0); 64], harmed = [u64(0); 64]
        for k in 0..64 {
          fixed[k] = block[k] & reaching[k] & wrong[k] & right[k]
          harmed[k] = block[k] & reaching[k] & ~(wrong[k] | right[k])
        }

        bits.push_block(edit fixes, first, fixed)
        bits.push_block(edit harms, first, harmed)
      })

      (fixes, harms)
    }
  }
}

// Returns how many of a sample's positions are in each column.
pub fn Features.totals(self, sample: [Chunk]) -> Totals {
  var totals = List.filled(@column_count + census.spare_totals, i32(0))
  @add_totals(sample, edit totals)
  totals
}

pub fn Features.add_totals(self, sample: [Chunk], edit totals: Totals) {
  if sample.is_empty() { return }
  totals[everything] += i32(bits.count(sample))
  match @source {
    :stored(stored) => stored.add_counts(sample, edit totals)
    :computed(_, counter) => counter.add_counts(sample, edit totals)
  }
}

pub simd fn Features.remove_totals(self, sample: [Chunk], edit totals: Totals) {
  if sample.is_empty() { return }
  for column, count in @totals(sample)[..totals.size] { totals[column] -= count }
}
