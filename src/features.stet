// Applies a search's tests to sets of positions. A test is named by its index in `Features.all`.
import parallel
import ./atlas { Atlas }
import ./bits { Chunk, Dense, Sparse }
import ./census { Census }
import ./columns { Columns, Feature, Totals, everything }
import ./layout { Layout }
import ./ranking { Ranking }
import ./sieves { Sieves }
import ./stored { Stored }

pub type Features {
  pub readonly all: List<Feature>,
  pub readonly ranking: Ranking,
  column_count: Size,
  source: Source,
}

// Where the columns' bits come from.
type Source = stored(Stored) | computed(Sieves, Census)

// Only the positions in `legal` may be asked about.
pub fn Features.new(layout: Layout, atlas: Atlas, legal: Dense) -> Features {
  known = Columns.new(layout, atlas)
  source = if census.suits(layout) {
    (sieves, counter) = parallel.both_complete(
      () => Sieves.new(layout, atlas, known.features.map(feature => feature.test)),
      () => Census.new(layout, atlas, known),
    )

    Source.computed(sieves, counter)
  } else {
    Source.stored(Stored.new(layout, atlas, legal, known))
  }

  Features { ranking: Ranking.new(known), column_count: known.size, all: known.features, source }
}

// Returns the positions of a set that pass a test, or with `is_negated` those that fail it.
pub fn Features.narrow(self, set: [Chunk], test: Size, is_negated: Bool = false) -> Sparse {
  match @source {
    :stored(stored) => stored.narrow(set, @all[test], is_negated)
    :computed(sieves, _) => sieves.narrow(set, test, is_negated)
  }
}

// Returns how many of a sample's positions are in each column.
pub fn Features.totals(self, sample: [Chunk]) -> Totals {
  var totals = List.filled(@column_count + census.spare_totals, i32(0))
  totals[everything] = i32(bits.count(sample))
  match @source {
    :stored(stored) => stored.add_counts(sample, edit totals)
    :computed(_, counter) => counter.add_counts(sample, edit totals)
  }

  totals
}
