// Applies a search's tests to sets of positions. A test is named by its index in `Features.all`.
import ./atlas { Atlas }
import ./bits { Chunk, Dense, Sparse }
import ./columns { Columns, Feature, Totals, everything }
import ./layout { Layout }
import ./ranking { Ranking }
import ./stored { Stored }

pub type Features {
  pub readonly all: List<Feature>,
  pub readonly ranking: Ranking,
  column_count: Size,
  stored: Stored,
}

// Only the positions in `legal` may be asked about.
pub fn Features.new(layout: Layout, atlas: Atlas, legal: Dense) -> Features {
  known = Columns.new(layout, atlas)
  stored = Stored.new(layout, atlas, legal, known)
  Features { ranking: Ranking.new(known), column_count: known.size, all: known.features, stored }
}

// Returns the positions of a set that pass a test, or with `is_negated` those that fail it.
pub fn Features.narrow(self, set: [Chunk], test: Size, is_negated: Bool = false) -> Sparse {
  @stored.narrow(set, @all[test], is_negated)
}

// Returns how many of a sample's positions are in each column.
pub fn Features.totals(self, sample: [Chunk]) -> Totals {
  var totals = List.filled(@column_count, i32(0))
  totals[everything] = i32(bits.count(sample))
  @stored.add_counts(sample, edit totals)
  totals
}
