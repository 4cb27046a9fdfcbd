// Which of three stores holds a table's columns (columns.stet) during its search.
import ./bits { word_bits }
import ./layout { Layout }
import ./tables { Table }

// - `stored` keeps each column's bits for all positions (stored.stet), and suits any table.
// - `computed` puts them together from small tables whenever they're needed (sieves.stet and
//   census.stet), and may also keep profiles to count thin sets with (profiles.stet).
// - `listed` keeps vectors and profiles for the legal positions alone (vectors.stet), and suits any
//   table. It's the only one whose bits aren't numbered as the table's positions are (roster.stet).
pub type Store = stored | computed(has_profiles: Bool) | listed

// A table's legal positions are listed if they're at most one in this many. With more of them that
// could take more memory, above all in place of computed columns, which take almost none.
const sparseness = 8
const sparseness_if_computable = 80

pub fn choose(source: Table) -> Store {
  shape = source.layout
  least = if is_computable(shape) { sparseness_if_computable } else { sparseness }
  if source.legal_count() <= shape.position_count / least { return :listed }
  if not is_computable(shape) { return :stored }

  // A table with many outcomes has thin sets, and enough of them to repay making the profiles. With
  // more than three pieces they'd take too much memory.
  :computed(shape.pieces.size == 3 and shape.outcomes.size > 4)
}

// Some loops are unrolled for each number of pieces. One more would be 2^36 positions for each
// turn.
const most_computable_pieces = 5

// Computing columns takes a word with a bit for each square of the last piece.
pub fn is_computable(shape: Layout) -> Bool {
  shape.board.size() == word_bits and 2 <= shape.pieces.size <= most_computable_pieces
}
