// What `probe` tells a user, given what `shrink` and `check` claim.
part of probing

// Rule 1 of NOTES.md: from a file that `shrink` wrote, `probe` prints the table's outcome for
// any legal position that's named, and never refuses one.
pub proof fn probe_tells_the_truth(
  source: Table,
  file: [u8],
  index: Size,
  turn: Str,
  squares: [Text],
) {
  require shrink.is_file_for(file, source)
  require index < source.layout.position_count, source.entry(index) != illegal
  require source.layout.names(index, turn, squares)
  claim not (probe(packed.decode(file), turn, squares) fails _)
  claim states_outcome(
    probe(packed.decode(file), turn, squares).text,
    source.layout,
    source.entry(index),
  )

  packed.decode(file).scope.refusals.spare_legal(source, index)
}

// From such a file, `probe` refuses a position that has a slip which the table never allows.
pub proof fn probe_catches_slips(
  source: Table,
  file: [u8],
  slip: Slip,
  index: Size,
  turn: Str,
  squares: [Text],
) {
  require shrink.is_file_for(file, source)
  require index < source.layout.position_count, source.layout.names(index, turn, squares)
  require slip.occurs(source.layout, index), not slip.is_legal_in(source)
  require source.layout.pieces.size <= 5 or every other: Slip { not other.is_legal_in(source) }
  claim probe(packed.decode(file), turn, squares) fails _

  packed.decode(file).scope.refusals.catch_slip(source, slip, index)
}

// Rule 6: if `check` finds no difference, `probe` prints the table's outcome for any legal position
// that's named, whichever table the file came from.
pub proof fn check_vouches_for_probe(
  small: Packed,
  source: Table,
  index: Size,
  turn: Str,
  squares: [Text],
) {
  require checking.compare(small, source) is none
  require index < source.layout.position_count, source.entry(index) != illegal
  require source.layout.names(index, turn, squares)
  claim not (probe(small, turn, squares) fails _)
  claim states_outcome(probe(small, turn, squares).text, source.layout, source.entry(index))
}
