// Looks up one position by its names, as `probe` does.
part proofs/probing

import ./checking
import ./layout { Invalid, Layout }
import ./packed { Packed }
import ./report { states_outcome }
import ./shrink
import ./slips { Refusals, Slip }
import ./tables { Table, illegal }

// `text` is for standard output, and `warning` for standard error.
pub data Reply { text: Text, warning: Text? }

// Fails if the names aren't those of a position, or it has a slip that the file refuses.
pub fn probe(small: Packed, turn: Str, squares: [Text]) -> Reply {
  claim never panics
  claim every index in 0..small.layout.position_count {
    if small.layout.names(index, turn, squares) {
      if small.scope.refusals.cover(small.layout, index) {
        fails
      } else {
        succeeds
          and states_outcome(result.text, small.layout, small.answer(index))
          and (result.warning is not none)
            == (small.scope.refusals.is_empty()
              and any slip: Slip { slip.occurs(small.layout, index) })
      }
    }
  }

  found = small.layout.find_position(turn, squares)
  warning = screen(small.scope.refusals, small.layout, found)
  Reply { text: report.explanation(small, found), warning }
}

// Fails for a slip that's refused. An old file can't tell which slips its game allows, so with one
// of those, this returns a warning of any slip.
fn screen(refusals: Refusals, shape: Layout, index: Size) -> Text? {
  proved require index < shape.position_count

  watched = if refusals.are_old() { Refusals.full() } else { refusals }
  slip = try watched.first_in(shape, index)
  message = slip.message(shape, shape.position_at(index).squares)
  if not refusals.are_old() { fail Invalid { message } }
  "{message}, but this rules file catches no slips"
}
