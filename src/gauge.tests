import ./layout { Position }
import ./rules { Relation }
import ./samples
import ./bits

test "a sweep passes what its positions do one by one, with any number of pieces" {
  set_time_limit(120s)
  shape = samples.chess_sized(each(2, 3, 5))
  atlas = Atlas.new(shape)
  gauge = Gauge.new(atlas)
  for at, measure in measures.all(shape) {
    word = samples.crowded_set(shape, 1, u64(at))[0].word
    Position { turn, squares } = shape.position_at(word * 64)
    fixed = squares[..squares.size - 2].map(square => Square(square))
    sweep = Sweep { turn, fixed, other: squares[fixed.size], moves_last: at % 3 != 0 }
    positions = List.filled_by(64, k => {
      var position = Position { turn, squares: fixed.map(square => Size(square)) }
      position.squares.extend(if sweep.moves_last { [sweep.other, k] } else { [k, sweep.other] })
      position
    })

    for relation in Relation.all {
      test = Test { measure, relation, value: measure.value(atlas, positions[at % 64]) }
      expect gauge.passing(test, sweep) == bits.word_where(k => test.passes(atlas, positions[k]))
    }
  }
}
