import random
import ./samples

test "a block gets the outcomes that its legal positions do one by one" {
  set_time_limit(120s)
  shape = samples.chess_sized(each(2, 3))
  atlas = Atlas.new(shape)
  source = samples.striped_table(shape, [0, 1, 3, 2, 3, 3, 0])
  var rng = random.new(each(1, 2))
  list = samples.random_list(shape, atlas, edit rng)
  ruling = Ruling.new(shape, atlas, list)
  for block in 0..shape.position_count / block_size by 37 {
    outcomes = ruling.outcomes(source, block)
    for at in 0..block_size {
      index = block * block_size + at
      if source.cell(index) == illegal { continue }
      expect outcomes[at / 64][at % 64] == list.outcome(atlas, shape.position_at(index))
    }
  }
}
