import random
import ./samples

test "lookups find the deciding rule, in whatever order they're asked" (seed: u64) {
  shape = samples.small_layout()
  atlas = Atlas.new(shape)
  var rng = random.new(seed)
  list = samples.random_list(shape, atlas, edit rng)
  var lookups = Lookups.new(shape, atlas, list), index = 0
  for _ in 0..40 {
    index =
      (index + [0, 1, 1, rng.below(shape.position_count)][rng.below(4)]) % shape.position_count
    first = rng.below(3)
    expect lookups.deciding_rule(index, first)
      == list.deciding_rule(atlas, shape.position_at(index), first)
  }
}
