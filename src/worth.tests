import random
import ./samples { plain_size, without_rule }

// The table follows the rules apart from some noise, but not all of them pay, and one is repeated.
fn expect_pruned(shape: Layout, seed: u64) {
  (atlas, source) = (Atlas.new(shape), samples.random_table(shape, seed))
  var rng = random.new(seed)
  var list = samples.random_list(shape, atlas, edit rng)
  list.rules.push(list.rules[0])
  for at, running in gaps_without(source, atlas, list) {
    expect running.gaps == Gaps.of(samples.pack_whole(source, without_rule(list, at)).exceptions)
  }

  small = prune(source, atlas, samples.pack_whole(source, list))
  size = small.encode().size
  expect small.list.rules.size < list.rules.size and size < plain_size(source, small.scope, list)
  for at in 0..small.list.rules.size {
    expect plain_size(source, small.scope, without_rule(small.list, at)) > size
  }
}

test "rules that don't pay are dropped, from any small table" (seed: u64) {
  set_time_limit(120s)
  expect_pruned(samples.small_layout(), seed)
}

test "rules that don't pay are dropped on 64 squares, and from a table of several batches" {
  set_time_limit(120s)
  expect_pruned(samples.chess_sized(each(2, 3)), 1)
}
