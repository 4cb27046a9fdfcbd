import random
import ./board { Board }
import ./chase
import ./plain_search { PlainSearch }
import ./samples
import ./tables { illegal }

// A small `sample_words` makes a small table take the paths that large ones do.
fn expect_plain_list(source: Table, plan: Plan, max_rules: Size, sample_words: Size) {
  search =
    Search.new(source, Atlas.new(source.layout), samples.whole_scope(source.layout), sample_words)
  tests = search.features.all.map(feature => feature.test)
  plain = PlainSearch.new(source, tests, sample_words, is_listed: search.features.roster != :whole)
  expect search.attempt(plan, max_rules).list
    == plain.list(plan.otherwise, F64(plan.breadth), max_rules)
}

test "the search finds the plain one's rules for any small table" (seed: u64, sample: u8) {
  set_time_limit(120s)
  plan = Plan { otherwise: u8(seed % 3), breadth: 1 + Int(seed % 2) }
  expect_plain_list(samples.random_table(samples.small_layout(), seed), plan, 100, 1 + sample % 4)
}

test "the search finds the plain one's rules on 64 squares" {
  set_time_limit(120s)
  (seed, sample_words) = each((1, 2048), (2, 100), (3, 16), (4, 60))
  plan = Plan { otherwise: u8(seed % 3), breadth: 1 + seed % 2 }
  expect_plain_list(samples.random_table(samples.chess_sized(2), u64(seed)), plan, 6, sample_words)
}

test "the search finds the plain one's rules for the chase game" {
  set_time_limit(120s)
  plan = Plan { otherwise: 0, breadth: each(1, 2) }
  expect_plain_list(chase.solve(Board.parse(chase.meadow.lines()), 1), plan, 100, 40)
  expect_plain_list(chase.solve(Board.parse(["*...", ".#..", "...."]), 2), plan, 100, 20)
}

test "the search finds the plain one's rules among a few legal positions" (seed: u64, sample: u8) {
  set_time_limit(120s)
  var rng = random.new(seed)
  shape = [samples.open_layout(3, 3, 3, turns: 4), samples.chess_sized(2)][rng.below(2)]
  source = samples.sparse_table(shape, rng.below(150), edit rng)
  expect stores.choose(source) == :listed
  plan = Plan { otherwise: u8(seed % 3), breadth: 1 + Int(seed % 2) }
  expect_plain_list(source, plan, 4, 1 + sample % 4)
}

test "the search finds the plain one's rules for a noisy game of parity" (seed: u64) {
  set_time_limit(120s)
  var rng = random.new(seed)
  shape = samples.open_layout(3, 2, 3, turns: 2 + rng.below(3))
  (outcomes, noise, thinning) = (2 + rng.below(2), rng.below(9), [1, 1, 9][rng.below(3)])
  cells = List.filled_by(shape.position_count, index => {
    at = shape.position_at(index)
    if rng.below(thinning) > 0 { return illegal }
    if rng.below(100) < noise { return u8(rng.below(3)) }
    u8((at.turn + (at.squares[1] + at.squares[2]) % 2) % outcomes)
  })

  plan = Plan { otherwise: u8(rng.below(2)), breadth: 1 }
  expect_plain_list(Table.of(shape, cells), plan, rng.below(6), 2048)
}
