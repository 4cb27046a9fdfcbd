// Chooses the tests of one rule, so that it covers many positions that it would fix and few that it
// would harm. A test is named by its index in `Features.all`.
import ./bits { Chunk, Sparse }
import ./features { Features }
import ./ranking { Breadth, Estimate }

// The positions that a rule would put right if it covered them, and those that it would put wrong.
pub data Stakes { fixes: Sparse, harms: Sparse }

// `test_cost` is how many exceptions a test has to save to pay for its bytes. A set with more words
// than `sample_words` is scored on a sample. The test that wins is then counted exactly.
pub data Fitter { features: read Features, test_cost: F64, sample_words: Size }

fn Stakes.net(self) -> F64 { F64(bits.count(@fixes) - bits.count(@harms)) }

fn Fitter.narrow(self, stakes: Stakes, test: Size) -> Stakes {
  Stakes {
    fixes: @features.narrow(stakes.fixes, test),
    harms: @features.narrow(stakes.harms, test),
  }
}

// Returns about how many of a set's positions are in each column.
fn Fitter.estimate(self, set: [Chunk]) -> Estimate {
  if set.size <= @sample_words {
    return Estimate { totals: @features.totals(set), scale: 1.0 }
  }

  // Words at a fixed stride could all have a piece on the same square, so each is moved by a hash.
  sample = List.filled_by(@sample_words, i => {
    start = i * set.size / @sample_words
    room = (i + 1) * set.size / @sample_words - start
    set[start + Int((u64(i) *% 0x9e37_79b9_7f4a_7c15).mul_high(u64(room)))]
  })

  scale = F64(bits.count(set)) / F64(bits.count(sample))
  Estimate { totals: @features.totals(sample), scale }
}

fn Fitter.best_net(self, stakes: Stakes) -> Size {
  @features.ranking.best_net(@estimate(stakes.fixes), @estimate(stakes.harms))
}

// Adds one test after another, each for its gain. Returns the tests up to where the rule was worth
// most, or no tests if it was never worth its bytes.
pub fn Fitter.grow(self, stakes: Stakes, breadth: Breadth) -> List<Size> {
  var tests = List<Size>(), left = copy stakes, best_size = 0, best_worth = 0.0
  var fixes = F64(bits.count(left.fixes)), harms = F64(bits.count(left.harms))
  while fixes - F64(tests.size + 1) * @test_cost > best_worth {
    purity = fixes / (fixes + harms)
    test =
      @features.ranking.best_gain(@estimate(left.fixes), @estimate(left.harms), purity, breadth)
    left = @narrow(left, test)
    (fixes, harms) = (F64(bits.count(left.fixes)), F64(bits.count(left.harms)))
    if fixes <= purity * (fixes + harms) { break }
    tests.push(test)
    worth = fixes - harms - F64(tests.size) * @test_cost
    if worth > best_worth { (best_size, best_worth) = (tests.size, worth) }
  }

  tests.truncate(best_size)
  tests
}

// Drops, replaces and adds single tests for as long as that makes the rule worth more.
pub fn Fitter.tune(self, stakes: Stakes, take tests: List<Size>) -> List<Size> {
  loop {
    tuned = @tune_once(stakes, tests)
    if tuned == tests { return tests }
    tests = tuned
  }
}

fn Fitter.tune_once(self, stakes: Stakes, tests: [Size]) -> List<Size> {
  var kept = List<Size>(), passing_kept = copy stakes
  for at, test in tests {
    var without = copy passing_kept
    for later in tests[at + 1..] { without = @narrow(without, later) }
    rival = @best_net(without)
    net = @narrow(without, test).net()
    rival_net = @narrow(without, rival).net()
    is_only_test = kept.is_empty() and at == tests.size - 1
    if max(net, rival_net) - without.net() < @test_cost and not is_only_test { continue }

    chosen = if rival_net > net { rival } else { test }
    kept.push(chosen)
    passing_kept = @narrow(passing_kept, chosen)
  }

  extra = @best_net(passing_kept)
  if @narrow(passing_kept, extra).net() - passing_kept.net() > @test_cost { kept.push(extra) }
  kept
}
