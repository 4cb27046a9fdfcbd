// Chooses the tests of one rule, so that it covers many positions that it would fix and few that it
// would harm. A test is named by its index in `Features.all`.
import ./bits { Chunk, Sparse }
import ./features { Features }

// The positions that a rule would put right if it covered them, and those that it would put wrong.
pub data Stakes { fixes: Sparse, harms: Sparse }

// `test_cost` is how many exceptions a test has to save to pay for its bytes. A set with more words
// than `sample_words` is scored on a sample. The test that wins is then counted exactly.
pub data Fitter { features: read Features, test_cost: F64, sample_words: Size }

fn Stakes.net(self) -> F64 { F64(bits.count(@fixes) - bits.count(@harms)) }

fn Fitter.narrow(self, stakes: Stakes, test: Size) -> Stakes {
  feature = @features.all[test]
  Stakes {
    fixes: @features.narrow(stakes.fixes, feature),
    harms: @features.narrow(stakes.harms, feature),
  }
}

// Returns about how many of a set's positions pass each test.
fn Fitter.estimates(self, set: [Chunk]) -> List<F64> {
  if set.size <= @sample_words { return @features.counts(set).map(count => F64(count)) }

  // Words at a fixed stride could all have a piece on the same square, so each is moved by a hash.
  sample = List.filled_by(@sample_words, i => {
    start = i * set.size / @sample_words
    room = (i + 1) * set.size / @sample_words - start
    set[start + Int((u64(i) *% 0x9e37_79b9_7f4a_7c15).mul_high(u64(room)))]
  })

  scale = F64(bits.count(set)) / F64(bits.count(sample))
  @features.counts(sample).map(count => F64(count) * scale)
}

// Returns the first test with the highest score, given what it leaves of the fixes and the harms.
inline fn Fitter.best_test(self, stakes: Stakes, score: fn(F64, F64) -> F64) -> Size {
  fixes = @estimates(stakes.fixes)
  harms = @estimates(stakes.harms)
  var best = 0, highest = -F64.infinity()
  for test in 0..fixes.size {
    scored = score(fixes[test], harms[test])
    if scored > highest { (best, highest) = (test, scored) }
  }

  best
}

// Adds one test after another, each for how much purer it makes the rule, times the fixes that it
// keeps to the power of `breadth`. With a breadth of 1, that's Quinlan's FOIL gain. Returns the
// tests up to where the rule was worth most, or no tests if it was never worth its bytes.
pub fn Fitter.grow(self, stakes: Stakes, breadth: F64) -> List<Size> {
  var tests = List<Size>(), left = copy stakes, best_size = 0, best_worth = 0.0
  var fixes = F64(bits.count(left.fixes)), harms = F64(bits.count(left.harms))
  while fixes - F64(tests.size + 1) * @test_cost > best_worth {
    purity = fixes / (fixes + harms)
    test = @best_test(left, (kept_fixes, kept_harms) => {
      kept_purity = kept_fixes / (kept_fixes + kept_harms)
      if kept_purity > purity { kept_fixes.pow(breadth) * (kept_purity / purity).ln() } else { 0.0 }
    })

    left = @narrow(left, test)
    (fixes, harms) = (F64(bits.count(left.fixes)), F64(bits.count(left.harms)))
    if fixes <= purity * (fixes + harms) { break }
    tests.push(test)
    worth = fixes - harms - F64(tests.size) * @test_cost
    if worth > best_worth { (best_size, best_worth) = (tests.size, worth) }
  }

  tests.truncate(best_size)
  tests
}

// Drops, replaces and adds single tests for as long as that makes the rule worth more.
pub fn Fitter.tune(self, stakes: Stakes, take tests: List<Size>) -> List<Size> {
  loop {
    tuned = @tune_once(stakes, tests)
    if tuned == tests { return tests }
    tests = tuned
  }
}

fn Fitter.tune_once(self, stakes: Stakes, tests: [Size]) -> List<Size> {
  var kept = List<Size>(), passing_kept = copy stakes
  for at, test in tests {
    var without = copy passing_kept
    for later in tests[at + 1..] { without = @narrow(without, later) }
    rival = @best_test(without, (fixes, harms) => fixes - harms)
    net = @narrow(without, test).net()
    rival_net = @narrow(without, rival).net()
    is_only_test = kept.is_empty() and at == tests.size - 1
    if max(net, rival_net) - without.net() < @test_cost and not is_only_test { continue }

    chosen = if rival_net > net { rival } else { test }
    kept.push(chosen)
    passing_kept = @narrow(passing_kept, chosen)
  }

  extra = @best_test(passing_kept, (fixes, harms) => fixes - harms)
  if @narrow(passing_kept, extra).net() - passing_kept.net() > @test_cost { kept.push(extra) }
  kept
}
