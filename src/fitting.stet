// Chooses the tests of one rule, so that it covers many positions that it would fix and few that it
// would harm. A test is named by its index in `Features.all`.
import ./bits { Sparse }
import ./features { Features, Scene }
import ./ranking { Breadth }
import ./rivals
import ./tallies { Tally }

// The positions that a rule would put right if it covered them, and those that it would put wrong.
pub data Stakes { fixes: Tally, harms: Tally }

fn Stakes.net(self) -> F64 { F64(@fixes.count - @harms.count) }

pub fn Stakes.flips(self) -> Sparse { bits.union(@fixes.set, @harms.set) }

// A rule's tests, and the stakes that pass them all.
pub data Fit { tests: List<Size>, covered: Stakes }

// `test_cost` is how many exceptions a test has to save to pay for its bytes.
pub data Fitter { features: read Features, scene: Scene, test_cost: F64 }

// Returns the stakes that pass `tests` and fail `failed`.
fn Fitter.stakes(self, tests: [Size], failed: Size? = none) -> Stakes {
  (fixes, harms) = @features.stakes(@scene, tests, failed)
  Stakes { fixes: Tally.new(fixes), harms: Tally.new(harms) }
}

pub fn Fitter.fit(self, take tests: List<Size>) -> Fit { Fit { covered: @stakes(tests), tests } }

fn Fitter.narrow(self, stakes: Stakes, test: Size, is_negated: Bool = false) -> Stakes {
  Stakes {
    fixes: Tally.new(@features.narrow(stakes.fixes.set, test, is_negated)),
    harms: Tally.new(@features.narrow(stakes.harms.set, test, is_negated)),
  }
}

fn Fitter.flip(self, edit stakes: Stakes, flips: Stakes) {
  stakes.fixes.flip(@features, flips.fixes.set)
  stakes.harms.flip(@features, flips.harms.set)
}

// Adds one test after another, each for its gain. Returns the tests up to where the rule was worth
// most, or none if it was never worth its bytes.
pub fn Fitter.grow(self, breadth: Breadth) -> Fit? {
  var tests = List<Size>(), left = @stakes([]), best_size = 0, best_worth = 0.0
  var fixes = F64(left.fixes.count), harms = F64(left.harms.count)
  while fixes - F64(tests.size + 1) * @test_cost > best_worth {
    purity = fixes / (fixes + harms)
    (seen_fixes, seen_harms) = (left.fixes.estimate(@features), left.harms.estimate(@features))
    test = @features.ranking.best_gain(seen_fixes, seen_harms, purity, breadth)
    left = Stakes {
      fixes: left.fixes.narrowed(@features, test),
      harms: left.harms.narrowed(@features, test),
    }

    (fixes, harms) = (F64(left.fixes.count), F64(left.harms.count))
    if fixes <= purity * (fixes + harms) { break }
    tests.push(test)
    worth = fixes - harms - F64(tests.size) * @test_cost
    if worth > best_worth { (best_size, best_worth) = (tests.size, worth) }
  }

  tests.truncate(best_size)
  if tests.is_empty() { none } else { @fit(tests) }
}

// Drops, replaces and adds single tests for as long as that makes the rule worth more. It goes
// through the tests in order, then tries adding one, and starts again.
pub fn Fitter.tune(self, edit fit: Fit) {
  // This has each test, and then the end of the list, if looking at it again would change nothing.
  var settled = List.filled(fit.tests.size + 1, false), at = 0
  while settled.has(false) {
    size = fit.tests.size
    if not settled[at]
        and (if at == size { @add_test(edit fit) } else { @revise_test(edit fit, at) }) {
      settled = List.filled(fit.tests.size + 1, false)
      if fit.tests.size < size {
        settled[fit.tests.size] = true
        continue
      }
    }

    settled[at] = true
    at = if at == size { 0 } else { at + 1 }
  }
}

// Returns whether it dropped or replaced the test.
fn Fitter.revise_test(self, edit fit: Fit, at: Size) -> Bool {
  test = fit.tests[at]
  barred = @stakes(fit.tests[..at] + fit.tests[at + 1..], failed: test)
  rival = rivals.best_rival(
    @features,
    test,
    edit fit.covered.fixes,
    edit fit.covered.harms,
    barred.fixes,
    barred.harms,
  )

  swap = if rival is some(other) and other != test {
    some((other, @narrow(barred, other), @narrow(fit.covered, other, is_negated: true)))
  } else {
    none
  }

  gain = if swap is some((_, gained, lost)) { max(gained.net() - lost.net(), 0.0) } else { 0.0 }
  if gain - barred.net() < @test_cost and fit.tests.size > 1 {
    _ = fit.tests.remove(at)
    @flip(edit fit.covered, barred)
  } else if swap is some((other, gained, lost)) and gain > 0.0 {
    fit.tests[at] = other
    @flip(edit fit.covered, lost)
    @flip(edit fit.covered, gained)
  } else {
    return false
  }

  true
}

// Returns whether it added a test.
fn Fitter.add_test(self, edit fit: Fit) -> Bool {
  if F64(fit.covered.harms.count) <= @test_cost { return false }
  extra = @features.ranking.best_net(
    fit.covered.fixes.estimate(@features),
    fit.covered.harms.estimate(@features),
  )

  lost = @narrow(fit.covered, extra, is_negated: true)
  if -lost.net() <= @test_cost { return false }
  fit.tests.push(extra)
  @flip(edit fit.covered, lost)
  true
}
