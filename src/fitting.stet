// Tunes the tests of one rule, so that it covers many positions that it would fix and few that it
// would harm. A test is named by its index in `Features.all`.
import cpu/simd512
import ./bits { Block, Indexed, Sparse, block_words }
import ./features { Features }
import ./rivals
import ./tallies { Tallied }

// The positions that a rule would put right if it covered them, and those that it would put wrong.
pub data Stakes { fixes: Tallied, harms: Tallied }

fn Stakes.net(self) -> F64 { F64(@fixes.tally.count - @harms.tally.count) }

pub fn Stakes.narrowed(self, features: Features, test: Size) -> Stakes {
  Stakes { fixes: @fixes.narrowed(features, test), harms: @harms.narrowed(features, test) }
}

pub fn Stakes.flips(self) -> Sparse { bits.either(@fixes.set, @harms.set) }

// A rule's tests, and the stakes that pass them all.
pub data Fit { tests: List<Size>, covered: Stakes }

// What a rule for some outcome meets: the positions that are wrong without it, and the legal ones
// with other outcomes. Unless it's at the top of the list, only the positions in `reaching` get to
// it.
pub data Scene { wrong: read Indexed, others: read Indexed, reaching: [u64]? = none }

// `test_cost` is how many exceptions a test has to save to pay for its bytes.
pub data Fitter { features: read Features, scene: Scene, test_cost: F64 }

// Calls visit with a block's first word, its fixes and its harms, among the positions that pass
// `tests` and fail `failed`. It ignores `reaching`.
pub inline fn Fitter.each_block(self, tests: [Size], failed: Size?, visit: fn(Size, Block, Block)) {
  (wrong, others) = (@scene.wrong, @scene.others)
  @features.each_block(tests, failed, others, wrong, (first, block) => {
    var fixes = [u64(0); 64], harms = copy block
    if wrong.occupied[first / block_words] & bits.occupied(block) != 0 {
      (is_wrong, is_other) = (wrong.words[first..][..64], others.words[first..][..64])
      for k in 0..64 { fixes[k] = block[k] & ~is_other[k] }
      for k in 0..64 { harms[k] = block[k] & ~is_wrong[k] }
    }

    visit(first, fixes, harms)
  })
}

// Returns the stakes that pass `tests` and fail `failed`.
pub simd fn Fitter.stakes(self, tests: [Size], failed: Size? = none) -> Stakes {
  simd512.enable()
  var fixes = Sparse(), harms = Sparse()
  @each_block(tests, failed, (first, fixed, harmed) => {
    bits.push_block(edit fixes, first, fixed)
    bits.push_block(edit harms, first, harmed)
  })

  if @scene.reaching is some(reaching) {
    fixes.truncate(bits.retain(edit fixes, word => reaching[word]))
    harms.truncate(bits.retain(edit harms, word => reaching[word]))
  }

  Stakes { fixes: Tallied.new(fixes), harms: Tallied.new(harms) }
}

pub fn Fitter.fit(self, take tests: List<Size>) -> Fit { Fit { covered: @stakes(tests), tests } }

fn Fitter.narrow(self, stakes: Stakes, test: Size, is_negated: Bool = false) -> Stakes {
  Stakes {
    fixes: Tallied.new(@features.narrow(stakes.fixes.set, test, is_negated)),
    harms: Tallied.new(@features.narrow(stakes.harms.set, test, is_negated)),
  }
}

fn Fitter.flip(self, edit stakes: Stakes, flips: Stakes) {
  stakes.fixes.flip(@features, flips.fixes.set)
  stakes.harms.flip(@features, flips.harms.set)
}

// Drops, replaces and adds single tests for as long as that makes the rule worth more. It goes
// through the tests in order, then tries adding one, and starts again.
pub fn Fitter.tune(self, edit fit: Fit) {
  // This has each test, and then the end of the list, if looking at it again would change nothing.
  var settled = List.filled(fit.tests.size + 1, false), at = 0
  while settled.has(false) {
    size = fit.tests.size
    if not settled[at]
        and (if at == size { @add_test(edit fit) } else { @revise_test(edit fit, at) }) {
      settled = List.filled(fit.tests.size + 1, false)
      if fit.tests.size < size {
        settled[fit.tests.size] = true
        continue
      }
    }

    settled[at] = true
    at = if at == size { 0 } else { at + 1 }
  }
}

// Returns whether it dropped or replaced the test.
fn Fitter.revise_test(self, edit fit: Fit, at: Size) -> Bool {
  test = fit.tests[at]
  barred = @stakes(fit.tests[..at] + fit.tests[at + 1..], failed: test)
  rival = rivals.best_rival(
    @features,
    test,
    edit fit.covered.fixes,
    edit fit.covered.harms,
    barred.fixes,
    barred.harms,
  )

  swap = if rival is some(other) and other != test {
    some((other, @narrow(barred, other), @narrow(fit.covered, other, is_negated: true)))
  } else {
    none
  }

  gain = if swap is some((_, gained, lost)) { max(gained.net() - lost.net(), 0.0) } else { 0.0 }
  if gain - barred.net() < @test_cost and fit.tests.size > 1 {
    _ = fit.tests.remove(at)
    @flip(edit fit.covered, barred)
  } else if swap is some((other, gained, lost)) and gain > 0.0 {
    fit.tests[at] = other
    @flip(edit fit.covered, lost)
    @flip(edit fit.covered, gained)
  } else {
    return false
  }

  true
}

// Returns whether it added a test.
fn Fitter.add_test(self, edit fit: Fit) -> Bool {
  if F64(fit.covered.harms.tally.count) <= @test_cost { return false }
  extra = @features.ranking.best_net(
    fit.covered.fixes.estimate(@features),
    fit.covered.harms.estimate(@features),
  )

  lost = @narrow(fit.covered, extra, is_negated: true)
  if -lost.net() <= @test_cost { return false }
  fit.tests.push(extra)
  @flip(edit fit.covered, lost)
  true
}
