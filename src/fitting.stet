// Tunes the tests of one rule, so that it covers many positions that it would fix and few that it
// would harm. A test is named by its index in `Features.all`.
import cpu/simd512
import ./bits { Block, Indexed, Sparse, block_words }
import ./features { Features }
import ./rivals
import ./tallies { Tallied }

// The positions that a rule would put right if it covered them, and those that it would put wrong.
pub data Stakes { fixes: Tallied, harms: Tallied }

fn Stakes.net(self) -> F64 { F64(@fixes.tally.count - @harms.tally.count) }

pub fn Stakes.narrowed(self, features: Features, test: Size) -> Stakes {
  Stakes { fixes: @fixes.narrowed(features, test), harms: @harms.narrowed(features, test) }
}

pub fn Stakes.flips(self) -> Sparse { bits.either(@fixes.set, @harms.set) }

// A rule's tests, and the stakes that pass them all if those have been listed.
pub data Fit { tests: List<Size>, covered: Stakes? }

// What a rule for some outcome meets: the positions that are wrong without it, and the legal ones
// with other outcomes. Unless it's at the top of the list, only the positions in `reaching` get to
// it.
// `flipped` has those that have gone from right to wrong, or back, since the last rule was fitted.
pub data Scene {
  wrong: read Indexed,
  others: read Indexed,
  reaching: [u64]? = none,
  flipped: read Indexed? = none,
}

// `test_cost` is how many exceptions a test has to save to pay for its bytes.
pub data Fitter { features: read Features, scene: Scene, test_cost: F64 }

// Calls visit with a block's first word, its fixes and its harms, among the positions that pass
// `tests` and fail `failed`. It ignores `reaching`.
pub inline fn Fitter.each_block(self, tests: [Size], failed: Size?, visit: fn(Size, Block, Block)) {
  (wrong, others) = (@scene.wrong, @scene.others)
  @features.each_block(tests, failed, others, wrong, (first, block) => {
    var fixes = [u64(0); 64], harms = copy block
    if wrong.occupied[first / block_words] & bits.occupied(block) != 0 {
      (is_wrong, is_other) = (wrong.words[first..][..64], others.words[first..][..64])
      for k in 0..64 { fixes[k] = block[k] & ~is_other[k] }
      for k in 0..64 { harms[k] = block[k] & ~is_wrong[k] }
    }

    visit(first, fixes, harms)
  })
}

// Returns the stakes that pass `tests` and fail `failed`.
pub simd fn Fitter.stakes(self, tests: [Size], failed: Size? = none) -> Stakes {
  simd512.enable()
  var fixes = Sparse(), harms = Sparse()
  @each_block(tests, failed, (first, fixed, harmed) => {
    bits.push_block(edit fixes, first, fixed)
    bits.push_block(edit harms, first, harmed)
  })

  if @scene.reaching is some(reaching) {
    fixes.truncate(bits.retain(edit fixes, word => reaching[word]))
    harms.truncate(bits.retain(edit harms, word => reaching[word]))
  }

  Stakes { fixes: Tallied.new(fixes), harms: Tallied.new(harms) }
}

fn Fitter.narrow(self, stakes: Stakes, test: Size, is_negated: Bool = false) -> Stakes {
  Stakes {
    fixes: Tallied.new(@features.narrow(stakes.fixes.set, test, is_negated)),
    harms: Tallied.new(@features.narrow(stakes.harms.set, test, is_negated)),
  }
}

fn Fitter.flip(self, edit stakes: Stakes, flips: Stakes) {
  stakes.fixes.flip(@features, flips.fixes.set)
  stakes.harms.flip(@features, flips.harms.set)
}

// Returns the stakes that pass a rule's tests, and takes them from it.
pub fn Fitter.take_covered(self, edit fit: Fit) -> Stakes {
  fit.covered.take() else @stakes(fit.tests)
}

// Asks what's best beside the `others` of a rule's tests, in place of `test`, or as one more if
// that's none.
data Question { others: List<Size>, test: Size? }

// `worth` is the net of the test that was asked about, and `gain` is how much more the rival's is.
data Verdict { rival: Size, worth: F64, gain: F64 }

// The verdicts from tuning one outcome's last new rule. The next is mostly tuned by the same
// questions, whose answers stand unless a position that passes their other tests has been flipped
// since.
pub type Verdicts { known: Map<Question, Verdict> = Map() }

pub fn Verdicts.new() -> Verdicts { Verdicts {} }

// How the stakes that a rule covers would change, if its test were dropped or gave way to the
// rival.
data Effects { barred: Stakes, gained: Stakes, lost: Stakes }

// Drops, replaces and adds single tests for as long as that makes the rule worth more. It goes
// through the tests in order, then tries adding one, and starts again.
pub fn Fitter.tune(self, edit fit: Fit, earlier: Verdicts) -> Verdicts {
  // This has each test, and then the end of the list, if looking at it again would change nothing.
  var settled = List.filled(fit.tests.size + 1, false), at = 0, verdicts = Verdicts.new()
  while settled.has(false) {
    size = fit.tests.size
    if not settled[at] and @improve(edit fit, at, earlier, edit verdicts) {
      settled = List.filled(fit.tests.size + 1, false)
      if fit.tests.size < size {
        settled[fit.tests.size] = true
        continue
      }
    }

    settled[at] = true
    at = if at == size { 0 } else { at + 1 }
  }

  verdicts
}

// Drops or replaces the test at `at`, or adds one if that's the end. Returns whether it did.
fn Fitter.improve(
  self,
  edit fit: Fit,
  at: Size,
  earlier: Verdicts,
  edit verdicts: Verdicts,
) -> Bool {
  var others = copy fit.tests
  test = if at < others.size { some(others.remove(at)) } else { none }
  others.sort()
  question = Question { others, test }
  (verdict, effects) = match earlier.known.get(question) {
    some(known) if not @has_flipped(question.others) => (known, none)
    else => @examine(edit fit, question)
  }

  verdicts.known[question] = verdict
  is_dropped = test is not none and verdict.worth + verdict.gain < @test_cost and fit.tests.size > 1
  if is_dropped {
    _ = fit.tests.remove(at)
  } else if test is none and verdict.gain > @test_cost {
    fit.tests.push(verdict.rival)
  } else if test is not none and verdict.gain > 0.0 {
    fit.tests[at] = verdict.rival
  } else {
    return false
  }

  if effects is some(Effects { barred, gained, lost }) and edit fit.covered is some(covered) {
    if not is_dropped { @flip(edit covered, lost) }
    @flip(edit covered, if is_dropped { barred } else { gained })
  } else {
    fit.covered = none
  }

  true
}

simd fn Fitter.has_flipped(self, tests: [Size]) -> Bool {
  simd512.enable()
  flipped = @scene.flipped else return true
  var any = false
  @features.each_block(tests, none, flipped, flipped, (_, block) => {
    any |= not bits.is_empty(block)
  })

  any
}

fn Fitter.examine(self, edit fit: Fit, question: Question) -> (Verdict, Effects?) {
  nothing = Stakes { fixes: Tallied.new([]), harms: Tallied.new([]) }
  var covered = @take_covered(edit fit)
  (barred, rival) = match question.test {
    some(test) => {
      stakes = @stakes(question.others, failed: test)
      found = rivals.best_rival(
        @features,
        test,
        edit covered.fixes,
        edit covered.harms,
        stakes.fixes,
        stakes.harms,
      )
      (stakes, found else test)
    }
    none => {
      (fixes, harms) = (covered.fixes.estimate(@features), covered.harms.estimate(@features))
      (nothing, @features.ranking.best_net(fixes, harms))
    }
  }

  (gained, lost) = if rival == question.test {
    (nothing, nothing)
  } else {
    (@narrow(barred, rival), @narrow(covered, rival, is_negated: true))
  }

  fit.covered = covered
  verdict = Verdict { rival, worth: -barred.net(), gain: max(gained.net() - lost.net(), 0.0) }
  (verdict, Effects { barred, gained, lost })
}
