// Tunes the tests of one rule, so that it covers many positions that it would fix and few that it
// would harm. A test is named by its index in `Features.all`.
import parallel
import cpu/simd512
import ./bits { Block, Indexed, Sparse, block_words }
import ./features { Features }
import ./rivals
import ./tallies { Tallied }

// The positions that a rule would put right if it covered them, and those that it would put wrong.
pub data Stakes { fixes: Tallied, harms: Tallied }

fn Stakes.net(self) -> F64 { F64(@fixes.tally.count - @harms.tally.count) }

pub fn Stakes.narrowed(self, features: Features, test: Size) -> Stakes {
  Stakes { fixes: @fixes.narrowed(features, test), harms: @harms.narrowed(features, test) }
}

pub fn Stakes.flips(self) -> Sparse { bits.either(@fixes.set, @harms.set) }

// A rule's tests, and the stakes that pass them all if those have been listed.
pub data Fit { tests: List<Size>, covered: Stakes? }

// What a rule for some outcome meets: the positions that are wrong without it, and the legal ones
// with other outcomes. Unless it's at the top of the list, only the positions in `reaching` get to
// it.
// `flipped` has those that have gone from right to wrong, or back, since the last rule was fitted.
pub data Scene {
  wrong: read Indexed,
  others: read Indexed,
  reaching: [u64]? = none,
  flipped: read Indexed? = none,
}

// `test_cost` is how many exceptions a test has to save to pay for its bytes.
pub data Fitter { features: read Features, scene: Scene, test_cost: F64 }

// Calls visit with a block's first word, its fixes and its harms, among the positions that pass
// `tests` and fail `failed`. It ignores `reaching`.
pub inline fn Fitter.each_block(self, tests: [Size], failed: Size?, visit: fn(Size, Block, Block)) {
  (wrong, others) = (@scene.wrong, @scene.others)
  @features.each_block(tests, failed, others, wrong, (first, block) => {
    var fixes = [u64(0); 64], harms = copy block
    if wrong.occupied[first / block_words] & bits.occupied(block) != 0 {
      (is_wrong, is_other) = (wrong.words[first..][..64], others.words[first..][..64])
      for k in 0..64 { fixes[k] = block[k] & ~is_other[k] }
      for k in 0..64 { harms[k] = block[k] & ~is_wrong[k] }
    }

    visit(first, fixes, harms)
  })
}

// Returns the stakes that pass `tests` and fail `failed`.
pub simd fn Fitter.stakes(self, tests: [Size], failed: Size? = none) -> Stakes {
  simd512.enable()
  var fixes = Sparse(), harms = Sparse()
  @each_block(tests, failed, (first, fixed, harmed) => {
    bits.push_block(edit fixes, first, fixed)
    bits.push_block(edit harms, first, harmed)
  })

  if @scene.reaching is some(reaching) {
    fixes.truncate(bits.retain(edit fixes, word => reaching[word]))
    harms.truncate(bits.retain(edit harms, word => reaching[word]))
  }

  Stakes { fixes: Tallied.new(fixes), harms: Tallied.new(harms) }
}

fn Fitter.narrow(self, stakes: Stakes, test: Size, is_negated: Bool = false) -> Stakes {
  Stakes {
    fixes: Tallied.new(@features.narrow(stakes.fixes.set, test, is_negated)),
    harms: Tallied.new(@features.narrow(stakes.harms.set, test, is_negated)),
  }
}

fn Fitter.flip(self, edit stakes: Stakes, flips: Stakes) {
  stakes.fixes.flip(@features, flips.fixes.set)
  stakes.harms.flip(@features, flips.harms.set)
}

// Returns the stakes that pass a rule's tests, and takes them from it.
pub fn Fitter.take_covered(self, edit fit: Fit) -> Stakes {
  fit.covered.take() else @stakes(fit.tests)
}

// Asks what's best beside the `others` of a rule's tests, in place of `test`, or as one more if
// that's none.
data Question { others: List<Size>, test: Size? }

// `worth` is the net of the test that was asked about, and `gain` is how much more the rival's is.
data Verdict { rival: Size, worth: F64, gain: F64 }

// The verdicts from tuning one outcome's last new rule. The next is mostly tuned by the same
// questions, whose answers stand unless a position that passes their other tests has been flipped
// since.
pub type Verdicts { known: Map<Question, Verdict> = Map() }

pub fn Verdicts.new() -> Verdicts { Verdicts {} }

// How the stakes that a rule covers would change, if its test were dropped or gave way to the
// rival.
data Effects { barred: Stakes, gained: Stakes, lost: Stakes }

// A verdict, with its effects if they were worked out and may be needed.
data Finding { verdict: Verdict, effects: Effects? = none }

// Returns the question about the test at `at`, or about adding one if that's the end.
fn Fit.question(self, at: Size) -> Question {
  var others = copy @tests
  test = if at < others.size { some(others.remove(at)) } else { none }
  others.sort()
  Question { others, test }
}

type Action = keep | drop | replace | add

fn Fitter.action(self, question: Question, verdict: Verdict) -> Action {
  if question.test is none {
    return if verdict.gain > @test_cost { :add } else { :keep }
  }

  if verdict.worth + verdict.gain < @test_cost and not question.others.is_empty() { return :drop }
  if verdict.gain > 0.0 { :replace } else { :keep }
}

// Drops, replaces and adds single tests for as long as that makes the rule worth more. It goes
// through the tests in order, then tries adding one, and starts again.
pub fn Fitter.tune(self, edit fit: Fit, earlier: Verdicts) -> Verdicts {
  // This has each test, and then the end of the list, if looking at it again would change nothing.
  var settled = List.filled(fit.tests.size + 1, false), at = 0, verdicts = Verdicts.new()
  var ahead = List<Finding?>()
  while settled.has(false) {
    size = fit.tests.size
    if not settled[at] {
      question = fit.question(at)
      finding = match earlier.known.get(question) {
        some(verdict) if not @has_flipped(question.others) => Finding { verdict }
        else => @find(edit fit, at, settled, edit ahead)
      }

      action = @action(question, finding.verdict)
      verdicts.known[question] = finding.verdict
      if action != :keep {
        @apply(edit fit, at, action, finding)
        (settled, ahead) = (List.filled(fit.tests.size + 1, false), [])
      }

      if action == :drop {
        settled[fit.tests.size] = true
        continue
      }
    }

    settled[at] = true
    at = if at == size { 0 } else { at + 1 }
  }

  verdicts
}

// Changes the rule at `at`, and brings the stakes that it covers up to date, or forgets them.
fn Fitter.apply(self, edit fit: Fit, at: Size, action: Action, finding: Finding) {
  match action {
    :keep => return
    :drop => _ = fit.tests.remove(at)
    :replace => fit.tests[at] = finding.verdict.rival
    :add => fit.tests.push(finding.verdict.rival)
  }

  if finding.effects is some(Effects { barred, gained, lost })
      and edit fit.covered is some(covered) {
    if action != :drop { @flip(edit covered, lost) }
    @flip(edit covered, if action == :drop { barred } else { gained })
  } else {
    fit.covered = none
  }
}

// Ends a look ahead, since what's found about later tests is void once the rule changes.
type Changed = changed

// Returns the finding at `at`. In a rule that's being revised most tests stay, so the later ones
// are examined at the same time, on other cores, and their findings wait in `ahead`.
fn Fitter.find(
  self,
  edit fit: Fit,
  at: Size,
  settled: [Bool],
  edit ahead: List<Finding?>,
) -> Finding {
  ahead.grow_to(settled.size, none)
  if ahead[at].take() is some(finding) { return finding }

  // The cores only read the covered stakes, so whatever they'll need is counted first.
  var covered = @take_covered(edit fit)
  is_last = at == fit.tests.size
  if is_last or covered.fixes.set.size <= @features.sample_words {
    _ = covered.fixes.estimate(@features)
  }

  if is_last or covered.harms.set.size <= @features.sample_words {
    _ = covered.harms.estimate(@features)
  }

  end = if @scene.reaching is none { at + 1 } else { max(at + 1, fit.tests.size) }
  edit later = ahead[at..end]
  parallel.each_index(later.size, k => {
    if settled[at + k] { return }
    question = fit.question(at + k)
    finding = @examine(covered, question)
    if @action(question, finding.verdict) == :keep {
      later[k] = Finding { verdict: finding.verdict }
    } else {
      later[k] = finding
      fail Changed.changed
    }
  }) catch _ {}

  fit.covered = covered
  ahead[at].take() else panic("the first always runs")
}

simd fn Fitter.has_flipped(self, tests: [Size]) -> Bool {
  simd512.enable()
  flipped = @scene.flipped else return true
  var any = false
  @features.each_block(tests, none, flipped, flipped, (_, block) => {
    any |= not bits.is_empty(block)
  })

  any
}

fn Fitter.examine(self, covered: Stakes, question: Question) -> Finding {
  nothing = Stakes { fixes: Tallied.new([]), harms: Tallied.new([]) }
  (barred, rival) = match question.test {
    some(test) => {
      stakes = @stakes(question.others, failed: test)
      found =
        rivals.best_rival(@features, test, covered.fixes, covered.harms, stakes.fixes, stakes.harms)
      (stakes, found else test)
    }
    none => {
      (some(fixes), some(harms)) = (covered.fixes.tally.estimate, covered.harms.tally.estimate)
        else panic("both have been counted")
      (nothing, @features.ranking.best_net(fixes, harms))
    }
  }

  (gained, lost) = if rival == question.test {
    (nothing, nothing)
  } else {
    (@narrow(barred, rival), @narrow(covered, rival, is_negated: true))
  }

  verdict = Verdict { rival, worth: -barred.net(), gain: max(gained.net() - lost.net(), 0.0) }
  Finding { verdict, effects: Effects { barred, gained, lost } }
}
