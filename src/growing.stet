// Grows a rule from nothing, one test at a time.
//
// An outcome's next rule usually begins with the same tests as its last, and the rule that was
// added in between has changed few of their stakes. So each step's tallies are kept, and brought up
// to date. The stakes themselves are only listed when a tally has to be made afresh.
import cpu/simd512
import ./bits { Chunk, Sparse }
import ./fitting { Fit, Fitter, Stakes }
import ./ranking { Breadth }
import ./tallies { Change, Outline, Tally }

// How a rule for one outcome was last grown, at the top of a list.
pub type Trail { steps: List<Step> = [] }

// The tallies of the stakes that pass the earlier steps' tests, and the test that gains most there.
data Step { fixes: Tally, harms: Tally, test: Size? = none }

// Returns the step after these tests, whose sets have at most `most_words` each. `listed` has their
// stakes if those are known, and is given them if they're few enough to be worth listing.
fn Step.new(fitter: Fitter, tests: [Size], most_words: Size, edit listed: Stakes?) -> Step {
  if listed is none and is_few(fitter, most_words) { listed = fitter.stakes(tests) }
  if listed is some(stakes) {
    return Step { fixes: stakes.fixes.tally, harms: stakes.harms.tally }
  }

  (fixes, harms) = outlines(fitter, tests)
  Step { fixes: tally(fitter, tests, fixes, :fixes), harms: tally(fitter, tests, harms, :harms) }
}

// Most of a large set isn't sampled, so it's quicker to outline it and then list just the sample.
fn is_few(fitter: Fitter, words: Size) -> Bool { words <= 8 * fitter.features.sample_words }

simd fn outlines(fitter: Fitter, tests: [Size]) -> (Outline, Outline) {
  simd512.enable()
  var fixes = Outline.new(), harms = Outline.new()
  fitter.each_block(tests, none, (first, fixed, harmed) => {
    fixes.add(first, fixed)
    harms.add(first, harmed)
  })

  (fixes, harms)
}

type Side = fixes | harms

fn tally(fitter: Fitter, tests: [Size], outline: Outline, side: Side) -> Tally {
  (wrong, others) = (fitter.scene.wrong.words[..], fitter.scene.others.words[..])
  (having, lacking) = if side == :fixes { (wrong, others) } else { (others, wrong) }
  outline.tally(fitter.features, words => {
    var sample = words.map(word => Chunk { word, bits: having[word] & ~lacking[word] })
    for test in tests { sample = fitter.features.narrow(sample, test) }
    sample
  })
}

fn Step.size(self) -> Size { max(@fixes.size, @harms.size) }

fn Step.is_complete(self) -> Bool { @fixes.estimate is not none and @harms.estimate is not none }

pub fn Trail.new() -> Trail { Trail {} }

// Adds one test after another, each for its gain. Returns the tests up to where the rule was worth
// most, or none if it was never worth its bytes. `flips` are the positions that have gone from
// right to wrong, or from wrong to right, since the trail was last used.
pub fn Trail.grow(edit self, fitter: Fitter, flips: [Chunk], breadth: Breadth) -> Fit? {
  // `changed` has the positions that pass the tests so far, in the words where any of them flipped.
  var changed = Sparse(), listed: Stakes? = none
  if @steps.is_empty() {
    @steps.push(Step.new(fitter, [], fitter.scene.others.words.size, edit listed))
  } else {
    changed = flips.map(chunk => Chunk { ..chunk, bits: u64.max_value() })
    @steps[0].catch_up(fitter, flips, edit changed)
  }

  var tests = List<Size>(), best_size = 0, best_worth = 0.0
  loop {
    depth = tests.size
    (fixes, harms) = (F64(@steps[depth].fixes.count), F64(@steps[depth].harms.count))
    if fixes - F64(depth + 1) * fitter.test_cost <= best_worth { break }

    purity = fixes / (fixes + harms)
    last_test = @steps[depth].test
    test = if changed.is_empty() and last_test is some(unchanged) {
      unchanged
    } else {
      @steps[depth].choose(fitter, tests, edit listed, purity, breadth)
    }

    tests.push(test)
    if test == last_test {
      changed = fitter.features.narrow(changed, test)
      @steps[depth + 1].catch_up(fitter, flips, edit changed)
      listed = if @steps[depth + 1].is_complete() {
        none
      } else {
        listed.map(stakes => stakes.narrowed(fitter.features, test))
      }
    } else {
      changed.clear()
      listed = listed.map(stakes => stakes.narrowed(fitter.features, test))
      step = Step.new(fitter, tests, @steps[depth].size(), edit listed)
      @steps.truncate(depth + 1)
      @steps.push(step)
    }

    kept = @steps[depth + 1]
    (kept_fixes, kept_harms) = (F64(kept.fixes.count), F64(kept.harms.count))
    if kept_fixes <= purity * (kept_fixes + kept_harms) { break }
    worth = kept_fixes - kept_harms - F64(tests.size) * fitter.test_cost
    if worth > best_worth { (best_size, best_worth) = (tests.size, worth) }
  }

  // Any later steps have missed these changes.
  if not changed.is_empty() {
    @steps.truncate(tests.size + 1)
    @steps[tests.size].test = none
  }

  if best_size == 0 { return none }
  tests.truncate(best_size)
  var covered = fitter.stakes(tests)
  (covered.fixes.tally, covered.harms.tally) = (@steps[best_size].fixes, @steps[best_size].harms)
  Fit { tests, covered }
}

// Finds and records the test that gains most. If that needs the stakes, it leaves them in `listed`.
fn Step.choose(
  edit self,
  fitter: Fitter,
  tests: [Size],
  edit listed: Stakes?,
  purity: F64,
  breadth: Breadth,
) -> Size {
  if not @is_complete() and listed is none {
    if is_few(fitter, @size()) {
      listed = fitter.stakes(tests)
    } else {
      (fixes, harms) = outlines(fitter, tests)
      if @fixes.estimate is none { @fixes = tally(fitter, tests, fixes, :fixes) }
      if @harms.estimate is none { @harms = tally(fitter, tests, harms, :harms) }
    }
  }

  if edit listed is some(stakes) {
    @fixes.share(fitter.features, edit stakes.fixes)
    @harms.share(fitter.features, edit stakes.harms)
  }

  (some(fixes), some(harms)) = (@fixes.estimate, @harms.estimate) else panic("both were just made")
  test = fitter.features.ranking.best_gain(fixes, harms, purity, breadth)
  @test = test
  test
}

// Applies the flips that are in `changed`, and drops the words of that which have none.
fn Step.catch_up(edit self, fitter: Fitter, flips: [Chunk], edit changed: Sparse) {
  (wrong, others) = (fitter.scene.wrong.words[..], fitter.scene.others.words[..])
  var fixes = List<Change>(), harms = List<Change>(), at = Size(0), size = 0
  for place in 0..changed.size {
    Chunk { word, bits: passing } = changed[place]
    flipped = passing & bits.next_word(flips, edit at, word)
    if flipped == 0 { continue }
    changed[size] = Chunk { word, bits: passing }
    size += 1

    at_stake = passing & (wrong[word] ^ others[word])
    if flipped & ~others[word] != 0 {
      after = at_stake & ~others[word]
      fixes.push(Change { word, before: after ^ (flipped & ~others[word]), after })
    }

    if flipped & others[word] != 0 {
      after = at_stake & others[word]
      harms.push(Change { word, before: after ^ (flipped & others[word]), after })
    }
  }

  changed.truncate(size)
  if not fixes.is_empty() { @fixes.change(fitter.features, fixes) }
  if not harms.is_empty() { @harms.change(fitter.features, harms) }
}
