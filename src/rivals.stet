// Looks for a better test than one that a rule has.
//
// There seldom is one, and that usually shows early. Once a part of the harms has been counted,
// most tests let in too many to catch up, even if they keep every fix that's left. The few others
// are then tried one by one. The answer is the same as if everything had been counted.
import ./bits { Sparse }
import ./features { Features }
import ./ranking { Estimate }
import ./tallies { Tallied }

// One test is tried on this many words before it's asked whether it can still catch up.
const trial_words = 128

// Counting fewer words than this takes mostly the time to start and finish.
const few_words = 24

// A set's sample, of which `counted` has all but `pending`. `incumbent` is about how many of the
// set's positions pass the rule's own test.
data Progress { counted: Estimate, pending: Sparse, incumbent: F64, is_exact: Bool }

// The set is `covered`, which passes the rule's own test, and `barred`, which fails it.
fn Progress.new(features: Features, test: Size, covered: Tallied, barred: Tallied) -> Progress {
  if covered.set.size + barred.set.size > features.sample_words {
    whole = bits.either(covered.set, barred.set)
    if whole.size > features.sample_words {
      pending = tallies.sample(whole, features.sample_words)
      scale = tallies.scale(covered.tally.count + barred.tally.count, bits.count(pending))
      incumbent = F64(features.count(pending, test)) * scale
      counted = Estimate { totals: features.totals([]), scale }
      return Progress { counted, pending, incumbent, is_exact: false }
    }
  }

  counted = covered.tally.estimate else panic("a set that needs no sample has been counted")
  Progress { counted, pending: barred.set, incumbent: F64(covered.tally.count), is_exact: true }
}

fn Progress.pending_weight(self) -> F64 { F64(bits.count(@pending)) * @counted.scale }

// Counts one in every `stride` of the pending words, or more if that would be very few.
fn Progress.advance(edit self, features: Features, stride: Size) {
  step = min(stride, @pending.size / few_words)
  if step <= 1 {
    features.add_totals(@pending, edit @counted.totals)
    @pending.clear()
    return
  }

  var part = Sparse(), rest = Sparse()
  rest.reserve(@pending.size)
  for run in @pending.chunks(step) {
    part.push(run[0])
    rest.extend(run[1..])
  }

  features.add_totals(part, edit @counted.totals)
  @pending = rest
}

// Returns about how many of the set's positions pass a test, or fewer if that's enough to be
// `too_many`.
inline fn Progress.finish(self, features: Features, test: Size, too_many: fn(F64) -> Bool) -> F64 {
  var count = features.all[test].count(@counted.totals)
  for part in @pending.chunks(trial_words) {
    if too_many(F64(count) * @counted.scale) { break }
    count += features.count(part, test)
  }

  F64(count) * @counted.scale
}

// Returns the first test that would keep the most fixes less harms in place of `test`, by
// estimates. Returns none if it's certain that no test would do better than `test` does.
pub fn best_rival(
  features: Features,
  test: Size,
  fixes: Tallied,
  harms: Tallied,
  barred_fixes: Tallied,
  barred_harms: Tallied,
) -> Size? {
  var fixed = Progress.new(features, test, fixes, barred_fixes)
  var harmed = Progress.new(features, test, harms, barred_harms)

  // Among estimates even a tie matters, since the test that wins it may really be better.
  target = fixed.incumbent
    - harmed.incumbent
    + if fixed.is_exact and harmed.is_exact { 1.0 } else { 0.0 }

  // A test that bars nothing is out of the running once this much more harm has been counted.
  lead = fixed.counted.whole() + fixed.pending_weight() - harmed.counted.whole() - target
  var stride = (harmed.pending_weight() / (2.0 * max(lead, 1.0))).to_int_clamped(1, 64)
  loop {
    fixed.advance(features, stride)
    harmed.advance(features, stride)
    running =
      features.ranking.able_to_net(fixed.counted, harmed.counted, target - fixed.pending_weight())
    if running.size <= features.tests_per_count()
        or (fixed.pending.is_empty() and harmed.pending.is_empty()) {
      var best: Size? = none, highest = target
      for rival in running.sorted() {
        kept = fixed.finish(features, rival, _ => false)
        net = kept - harmed.finish(features, rival, harm => kept - harm < highest)
        if net > highest or (net == highest and best is none) {
          (best, highest) = (some(rival), net)
        }
      }

      return best
    }

    stride /= 3
  }
}
