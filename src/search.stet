// Builds a list of rules from the bottom up. Each new rule goes above the others, and corrects some
// of what they get wrong. Counts of positions guide the fitting of a rule, but it's only kept if
// the file's exact size goes down.
import parallel
import cpu/simd512
import ./atlas { Atlas }
import ./bits { Block, Chunk, Compact, Dense, Indexed, Sparse }
import ./exceptions { Gaps }
import ./features { Features }
import ./fitting { Fit, Fitter, Scene, Verdicts }
import ./growing { Trail }
import ./layout { Layout, Outcome }
import ./mistakes { Mistakes }
import ./packed { Scope }
import ./parities { Parity }
import ./ranking { Breadth }
import ./rules { Codec, Rule, RuleList }
import ./stores
import ./tables { Table }

const typical_test_size = 2.0

// A table as bit vectors. `others` has, for each outcome, the legal positions without it.
// `scope` is only needed for a file's size.
pub type Search {
  layout: Layout,
  scope: Scope,
  codec: Codec,
  features: Features,
  legal: Indexed,
  others: List<Indexed>,
  parity: Parity?,
}

pub fn Search.new(source: Table, atlas: Atlas, scope: Scope, sample_words: Size = 2048) -> Search {
  layout = source.layout
  features = Features.new(source, atlas, stores.choose(source), sample_words)
  legal = Indexed.new(features.roster.legal(source))
  others = parallel.filled_by(layout.outcomes.size, outcome => {
    Indexed.new(features.roster.without_outcome(source, Outcome(outcome)))
  })

  parity = parities.best(layout, features, legal, others)
  Search { layout, scope, codec: Codec.new(layout), features, legal, others, parity }
}

// A rule whose tests are indexes in `Features.all`.
data Draft { tests: List<Size>, outcome: Outcome }

// A rule for a place in the list. `flips` are the positions there that it would put right or wrong,
// `gaps` are those of the exceptions after that, and `size` is the bytes that it and they would
// take.
data Offer { draft: Draft, flips: Sparse, gaps: Gaps, size: Size }

// Sorting the tests puts the turn first, and keeps those of one measure together.
fn Search.rule(self, draft: Draft) -> Rule {
  Rule { tests: draft.tests.sorted().map(test => @features.all[test].test), outcome: draft.outcome }
}

// Changes the positions that are wrong into those that are wrong once a rule has had its say.
simd fn Search.overrule(self, edit wrong: [u64], draft: Draft) {
  simd512.enable()
  @features.each_block(draft.tests, none, @legal, @legal, (first, covered) => {
    overrule_block(edit wrong[first..], @others[draft.outcome].words[first..], covered)
  })
}

inline fn overrule_block(edit wrong: [u64], others: [u64], covered: Block) {
  require wrong.size >= 64, others.size >= 64

  for k in 0..64 {
    wrong[k] = (wrong[k] & ~covered[k]) | (covered[k] & others[k])
  }
}

// Does that for the positions that still reach the rule. Returns them, and they reach no further.
simd fn Search.decide(self, edit reaching: Indexed, edit wrong: [u64], draft: Draft) -> Compact {
  simd512.enable()
  var decided = Compact.new()
  @features.each_block(draft.tests, none, reaching, reaching, (first, covered) => {
    overrule_block(edit wrong[first..], @others[draft.outcome].words[first..], covered)
    decided.add(first, covered)
  })

  decided.each_part(part => reaching.flip(part))
  decided
}

fn Search.offer(
  self,
  mistakes: Mistakes,
  fitter: Fitter,
  edit fit: Fit,
  outcome: Outcome,
) -> Offer {
  draft = Draft { tests: fit.tests, outcome }
  covered = fitter.take_covered(edit fit)
  flips = covered.flips()
  fit.covered = covered
  gaps = mistakes.gaps_after(@features.roster, flips)
  Offer { size: @codec.rule_size(@rule(draft)) + gaps.table_size(@layout), draft, flips, gaps }
}

// Prices a test by what the average exception costs.
fn Search.test_cost(self, gaps: Gaps) -> F64 {
  typical_test_size * (F64(gaps.count() + 1) / F64(gaps.table_size(@layout)))
}

// What's kept from fitting one outcome's last new rule.
data Memory { trail: Trail, verdicts: Verdicts }

// The positions that the last new rule flipped, both as a list and as a vector.
data Flipped { list: Sparse, vector: Indexed }

// Grows a rule for each outcome, and returns the best, if it saves more bytes than it takes.
fn Search.new_rule(
  self,
  mistakes: Mistakes,
  edit memories: [Memory],
  flipped: Flipped,
  breadth: Breadth,
) -> Offer? {
  test_cost = @test_cost(mistakes.gaps)
  var offers = List<Offer?>.filled(memories.size, none)
  parallel.each_index(memories.size, outcome => {
    edit memory = memories[outcome]
    scene = Scene { wrong: mistakes.wrong, others: @others[outcome], flipped: flipped.vector }
    fitter = Fitter { features: @features, scene, test_cost }
    earlier = replace(edit memory.verdicts, Verdicts.new())
    var fit = memory.trail.grow(fitter, flipped.list, breadth) else return
    memory.verdicts = fitter.tune(edit fit, earlier)
    offers[outcome] = @offer(mistakes, fitter, edit fit, Outcome(outcome))
  })

  var best: Offer? = none, smallest = mistakes.gaps.table_size(@layout)
  for offer in take offers {
    if offer is some(found) and found.size < smallest { (smallest, best) = (found.size, offer) }
  }

  best
}

// Returns the better of a rule and a tuned version, if that saves more bytes than it takes.
// `reaching` has the legal positions that no rule above it covers.
fn Search.revised_rule(self, reaching: Dense, mistakes: Mistakes, draft: Draft) -> Offer? {
  scene = Scene { reaching, wrong: mistakes.wrong, others: @others[draft.outcome] }
  fitter = Fitter { features: @features, scene, test_cost: @test_cost(mistakes.gaps) }
  var fit = Fit { tests: draft.tests, covered: none }
  var best = @offer(mistakes, fitter, edit fit, draft.outcome)
  _ = fitter.tune(edit fit, Verdicts.new())
  if fit.tests != draft.tests {
    tuned = @offer(mistakes, fitter, edit fit, draft.outcome)
    if tuned.size < best.size { best = tuned }
  }

  if best.size < mistakes.gaps.table_size(@layout) { best } else { none }
}

// Goes up a list, revising or dropping each rule in the light of all the others. Returns the rules
// that it kept, from the bottom up, and what they get wrong.
fn Search.revise(self, drafts: [Draft], otherwise: Outcome) -> (List<Draft>, Mistakes) {
  // This has the positions that the rules below the current one, by themselves, get wrong.
  var wrong_below = copy @others[otherwise].words
  var reaching = copy @legal, wrong = copy wrong_below
  var decided = drafts.map(draft => @decide(edit reaching, edit wrong, draft))
  var mistakes = Mistakes.new(@features.roster, wrong), bottom_up = List<Draft>()
  for draft in reverse drafts {
    freed = decided.pop() else panic("each rule has a set")
    var flips = Sparse()
    freed.each_part(part => {
      reaching.flip(part)
      for Chunk { word, bits } in part {
        changed = bits & (mistakes.wrong.words[word] ^ wrong_below[word])
        if changed != 0 { flips.push(Chunk { word, bits: changed }) }
      }
    })

    mistakes.flip(flips, mistakes.gaps_after(@features.roster, flips))

    offer = @revised_rule(reaching.words, mistakes, draft) else continue
    mistakes.flip(offer.flips, offer.gaps)
    @overrule(edit wrong_below, offer.draft)
    bottom_up.push(offer.draft)
  }

  (bottom_up, mistakes)
}

// Revises a list, and then adds new rules at the top. Returns the new list, and the gaps between
// its exceptions.
fn Search.sweep(self, drafts: [Draft], plan: Plan, max_rules: Size) -> (List<Draft>, Gaps) {
  (revised, left) = @revise(drafts, plan.otherwise)
  var bottom_up = revised, mistakes = left
  if bottom_up.size >= max_rules { return (bottom_up.reversed(), mistakes.gaps) }

  var memories = List.filled(@others.size, Memory { trail: Trail.new(), verdicts: Verdicts.new() })
  var flipped = Flipped { list: [], vector: Indexed.new(List.filled(@legal.words.size, u64(0))) }
  while bottom_up.size < max_rules {
    offer = @new_rule(mistakes, edit memories, flipped, plan.breadth) else break
    mistakes.flip(offer.flips, offer.gaps)
    bottom_up.push(offer.draft)
    flipped.vector.flip(flipped.list)
    flipped.vector.flip(offer.flips)
    flipped.list = offer.flips
  }

  (bottom_up.reversed(), mistakes.gaps)
}

pub fn Search.count(self, outcome: Outcome) -> Size {
  bits.count_dense(@legal.words) - bits.count_dense(@others[outcome].words)
}

// How to search: the outcome that the list ends with, and a breadth for `Fitter.grow`.
pub data Plan { otherwise: Outcome, breadth: Breadth }

// What came of a plan. `size` is the size of the whole file that it would make.
pub data Attempt { plan: Plan, list: RuleList, exception_count: Size, size: Size }

// Makes a list from nothing. If the rules of a parity make a smaller file by themselves, or as
// small a one with fewer rules, it starts again from those.
pub fn Search.attempt(self, plan: Plan, max_rules: Size) -> Attempt {
  grown = @settle([], plan, max_rules)
  parity = @parity else return grown
  drafts = parity.rules(plan.otherwise, max_rules).map(rule => Draft {
    tests: rule.tests.map(test => @features.index_of(test)),
    outcome: rule.outcome,
  })

  var wrong = copy @others[plan.otherwise].words
  for draft in reverse drafts { @overrule(edit wrong, draft) }
  start = @priced(drafts, plan, Mistakes.new(@features.roster, wrong).gaps)
  is_better = (start.size, drafts.size) < (grown.size, grown.list.rules.size)
  if is_better { @settle(drafts, plan, max_rules) } else { grown }
}

// Sweeps until one changes nothing. That last sweep has seen each rule pay for itself in the final
// list. It always comes, since every change shrinks the file, or drops a rule without growing it.
fn Search.settle(self, take drafts: List<Draft>, plan: Plan, max_rules: Size) -> Attempt {
  loop {
    (swept, gaps) = @sweep(drafts, plan, max_rules)
    if swept == drafts { return @priced(drafts, plan, gaps) }
    drafts = swept
  }
}

// `gaps` are those between the list's exceptions.
fn Search.priced(self, drafts: [Draft], plan: Plan, gaps: Gaps) -> Attempt {
  list = RuleList { rules: drafts.map(draft => @rule(draft)), otherwise: plan.otherwise }
  size = packed.size_without_exceptions(@layout, @scope, list) + gaps.table_size(@layout)
  Attempt { plan, list, exception_count: gaps.count(), size }
}
