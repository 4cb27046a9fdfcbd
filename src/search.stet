// Builds a list of rules from the bottom up. Each new rule goes above the others, and corrects some
// of what they get wrong. Counts of positions guide the fitting of a rule, but it's only kept if
// the file's exact size goes down.
import parallel
import ./atlas { Atlas }
import ./bits { Chunk, Dense, Sparse }
import ./exceptions { Gaps }
import ./features { Features }
import ./fitting { Fitter, Stakes }
import ./layout { Layout, Outcome }
import ./packed
import ./rules { Codec, Rule, RuleList }
import ./tables { Table }

const typical_test_size = 2.0

// A table as bit vectors. `by_outcome` has the positions with each outcome.
pub type Search {
  layout: Layout,
  codec: Codec,
  features: Features,
  legal: Dense,
  by_outcome: List<Dense>,
  sample_words: Size,
}

pub fn Search.new(source: Table, atlas: Atlas, sample_words: Size = 2048) -> Search {
  legal = source.legal()
  Search {
    layout: source.layout,
    codec: Codec.new(source.layout),
    features: Features.new(source.layout, atlas, legal),
    by_outcome: parallel.filled_by(source.layout.outcomes.size, outcome => {
      source.with_outcome(Outcome(outcome))
    }),
    legal,
    sample_words,
  }
}

// A rule whose tests are indexes in `Features.all`.
data Draft { tests: List<Size>, outcome: Outcome }

// A place in the list, where there may be a rule.
data Slot {
  reaching: Dense,     // the legal positions that no rule above it covers
  wrong_above: Dense,  // the positions that the rules above it get wrong
  wrong_below: Dense,  // the legal positions that the rules below it, by themselves, get wrong
}

// A rule for a slot, the legal positions that it covers, and the bytes that it and the exceptions
// would take.
data Offer { draft: Draft, cover: Sparse, size: Size }

// Sorting the tests puts the turn first, and keeps those of one measure together.
fn Search.rule(self, draft: Draft) -> Rule {
  Rule { tests: draft.tests.sorted().map(test => @features.all[test].test), outcome: draft.outcome }
}

fn Search.cover(self, within: Dense, draft: Draft) -> Sparse {
  var cover = bits.sparse(within.size, word => within[word])
  for test in draft.tests { cover = @features.narrow(cover, @features.all[test]) }
  cover
}

// Changes the positions that are wrong into those that are wrong once a rule has had its say.
fn Search.overrule(self, edit wrong: Dense, cover: [Chunk], outcome: Outcome) {
  right = @by_outcome[outcome][..]
  for chunk in cover {
    wrong[chunk.word] = (wrong[chunk.word] & ~chunk.bits) | (chunk.bits & ~right[chunk.word])
  }
}

// Returns the gaps between the whole list's exceptions.
fn Slot.gaps(self) -> Gaps {
  var gaps = Gaps.new()
  for word, wrong in @wrong_below {
    chunk = Chunk { word, bits: @wrong_above[word] | (@reaching[word] & wrong) }
    chunk.each_index(index => gaps.add(index))
  }

  gaps
}

fn Search.offer(self, slot: Slot, take draft: Draft) -> Offer {
  cover = @cover(@legal, draft)
  var filled = copy slot
  @overrule(edit filled.wrong_below, cover, draft.outcome)
  size = @codec.rule_size(@rule(draft)) + filled.gaps().table_size(@layout)
  Offer { draft, cover, size }
}

fn Search.stakes(self, slot: Slot, outcome: Outcome) -> Stakes {
  right = @by_outcome[outcome][..]
  wrong = slot.wrong_below[..]
  Stakes {
    fixes: bits.sparse(wrong.size, word => slot.reaching[word] & wrong[word] & right[word]),
    harms: bits.sparse(wrong.size, word => slot.reaching[word] & ~wrong[word] & ~right[word]),
  }
}

// Prices a test by what the average exception costs.
fn Search.fitter(self, gaps: Gaps) -> Fitter {
  exceptions_per_byte = F64(gaps.count() + 1) / F64(gaps.table_size(@layout))
  test_cost = typical_test_size * exceptions_per_byte
  Fitter { features: @features, test_cost, sample_words: @sample_words }
}

// Grows a rule for each outcome, and returns the best, if it saves more bytes than it takes.
fn Search.new_rule(self, slot: Slot, breadth: F64) -> Offer? {
  gaps = slot.gaps()
  fitter = @fitter(gaps)
  offers = parallel.filled_by(@by_outcome.size, index => {
    outcome = Outcome(index)
    stakes = @stakes(slot, outcome)
    tests = fitter.grow(stakes, breadth)
    if tests.is_empty() { return none }
    some(@offer(slot, Draft { tests: fitter.tune(stakes, tests), outcome }))
  })

  best = try offers.filter_map(offer => offer).min_by(offer => offer.size)
  if best.size < gaps.table_size(@layout) { best } else { none }
}

// Returns the better of a rule and a tuned version, if that saves more bytes than it takes.
fn Search.revised_rule(self, slot: Slot, draft: Draft) -> Offer? {
  gaps = slot.gaps()
  var best = @offer(slot, draft)
  tests = @fitter(gaps).tune(@stakes(slot, draft.outcome), draft.tests)
  if tests != draft.tests {
    tuned = @offer(slot, Draft { ..draft, tests })
    if tuned.size < best.size { best = tuned }
  }

  if best.size < gaps.table_size(@layout) { best } else { none }
}

// Returns the slot below all of the rules, and the positions that each of them decides.
fn Search.bottom_slot(self, drafts: [Draft], otherwise: Outcome) -> (Slot, List<Sparse>) {
  var reaching = copy @legal, wrong_above = List.filled(@legal.size, u64(0))
  var decided = List<Sparse>()
  for draft in drafts {
    cover = @cover(reaching, draft)
    for chunk in cover { reaching[chunk.word] &= ~chunk.bits }
    @overrule(edit wrong_above, cover, draft.outcome)
    decided.push(cover)
  }

  right = @by_outcome[otherwise][..]
  wrong_below = List.filled_by(@legal.size, word => @legal[word] & ~right[word])
  (Slot { reaching, wrong_above, wrong_below }, decided)
}

// Goes up a list, revising or dropping each rule in the light of all the others, and then adds new
// rules at the top. Returns the new list, and the gaps between its exceptions.
fn Search.sweep(self, drafts: [Draft], plan: Plan, max_rules: Size) -> (List<Draft>, Gaps) {
  (bottom, decided) = @bottom_slot(drafts, plan.otherwise)
  var slot = bottom, bottom_up = List<Draft>()
  for at, draft in reverse drafts {
    for chunk in decided[at] {
      slot.reaching[chunk.word] |= chunk.bits
      slot.wrong_above[chunk.word] &= ~chunk.bits
    }

    offer = @revised_rule(slot, draft) else continue
    @overrule(edit slot.wrong_below, offer.cover, offer.draft.outcome)
    bottom_up.push(offer.draft)
  }

  while bottom_up.size < max_rules and @new_rule(slot, plan.breadth) is some(offer) {
    @overrule(edit slot.wrong_below, offer.cover, offer.draft.outcome)
    bottom_up.push(offer.draft)
  }

  (bottom_up.reversed(), slot.gaps())
}

pub fn Search.count(self, outcome: Outcome) -> Size {
  @by_outcome[outcome].sum(positions => positions.count_ones())
}

// How to search: the outcome that the list ends with, and a breadth for `Fitter.grow`.
pub data Plan { otherwise: Outcome, breadth: F64 }

// What came of a plan. `size` is the size of the whole file that it would make.
pub data Attempt { plan: Plan, list: RuleList, exception_count: Size, size: Size }

// Sweeps until one changes nothing. That last sweep has seen each rule pay for itself in the final
// list. It always comes, since every change shrinks the file, or drops a rule without growing it.
pub fn Search.attempt(self, plan: Plan, max_rules: Size) -> Attempt {
  var drafts = List<Draft>()
  loop {
    (swept, gaps) = @sweep(drafts, plan, max_rules)
    if swept == drafts {
      list = RuleList { rules: drafts.map(draft => @rule(draft)), otherwise: plan.otherwise }
      size = packed.size_without_exceptions(@layout, list) + gaps.table_size(@layout)
      return Attempt { plan, list, exception_count: gaps.count(), size }
    }

    drafts = swept
  }
}
