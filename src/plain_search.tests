// The search without its tuning, for the real one to be compared with. It keeps a whole
// vector for each test, and works everything out afresh at each step.
import ./atlas { Atlas }
import ./bits { Dense }
import ./exceptions { Exception, Gaps }
import ./layout { Layout, Outcome }
import ./measures { Measure }
import ./rules { Codec, Relation, Rule, RuleList, Test }
import ./tables { Table, illegal }

pub type PlainSearch {
  layout: Layout,
  indexes: List<Size>,
  tests: List<Test>,
  passing: List<Dense>,
  legal: Dense,
  by_outcome: List<Dense>,
  sample_words: Size,
}

// With `is_listed` its vectors leave out the illegal positions, which only changes its samples.
pub fn PlainSearch.new(
  source: Table,
  tests: [Test],
  sample_words: Size,
  is_listed: Bool,
) -> PlainSearch {
  atlas = Atlas.new(source.layout)
  indexes = List
    .filled_by(source.layout.position_count, index => Size(index))
    .filter(index => not is_listed or source.cell(index) != illegal)
  cells = indexes.map(index => source.cell(index))
  positions = indexes.map(index => source.layout.position_at(index))
  PlainSearch {
    layout: source.layout,
    tests: tests.list(),
    passing: tests.map(test => {
      bits.select(positions.map(at => u8(Int(test.passes(atlas, at)))), passes => passes == 1)
    }),
    legal: bits.select(cells, cell => cell != illegal),
    by_outcome: List.filled_by(source.layout.outcomes.size, outcome => {
      bits.select(cells, cell => cell == outcome)
    }),
    sample_words,
    indexes,
  }
}

fn both(a: Dense, b: Dense) -> Dense { List.filled_by(a.size, word => a[word] & b[word]) }
fn minus(a: Dense, b: Dense) -> Dense { List.filled_by(a.size, word => a[word] & ~b[word]) }
fn either(a: Dense, b: Dense) -> Dense { List.filled_by(a.size, word => a[word] | b[word]) }
fn count(set: Dense) -> F64 { F64(set.sum(word => word.count_ones())) }

data Stakes { fixes: Dense, harms: Dense }

fn Stakes.net(self) -> F64 { count(@fixes) - count(@harms) }

fn PlainSearch.narrow(self, stakes: Stakes, tests: [Size]) -> Stakes {
  Stakes { fixes: @cover(stakes.fixes, tests), harms: @cover(stakes.harms, tests) }
}

fn PlainSearch.cover(self, within: Dense, tests: [Size]) -> Dense {
  var cover = copy within
  for test in tests { cover = both(cover, @passing[test]) }
  cover
}

fn PlainSearch.estimates(self, set: Dense) -> List<F64> {
  var words = List.filled_by(set.size, word => word).filter(word => set[word] != 0), scale = 1.0
  if words.size > @sample_words {
    words = List.filled_by(@sample_words, i => {
      start = i * words.size / @sample_words
      room = (i + 1) * words.size / @sample_words - start
      words[start + Int((u64(i) *% 0x9e37_79b9_7f4a_7c15).mul_high(u64(room)))]
    })

    scale = count(set) / F64(words.sum(word => set[word].count_ones()))
  }

  @passing.map(vector => F64(words.sum(word => (set[word] & vector[word]).count_ones())) * scale)
}

fn PlainSearch.best_test(self, stakes: Stakes, score: fn(F64, F64) -> F64) -> Size {
  fixes = @estimates(stakes.fixes)
  harms = @estimates(stakes.harms)
  var best = 0, highest = -F64.infinity()
  for test in 0..fixes.size {
    scored = score(fixes[test], harms[test])
    if scored > highest { (best, highest) = (test, scored) }
  }

  best
}

fn PlainSearch.grow(self, stakes: Stakes, breadth: F64, test_cost: F64) -> List<Size> {
  var tests = List<Size>(), left = copy stakes, best_size = 0, best_worth = 0.0
  var fixes = count(left.fixes), harms = count(left.harms)
  while fixes - F64(tests.size + 1) * test_cost > best_worth {
    purity = fixes / (fixes + harms)
    test = @best_test(left, (kept_fixes, kept_harms) => {
      kept_purity = kept_fixes / (kept_fixes + kept_harms)
      if kept_purity > purity { kept_fixes.pow(breadth) * (kept_purity / purity).ln() } else { 0.0 }
    })

    left = @narrow(left, [test])
    (fixes, harms) = (count(left.fixes), count(left.harms))
    if fixes <= purity * (fixes + harms) { break }
    tests.push(test)
    worth = fixes - harms - F64(tests.size) * test_cost
    if worth > best_worth { (best_size, best_worth) = (tests.size, worth) }
  }

  tests.truncate(best_size)
  tests
}

fn PlainSearch.tune(self, stakes: Stakes, tests: [Size], test_cost: F64) -> List<Size> {
  var kept = List<Size>()
  for at, test in tests {
    without = @narrow(@narrow(stakes, kept), tests[at + 1..])
    rival = @best_test(without, (fixes, harms) => fixes - harms)
    net = @narrow(without, [test]).net()
    rival_net = @narrow(without, [rival]).net()
    is_only_test = kept.is_empty() and at == tests.size - 1
    if max(net, rival_net) - without.net() < test_cost and not is_only_test { continue }
    kept.push(if rival_net > net { rival } else { test })
  }

  passing = @narrow(stakes, kept)
  extra = @best_test(passing, (fixes, harms) => fixes - harms)
  if @narrow(passing, [extra]).net() - passing.net() > test_cost { kept.push(extra) }
  if kept[..] == tests { kept } else { @tune(stakes, kept, test_cost) }
}

data Draft { tests: List<Size>, outcome: Outcome }

fn PlainSearch.rule(self, draft: Draft) -> Rule {
  Rule { tests: draft.tests.sorted().map(test => @tests[test]), outcome: draft.outcome }
}

fn PlainSearch.wrong(self, drafts: [Draft], otherwise: Outcome) -> Dense {
  var wrong = minus(@legal, @by_outcome[otherwise])
  for draft in reverse drafts {
    cover = @cover(@legal, draft.tests)
    wrong = either(minus(wrong, cover), minus(cover, @by_outcome[draft.outcome]))
  }

  wrong
}

fn PlainSearch.gaps(self, drafts: [Draft], otherwise: Outcome) -> Gaps {
  var found = List<Exception>()
  for word, wrong in @wrong(drafts, otherwise) {
    bits.Chunk { word, bits: wrong }.each_index(bit => {
      found.push(Exception { index: @indexes[bit], rank: 0 })
    })
  }

  Gaps.of(found)
}

// A list with a place for one more rule, at `at`.
data Slot { drafts: List<Draft>, at: Size, otherwise: Outcome }

fn PlainSearch.stakes(self, slot: Slot, outcome: Outcome) -> Stakes {
  var reaching = copy @legal
  for draft in slot.drafts[..slot.at] { reaching = minus(reaching, @cover(@legal, draft.tests)) }
  (wrong, right) = (@wrong(slot.drafts, slot.otherwise), @by_outcome[outcome])
  Stakes { fixes: both(both(reaching, wrong), right), harms: minus(minus(reaching, wrong), right) }
}

fn PlainSearch.test_cost(self, slot: Slot) -> F64 {
  gaps = @gaps(slot.drafts, slot.otherwise)
  2.0 * (F64(gaps.count() + 1) / F64(gaps.table_size(@layout)))
}

// Returns the first of the best rules for a slot, if it saves more bytes than it takes.
fn PlainSearch.best_offer(self, slot: Slot, offers: [Draft]) -> Draft? {
  var best: Draft? = none, smallest = @gaps(slot.drafts, slot.otherwise).table_size(@layout)
  for offer in offers {
    var filled = copy slot.drafts
    filled.insert(slot.at, offer)
    rule_size = Codec.new(@layout).rule_size(@rule(offer))
    size = rule_size + @gaps(filled, slot.otherwise).table_size(@layout)
    if size < smallest { (best, smallest) = (some(offer), size) }
  }

  best
}

fn PlainSearch.number(self, measure: Measure, relation: Relation, value: Int) -> Size {
  @tests.find(Test { measure, relation, value }) else panic("every turn and color has its tests")
}

// Returns how many positions have each outcome, among those with this color and turn.
fn PlainSearch.histogram(self, pair: Measure, color: Int, turn: Int) -> List<F64> {
  tests = [@number(:turn, :equal, turn), @number(pair, :equal, color)]
  @by_outcome.map(set => count(@cover(set, tests)))
}

// Returns a rule for each color and outcome, on the pair whose color tells most beside the turn.
fn PlainSearch.parity(self, otherwise: Outcome, max_rules: Size) -> List<Draft> {
  turns = List.filled_by(@layout.turns.size, turn => turn)
  pairs = measures.all(@layout).filter(measure => measure is :color(_, _))
  pair = pairs.min_by(each => {
    -[0, 1].sum(color => turns.sum(turn => @histogram(each, color, turn).max_by(n => n) else 0.0))
  }) else return []

  var drafts = List<Draft>()
  for color in 0..2 {
    for outcome in 0..@by_outcome.size {
      var tests = List<Size>(), covered = List<Int>()
      for turn in turns {
        counts = @histogram(pair, color, turn)
        if counts.find_min_by(n => -n) == outcome and counts[outcome] > counts[otherwise] {
          covered.push(turn)
        } else if counts.sum() > 0.0 {
          tests.push(@number(:turn, :unequal, turn))
        }
      }

      if covered.size == 1 and tests.size > 0 { tests = [@number(:turn, :equal, covered[0])] }
      tests.push(@number(pair, :equal, color))
      if covered.size > 0 { drafts.push(Draft { tests, outcome: u8(outcome) }) }
    }
  }

  copy drafts.sorted_by(draft => count(@wrong([draft], otherwise))).first_items(max_rules)
}

fn PlainSearch.size(self, drafts: [Draft], otherwise: Outcome) -> Size {
  drafts.sum(draft => Codec.new(@layout).rule_size(@rule(draft)))
    + @gaps(drafts, otherwise).table_size(@layout)
}

pub fn PlainSearch.list(self, otherwise: Outcome, breadth: F64, max_rules: Size) -> RuleList {
  var drafts = @settle([], otherwise, breadth, max_rules)
  parity = @parity(otherwise, max_rules)
  if (@size(parity, otherwise), parity.size) < (@size(drafts, otherwise), drafts.size) {
    drafts = @settle(parity, otherwise, breadth, max_rules)
  }

  RuleList { rules: drafts.map(draft => @rule(draft)), otherwise }
}

fn PlainSearch.settle(
  self,
  start: [Draft],
  otherwise: Outcome,
  breadth: F64,
  max_rules: Size,
) -> List<Draft> {
  var slot = Slot { drafts: start.list(), at: 0, otherwise }
  loop {
    before = copy slot.drafts
    for at in reverse 0..before.size {
      slot.at = at
      draft = slot.drafts.remove(at)
      tests = @tune(@stakes(slot, draft.outcome), draft.tests, @test_cost(slot))
      if @best_offer(slot, [draft, Draft { ..draft, tests }]) is some(best) {
        slot.drafts.insert(at, best)
      }
    }

    while slot.drafts.size < max_rules {
      var offers = List<Draft>()
      for outcome in 0..@by_outcome.size {
        (stakes, cost) = (@stakes(slot, u8(outcome)), @test_cost(slot))
        tests = @grow(stakes, breadth, cost)
        if tests.is_empty() { continue }
        offers.push(Draft { tests: @tune(stakes, tests, cost), outcome: u8(outcome) })
      }

      best = @best_offer(slot, offers) else break
      slot.drafts.insert(0, best)
    }

    if slot.drafts == before { return before }
  }
}
