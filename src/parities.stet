// Rules on just the side to move and the color of one pair of pieces.
//
// A rule grows by the test that tells most alone. In a game of parity neither of those two tells
// anything without the other, so here they're counted together.
import parallel
import cpu/simd512
import ./bits { Dense, Indexed }
import ./features { Features }
import ./layout { Layout, Outcome }
import ./measures { Measure }
import ./rules { Rule, Test }

// How many legal positions have each outcome, among those with one turn and one color.
type Histogram = List<Int>

// `histograms` go by the pair's color, and then by the turn.
pub type Parity { measure: Measure, histograms: List<List<Histogram>> }

// Returns the first of the pairs that would get the most positions right, if there's any pair.
// `others` has, for each outcome, the legal positions without it.
pub fn best(layout: Layout, features: Features, legal: Indexed, others: [Indexed]) -> Parity? {
  per_turn = layout.position_count / layout.turns.size
  starts =
    List.filled_by(layout.turns.size + 1, turn => features.roster.bits_before(turn * per_turn))
  colors = measures.all(layout).filter(measure => measure is :color(_, _))
  parities = parallel.map(colors, measure => {
    histograms = List.filled_by(2, value => {
      set = passing(features, Test { measure, relation: :equal, value }, legal)
      List.filled_by(layout.turns.size, turn => {
        (start, end) = (starts[turn], starts[turn + 1])
        all = bits.count_both(set, legal.words, start, end)
        others.map(other => all - bits.count_both(set, other.words, start, end))
      })
    })

    Parity { measure, histograms }
  })

  parities.min_by(parity => -parity.right_count())
}

simd fn passing(features: Features, test: Test, legal: Indexed) -> Dense {
  simd512.enable()
  var set = List.filled(legal.words.size, u64(0))
  features.each_block([features.index_of(test)], none, legal, legal, (first, block) => {
    set[first..][..64].copy_from(block)
  })

  set
}

fn Parity.right_count(self) -> Int {
  @histograms.sum(by_turn => by_turn.sum(histogram => histogram[commonest(histogram, 0)]))
}

// A tie goes to the outcome that needs no rule.
fn commonest(histogram: Histogram, otherwise: Outcome) -> Outcome {
  var best = otherwise
  for outcome, count in histogram {
    if count > histogram[best] { best = Outcome(outcome) }
  }

  best
}

// Returns rules that give each turn and color its commonest outcome, or the best of those if the
// limit is too low for all. No two of them cover the same position.
pub fn Parity.rules(self, otherwise: Outcome, max_rules: Size) -> List<Rule> {
  var found = List<(Int, Rule)>()
  for color, by_turn in @histograms {
    winners = by_turn.map(histogram => commonest(histogram, otherwise))
    turns = List.filled_by(by_turn.size, turn => turn).filter(turn => by_turn[turn].sum() > 0)
    for outcome in 0..by_turn[0].size {
      covered = turns.filter(turn => winners[turn] == outcome)
      if outcome == otherwise or covered.is_empty() { continue }

      var tests = turn_tests(covered, turns.filter(turn => winners[turn] != outcome))
      tests.push(Test { measure: @measure, relation: :equal, value: color })
      gain = covered.sum(turn => by_turn[turn][outcome] - by_turn[turn][otherwise])
      found.push((gain, Rule { tests, outcome: Outcome(outcome) }))
    }
  }

  found.sorted_by(each => -each.0).first_items(max_rules).map(each => each.1)
}

// Returns tests that the wanted turns pass, and the unwanted ones fail.
fn turn_tests(wanted: [Int], unwanted: [Int]) -> List<Test> {
  if wanted is [value] and not unwanted.is_empty() {
    return [Test { measure: :turn, relation: :equal, value }]
  }

  unwanted.map(value => Test { measure: :turn, relation: :unequal, value })
}
