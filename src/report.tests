import random
import tasks
import ./measures { Range }
import ./probing
import ./rules { Relation, Rule, RuleList, Test }
import ./samples
import ./search { Attempt, Plan }

// Allows memory in proportion to a file's size.
fn limits_for(small: Packed) -> tasks.Limits {
  tasks.Limits { memory: (1 << 20) + 512 * small.encode().size }
}

test "one exception on a board of 100 by 100 is listed in little memory" {
  small = packed.decode(samples.crafted_file(samples.open_layout(100, 100, 2, turns: 1), [1]))
  expect tasks.isolated(limits: limits_for(small), () => exception_lines(small))
    == "t0 a1 b1: draw\n"
}

// Returns rules that ask about any of a layout's measures, and exceptions all over its board.
fn random_file(shape: Layout, edit rng: random.Rng) -> Packed {
  known = measures.all(shape)
  rules = List.filled_by(rng.below(8), _ => {
    measure = known[rng.below(known.size)]
    Range { low, high } = measure.range(shape)
    value = low + rng.below(high - low + 1)
    test = Test { measure, relation: Relation.all[rng.below(4)], value }
    Rule { tests: [test], outcome: u8(rng.below(3)) }
  })

  var indexes = List.filled_by(rng.below(150), _ => Size(rng.below(shape.position_count)))
  indexes.sort()
  indexes.dedup()
  packed.decode(samples.crafted_file(shape, indexes, rules))
}

test "show and probe agree, in memory that's in proportion to the file, on any board" (seed: u64) {
  set_time_limit(120s)
  var rng = random.new(seed)
  width = [1, 2, 1 + rng.below(60), 900][rng.below(4)]
  shape = samples.open_layout(width, 900 / width, 1 + rng.below(4), turns: 1)
  small = random_file(shape, edit rng)
  tasks.isolated(limits: limits_for(small), () => {
    expect overview(small).starts_with(shape.header())
    listing = exception_lines(small)
    expect listing.lines().size == small.exceptions.size
    for line in listing.lines().last_items(3) {
      words = line.replace(":", "").words().map(word => "{word}")
      answer = probing.probe(small, words[0], words[1..words.size - 1]).text
      expect answer.starts_with("{words[words.size - 1]}\nan exception to ")
    }
  })
}

test "the line about the limit keeps its words for one list, and has commas in a large limit" {
  shape = samples.open_layout(2, 1, 1, turns: 1)
  test = Test { measure: measures.all(shape)[0], relation: Relation.all[0], value: 0 }
  attempts = [999, 1000].map(count => Attempt {
    plan: Plan { otherwise: 0, breadth: 1 },
    list: RuleList { rules: List.filled(count, Rule { tests: [test], outcome: 1 }), otherwise: 0 },
    exception_count: 1,
    size: 0,
  })

  small = packed.decode(samples.crafted_file(shape, [1]))
  expect limit_notice(Shrunk { attempts, small, file: small.encode(), standard_count: 2 }, 1000)
    == "1 of 2 lists reached the limit of 1,000 rules, so a higher --max-rules may give a smaller file"
}
