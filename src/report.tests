import crc
import cursor
import random
import tasks
import ./exceptions { Exception }
import ./measures { Range }
import ./probing
import ./rules { Codec, Relation, Rule, RuleList, Test }
import ./search { Attempt, Plan }

// Reads a rules file that was made with no table, as one for a huge board can be.
fn crafted(shape: Layout, list: RuleList, indexes: [Size]) -> Packed {
  var file = concat(["ENDR", [u8(1)]])
  cursor.put_length_prefixed(edit file, shape.header())
  Codec.new(shape).write(list, edit file)
  file.extend(exceptions.encode(indexes.map(index => Exception { index, rank: 0 }), shape))
  file.put_le32(crc.crc32(0, file))
  packed.decode(file)
}

fn open_board(width: Int, height: Int, pieces: Int) -> Layout {
  names = List.filled_by(pieces, piece => "p{piece}").join(" ")
  rows = "{".".repeat(width)}\n".repeat(height)
  Layout.parse("turns t\npieces {names}\noutcomes w=win d=draw l=loss\nboard\n{rows}")
}

// Allows memory in proportion to a file's size.
fn limits_for(small: Packed) -> tasks.Limits {
  tasks.Limits { memory: (1 << 20) + 512 * small.encode().size }
}

test "one exception on a board of 100 by 100 is listed in little memory" {
  small = crafted(open_board(100, 100, 2), RuleList { rules: [], otherwise: 0 }, [1])
  expect tasks.isolated(limits: limits_for(small), () => exception_lines(small))
    == "t a1 b1: draw\n"
}

// Returns rules that ask about any of a layout's measures, and exceptions all over its board.
fn random_file(shape: Layout, edit rng: random.Rng) -> Packed {
  known = measures.all(shape)
  rules = List.filled_by(rng.below(8), _ => {
    measure = known[rng.below(known.size)]
    Range { low, high } = measure.range(shape)
    value = low + rng.below(high - low + 1)
    test = Test { measure, relation: Relation.all[rng.below(4)], value }
    Rule { tests: [test], outcome: u8(rng.below(3)) }
  })

  var indexes = List.filled_by(rng.below(150), _ => Size(rng.below(shape.position_count)))
  indexes.sort()
  indexes.dedup()
  crafted(shape, RuleList { rules, otherwise: 0 }, indexes)
}

test "show and probe agree, in memory that's in proportion to the file, on any board" (seed: u64) {
  set_time_limit(120s)
  var rng = random.new(seed)
  width = [1, 2, 1 + rng.below(60), 900][rng.below(4)]
  shape = open_board(width, 900 / width, 1 + rng.below(4))
  small = random_file(shape, edit rng)
  tasks.isolated(limits: limits_for(small), () => {
    expect overview(small).starts_with(shape.header())
    listing = exception_lines(small)
    expect listing.lines().size == small.exceptions.size
    for line in listing.lines().last_items(3) {
      words = line.replace(":", "").words().map(word => "{word}")
      answer = probing.probe(small, words[0], words[1..words.size - 1]).text
      expect answer.starts_with("{words[words.size - 1]}\nan exception to ")
    }
  })
}

test "the line about the limit keeps its words for one list, and has commas in a large limit" {
  shape = open_board(2, 1, 1)
  test = Test { measure: measures.all(shape)[0], relation: Relation.all[0], value: 0 }
  attempts = [999, 1000].map(count => Attempt {
    plan: Plan { otherwise: 0, breadth: 1 },
    list: RuleList { rules: List.filled(count, Rule { tests: [test], outcome: 1 }), otherwise: 0 },
    exception_count: 1,
    size: 0,
  })

  small = crafted(shape, RuleList { rules: [], otherwise: 0 }, [1])
  expect limit_notice(Shrunk { attempts, small, file: small.encode(), standard_count: 2 }, 1000)
    == "1 of 2 lists reached the limit of 1,000 rules, so a higher --max-rules may give a smaller file"
}
