// Tables, rules and files for other modules' tests.
import crc
import cursor
import random
import ./atlas { Atlas }
import ./bits { Chunk, Sparse }
import ./board { Board }
import ./chase
import ./exceptions { Exception }
import ./layout { Layout }
import ./measures
import ./packed { Packed, Scope }
import ./packing
import ./rules { Codec, Relation, Rule, RuleList, Test }
import ./slips { Refusals }
import ./symmetries { Symmetries }
import ./tables { Table, illegal }

// 800 positions, which don't fill their last word.
pub fn yard() -> Table {
  chase.solve(Board.parse(["...*.", ".#...", "...#.", "....."]), 1)
}

pub fn small_layout() -> Layout {
  Layout.parse("turns white black\npieces x y\noutcomes w=win d=draw l=loss\nboard\n.*.\n.#.\n...")
}

// Any bytes stand for a table of 162 positions, by repeating.
pub fn table_from(bytes: [u8]) -> Table { striped_table(small_layout(), bytes) }

// Every position is legal, and has the first outcome.
pub fn uniform_table(shape: Layout) -> Table {
  Table.of(shape, List.filled(shape.position_count, u8(0)))
}

// The layout has to have three outcomes.
pub fn striped_table(shape: Layout, bytes: [u8]) -> Table {
  cells = List.filled_by(shape.position_count, index => {
    if bytes.is_empty() { illegal } else { [0, 1, 2, illegal][bytes[index % bytes.size] % 4] }
  })

  Table.of(shape, cells)
}

// Returns eight rules, whose tests are for values that some positions have.
pub fn random_list(shape: Layout, atlas: Atlas, edit rng: random.Rng) -> RuleList {
  known = measures.all(shape)
  rules = List.filled_by(8, _ => {
    tests = List.filled_by(2 + rng.below(2), _ => {
      measure = known[rng.below(known.size)]
      value = measure.value(atlas, shape.position_at(rng.below(shape.position_count)))
      Test { measure, relation: Relation.all[rng.below(4)], value }
    })

    Rule { tests, outcome: u8(rng.below(3)) }
  })

  RuleList { rules, otherwise: 0 }
}

// A test for `list_from`, in numbers that any layout can use.
pub data Choice { measure: u8, relation: Relation, value: u8 }

// Returns a rule for each two tests and outcome.
pub fn list_from(shape: Layout, choices: [(Choice, Choice, u8)]) -> RuleList {
  known = measures.all(shape)
  rules = choices.map(((first, second, outcome)) => {
    tests = [first, second].map(choice => {
      measure = known[choice.measure % known.size]
      range = measure.range(shape)
      value = range.low + choice.value % (range.high - range.low + 1)
      Test { measure, relation: choice.relation, value }
    })

    Rule { tests, outcome: outcome % 3 }
  })

  RuleList { rules, otherwise: 1 }
}

// Returns a table that follows some random rules, with noise, and with illegal positions.
pub fn random_table(shape: Layout, seed: u64) -> Table {
  var rng = random.new(seed)
  atlas = Atlas.new(shape)
  list = random_list(shape, atlas, edit rng)
  noise = rng.below(8)
  cells = List.filled_by(shape.position_count, index => {
    if rng.below(100) < noise { return [0, 1, 2, illegal, illegal][rng.below(5)] }
    list.outcome(atlas, shape.position_at(index))
  })

  Table.of(shape, cells)
}

// No slip is refused, and no position is a copy.
pub fn whole_scope(shape: Layout) -> Scope {
  Scope { refusals: Refusals.empty(), symmetries: Symmetries.empty(shape) }
}

pub fn pack_whole(source: Table, list: RuleList) -> Packed {
  packing.pack(source, Atlas.new(source.layout), whole_scope(source.layout), list)
}

pub fn with_refusals(small: Packed, refusals: Refusals) -> Packed {
  Packed.new(small.layout, Scope { ..small.scope, refusals }, small.list, small.exceptions)
}

// Returns a file's size the slow way, by asking about every position and writing it all out.
pub fn plain_size(source: Table, scope: Scope, list: RuleList) -> Size {
  packing.pack(source, Atlas.new(source.layout), scope, list).encode().size
}

pub fn without_rule(list: RuleList, at: Size) -> RuleList {
  var shorter = copy list
  _ = shorter.rules.remove(at)
  shorter
}

pub fn with_checksum(contents: [u8]) -> List<u8> { contents + crc.crc32(0, contents).le_bytes() }

// Assembles an old rules file with no table, so its board can be huge and its parts can be wrong.
// It has exceptions at these indexes, and any bytes for its symmetries.
pub fn crafted_file(
  shape: Layout,
  indexes: [Size],
  rules: [Rule] = [],
  symmetries: [u8]? = none,
) -> List<u8> {
  var file = concat(["ENDR", [u8(if symmetries is none { 1 } else { 2 })]])
  cursor.put_length_prefixed(edit file, shape.header())
  if symmetries is some(record) { cursor.put_length_prefixed(edit file, record) }
  Codec.new(shape).write(RuleList { rules: rules.list(), otherwise: 0 }, edit file)
  file.extend(exceptions.encode(indexes.map(index => Exception { index, rank: 0 }), shape))
  with_checksum(file)
}

// An empty board, with three outcomes.
pub fn open_layout(width: Int, height: Int, pieces: Int, turns: Int) -> Layout {
  sides = List.filled_by(turns, turn => "t{turn}").join(" ")
  names = List.filled_by(pieces, piece => "p{piece}").join(" ")
  rows = "{".".repeat(width)}\n".repeat(height)
  Layout.parse("turns {sides}\npieces {names}\noutcomes w=win d=draw l=loss\nboard\n{rows}")
}

// Returns a table with about so many legal positions, which are scattered or in runs, and follow
// some random rules.
pub fn sparse_table(shape: Layout, legal: Int, edit rng: random.Rng) -> Table {
  atlas = Atlas.new(shape)
  list = random_list(shape, atlas, edit rng)
  longest_step = [3, 200, shape.position_count][rng.below(3)]
  var cells = List.filled(shape.position_count, illegal), index = rng.below(cells.size)
  for _ in 0..legal {
    index = (index + 1 + rng.below(longest_step)) % cells.size
    cells[index] = list.outcome(atlas, shape.position_at(index))
  }

  Table.of(shape, cells)
}

// A board of 64 squares, with walls, goals and a corner that's walled off.
pub fn chess_sized(pieces: Int) -> Layout {
  names = List.filled_by(pieces, piece => "p{piece}").join(" ")
  rows = ".#....*. ##...... ...##... ........ .*...... .....#.. .....#.. ........"
  header = "turns t u v\npieces {names}\noutcomes w=win d=draw l=loss\nboard\n"
  Layout.parse(header + rows.replace(" ", "\n"))
}

// Returns random positions in about so many words, on a board of 64 squares. Their pieces are often
// side by side, in line or on one square.
pub fn crowded_set(shape: Layout, words: Int, seed: u64) -> Sparse {
  var rng = random.new(seed)
  var chosen = List.filled_by(words, _ => {
    var word = rng.below(shape.turns.size), square = rng.below(64)
    for _ in 1..shape.pieces.size {
      square = (square + [0, 1, 2, 7, 8, 16, 63, 56, rng.below(64)][rng.below(9)]) % 64
      word = word * 64 + square
    }

    word
  })

  chosen.sort()
  chosen.dedup()
  chosen.map(word => Chunk {
    word,
    bits: bits.word_where(k => k == word % 64 or rng.below(3) == 0),
  })
}

pub fn indexes(set: [Chunk]) -> List<Size> {
  var found = List<Size>()
  for chunk in set { chunk.each_index(index => found.push(index)) }
  found
}
