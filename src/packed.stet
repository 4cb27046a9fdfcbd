// A table in its small form, and the rules file that holds it.
//
//   5 bytes   "ENDR", and the format's version
//   varint    the size of the layout's text, and then that text
//   …         the rule list (rules.stet)
//   …         the exception table (exceptions.stet)
//   4 bytes   the CRC-32 of all that came before, lowest byte first
import crc
import cursor
import parallel
import cpu/simd512
import ./atlas { Atlas }
import ./bits { Indexed, Sparse }
import ./exceptions { Exception }
import ./layout { Invalid, Layout, Outcome }
import ./meaning
import ./relations
import ./rules { Codec, RuleList }
import ./sieves { Sieves }
import ./tables { Table, illegal }

const magic = "ENDR"
const version = 1
const checksum_size = 4

pub type Packed {
  pub readonly layout: Layout,
  pub readonly list: RuleList,
  pub readonly exceptions: List<Exception>,
} where list.fits(layout), exceptions.all(exception => exception.fits(layout))
  claim exceptions.is_in_order(@exceptions)

Packed is Equal

// The outcome that the rules and exceptions together give to a position.
pub spec fn Packed.answer(self, index: Int) -> Int {
  claim 0 <= result < @layout.outcomes.size

  exceptions.corrected(@exceptions, index, meaning.ruled(@list, @layout, index))
}

// Every legal position has the table's outcome.
pub spec fn Packed.is_faithful(self, source: Table) -> Bool {
  @layout == source.layout and every index in 0..source.layout.position_count {
    source.entry(index) == illegal or @answer(index) == source.entry(index)
  }
}

// Every exception is for a legal position.
pub spec fn Packed.spares_illegal(self, source: Table) -> Bool {
  every exception in @exceptions {
    exception.index < source.layout.position_count and source.entry(exception.index) != illegal
  }
}

// Completes any list of rules with the exceptions that it needs. This applies the rules afresh, so
// no mistake in a search's bookkeeping can change an answer.
pub fn pack(source: Table, atlas: Atlas, list: RuleList) -> Packed {
  require list.fits(source.layout)
  proved require atlas.is_for(source.layout)
  tested claim result.is_faithful(source)
  tested claim result.spares_illegal(source)
  claim result.list == list

  if not relations.suits(source.layout) { return plain_pack(source, atlas, list) }
  ruled = ruled_table(source, atlas, list)
  var found = List<Exception>()
  for chunk in source.mismatches(ruled) {
    chunk.each_index(
      index => found.push(Exception.of(index, source.cell(index), ruled.cell(index)))
    )
  }

  Packed { layout: source.layout, list, exceptions: found }
}

// Returns the outcome that the rules give to each legal position, on a board of 64 squares.
simd fn ruled_table(source: Table, atlas: Atlas, list: RuleList) -> Table {
  simd512.enable()
  (shape, legal) = (source.layout, Indexed.new(source.legal()))
  sieves = Sieves.new(shape, atlas, list.rules.flat_map(rule => rule.tests))
  var ruled = Table.filled(shape, list.otherwise), end = list.rules.sum(rule => rule.tests.size)
  for rule in reverse list.rules {
    end -= rule.tests.size
    stack = sieves.stack(List.filled_by(rule.tests.size, k => Size(end + k)))
    sieves.each_block(
      stack,
      legal,
      legal,
      (first, block) => ruled.set_words(first, block, rule.outcome),
    )
  }

  ruled
}

// This asks the rules about one position at a time, as a lookup does.
fn plain_pack(source: Table, atlas: Atlas, list: RuleList) -> Packed {
  proved require list.fits(source.layout), atlas.is_for(source.layout)
  claim result.is_faithful(source)
  claim result.spares_illegal(source)
  claim result.list == list

  ruled = parallel.filled_by(source.layout.position_count, index => {
    if source.cell(index) == illegal { return list.otherwise }
    list.outcome(atlas, source.layout.position_at(index))
  })

  Packed { layout: source.layout, list, exceptions: exceptions.collect(source.cells(), ruled) }
}

pub fn Packed.outcome(self, atlas: Atlas, index: Size) -> Outcome {
  proved require index < @layout.position_count, atlas.board == @layout.board
  proved require atlas.covers(layout.squares_in(index, @layout.board.size(), @layout.pieces.size))
  claim never panics
  claim result == @answer(index)

  exceptions.correct(@exceptions, index, @list.outcome(atlas, @layout.position_at(index)))
}

// Returns the legal positions whose outcomes differ from the table's.
pub fn Packed.differences(self, source: Table) -> Sparse {
  require @layout == source.layout

  atlas = Atlas.new(@layout)
  if not relations.suits(@layout) { return @plain_differences(source, atlas) }
  var answers = ruled_table(source, atlas, @list)
  for exception in @exceptions {
    answers.set(exception.index, exception.outcome(answers.cell(exception.index)))
  }

  source.mismatches(answers)
}

fn Packed.plain_differences(self, source: Table, atlas: Atlas) -> Sparse {
  proved require @layout == source.layout, atlas.is_for(@layout)

  differing = parallel.filled_by(source.word_count(), word => {
    legal = source.legal_in(word)
    bits.word_where(k => {
      index = word * bits.word_bits + k
      index < @layout.position_count
        and (legal >> k) & 1 == 1
        and @outcome(atlas, index) != source.cell(index)
    })
  })

  bits.sparse(differing.size, word => differing[word])
}

pub fn Packed.encode(self) -> List<u8> {
  var out = encode_rules(@layout, @list)
  exceptions.write(@exceptions, @layout, edit out)
  out.put_le32(crc.crc32(0, out))
  out
}

// Returns the size of a file, less that of its exception table.
pub fn size_without_exceptions(shape: Layout, list: RuleList) -> Size {
  encode_rules(shape, list).size + checksum_size
}

fn encode_rules(shape: Layout, list: RuleList) -> List<u8> {
  var out = concat([magic, [u8(version)]])
  cursor.put_length_prefixed(edit out, shape.header())
  Codec.new(shape).write(list, edit out)
  out
}

pub fn decode(file: [u8]) -> Packed {
  claim never panics

  if not file.starts_with(magic) { fail Invalid { message: "this isn't a rules file" } }
  end = file.size - checksum_size
  if end <= magic.size or file.le32(end) != crc.crc32(0, file[..end]) {
    fail Invalid { message: "the file is damaged, since its checksum is wrong" }
  }

  if file[magic.size] != version {
    fail Invalid { message: "the file is in version {file[magic.size]} of the format" }
  }

  decode_parts(file[magic.size + 1..end]) catch cursor.Error(_) {
    fail Invalid { message: "a part of the file is incomplete" }
  }
}

fn decode_parts(parts: [u8]) -> Packed {
  var input = cursor.new(parts)
  shape = Layout.parse(input.length_prefixed())
  list = Codec.new(shape).read(edit input)
  Packed { list, exceptions: exceptions.read(edit input, shape), layout: shape }
}
