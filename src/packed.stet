// A table in its small form, and the rules file that holds it.
//
//   5 bytes   "ENDR", and the format's version
//   2 bytes   in versions 3 and 4, the slips that are refused (slips.stet), lowest byte first
//   varint    the size of the layout's text, and then that text
//   varint    in versions 2 and 4, the size of the symmetries, and then those (symmetries.stet)
//   …         the rule list (rules.stet)
//   …         the exception table (exceptions.stet)
//   4 bytes   the CRC-32 of all that came before, lowest byte first
import crc
import cursor
import leb128
import ./atlas { Atlas }
import ./exceptions { Exception }
import ./layout { Invalid, Layout, Outcome }
import ./meaning
import ./rules { Codec, RuleList }
import ./slips { Refusals }
import ./symmetries { Symmetries }
import ./tables { Table, illegal }

const magic = "ENDR"
const checksum_size = 4

// A file's version says which of the optional parts it has.
table Version        | number: u8 | has_symmetries: Bool | has_refusals: Bool {
  plain              | 1          | false                | false
  symmetric          | 2          | true                 | false
  refusing           | 3          | false                | true
  symmetric_refusing | 4          | true                 | true
}

// The rules and exceptions are about standard forms alone.
pub type Packed {
  pub readonly layout: Layout,
  pub readonly refusals: Refusals,
  pub readonly symmetries: Symmetries,
  pub readonly list: RuleList,
  pub readonly exceptions: List<Exception>,
} where list.fits(layout), exceptions.all(exception => exception.fits(layout))
  claim exceptions.is_in_order(@exceptions)
  claim @symmetries.fits(@layout)
  claim every exception in @exceptions {
    @symmetries.form(@layout, exception.index) == exception.index
  }

Packed is Equal

// Every position gets its standard form's outcome.
pub spec fn Packed.answer(self, index: Int) -> Int {
  claim 0 <= result < @layout.outcomes.size

  @stored_answer(@symmetries.form(@layout, index))
}

// The outcome that the rules and exceptions together give to a standard form.
pub spec fn Packed.stored_answer(self, index: Int) -> Int {
  claim 0 <= result < @layout.outcomes.size

  exceptions.corrected(@exceptions, index, meaning.ruled(@list, @layout, index))
}

// Every legal position has the table's outcome.
pub spec fn Packed.is_faithful(self, source: Table) -> Bool {
  @layout == source.layout and every index in 0..source.layout.position_count {
    source.entry(index) == illegal or @answer(index) == source.entry(index)
  }
}

// Positions that are copies of one another cost one exception at most.
pub proof fn Packed.stores_copies_once(self, a: Size, b: Size) {
  require a < @exceptions.size, b < @exceptions.size
  require @symmetries.is_copy(@layout, @exceptions[a].index, @exceptions[b].index)
  claim a == b

  @symmetries.copies_share_form(@layout, @exceptions[a].index, @exceptions[b].index)
}

// Every exception is for a legal position.
pub spec fn Packed.spares_illegal(self, source: Table) -> Bool {
  every exception in @exceptions {
    exception.index < source.layout.position_count and source.entry(exception.index) != illegal
  }
}

pub fn without_symmetries(shape: Layout, list: RuleList, take needed: List<Exception>) -> Packed {
  proved require exceptions.is_in_order(needed)
  claim result.layout == shape and result.list == list and result.exceptions == needed
  claim result.symmetries.is_empty() and result.refusals.is_empty()

  symmetries = Symmetries.empty(shape)
  proof symmetries.all_standard_if_empty(shape)
  Packed { layout: shape, refusals: Refusals.empty(), symmetries, list, exceptions: needed }
}

// Makes a packing of a table's standard forms into one of the whole table.
pub fn Packed.with_symmetries(take self, take symmetries: Symmetries) -> Packed {
  proved require symmetries.fits(@layout)
  proved require every exception in @exceptions {
    symmetries.form(@layout, exception.index) == exception.index
  }

  Packed { ..self, symmetries }
}

pub fn Packed.with_refusals(take self, refusals: Refusals) -> Packed { Packed { ..self, refusals } }

// Returns the file's outcome for a standard form.
pub fn Packed.stored_outcome(self, atlas: Atlas, index: Size) -> Outcome {
  proved require index < @layout.position_count, atlas.board == @layout.board
  proved require atlas.covers(layout.squares_in(index, @layout.board.size(), @layout.pieces.size))
  claim never panics
  claim result == @stored_answer(index)

  exceptions.correct(@exceptions, index, @list.outcome(atlas, @layout.position_at(index)))
}

// The file is for this layout, rules and exceptions.
pub spec fn Packed.is_spelled_by(self, file: [u8]) -> Bool {
  end = file.size - checksum_size
  end > magic.size
    and file.starts_with(magic + [version_for(@refusals, @symmetries).number])
    and @has_parts(file[magic.size + 1..end])
    and file.le32(end) == crc.crc32(0, file[..end])
}

spec fn Packed.has_parts(self, parts: [u8]) -> Bool {
  front = front_bytes(@layout, @refusals, @symmetries, @list)
  @list.is_writable(@layout)
    and parts.starts_with(front)
    and exceptions.spells(parts[front.size..], @exceptions, @layout)
}

pub spec fn front_bytes(
  shape: Layout,
  refusals: Refusals,
  symmetries: Symmetries,
  list: RuleList,
) -> [u8] {
  refusal_bytes(refusals) + layout_bytes(shape) + symmetry_bytes(symmetries) + list.bytes(shape)
}

pub spec fn refusal_bytes(refusals: Refusals) -> [u8] {
  opaque

  claim result.size <= 2

  if refusals.is_empty() { [] } else { [u8(refusals.mask % 256), u8(refusals.mask / 256)] }
}

pub spec fn layout_bytes(shape: Layout) -> [u8] {
  leb128.encoding(shape.text().size) + shape.text()
}

pub spec fn symmetry_bytes(symmetries: Symmetries) -> [u8] {
  opaque

  if symmetries.is_empty() {
    []
  } else {
    leb128.encoding(symmetries.bytes().size) + symmetries.bytes()
  }
}

// The size of a file that has no symmetries or refusals, these rules, and exceptions at these
// indexes.
pub spec fn size_with(shape: Layout, list: RuleList, indexes: [Int]) -> Int {
  magic.size
    + 1
    + layout_bytes(shape).size
    + list.bytes(shape).size
    + checksum_size
    + exceptions.size_for(exceptions.widths(indexes), shape)
}

pub fn Packed.encode(self) -> List<u8> {
  claim @is_spelled_by(result)
  claim result.size
    == size_with(@layout, @list, exceptions.indexes_of(@exceptions))
      + refusal_bytes(@refusals).size
      + symmetry_bytes(@symmetries).size

  var out = encode_rules(@layout, @refusals, @symmetries, @list)
  table = exceptions.encode(@exceptions, @layout)
  out.extend(table)
  out.put_le32(crc.crc32(0, out))
  out
}

// Returns the size of a file with no symmetries or refusals, less that of its exception table.
pub fn size_without_exceptions(shape: Layout, list: RuleList) -> Size {
  encode_rules(shape, Refusals.empty(), Symmetries.empty(shape), list).size + checksum_size
}

fn version_for(refusals: Refusals, symmetries: Symmetries) -> Version {
  if refusals.is_empty() {
    if symmetries.is_empty() { :plain } else { :symmetric }
  } else {
    if symmetries.is_empty() { :refusing } else { :symmetric_refusing }
  }
}

fn encode_rules(
  shape: Layout,
  refusals: Refusals,
  symmetries: Symmetries,
  list: RuleList,
) -> List<u8> {
  claim list.is_writable(shape)
  claim result
    == magic
      + [version_for(refusals, symmetries).number]
      + front_bytes(shape, refusals, symmetries, list)

  var out = concat([magic, [version_for(refusals, symmetries).number]])
  write_refusals(refusals, edit out)
  cursor.put_length_prefixed(edit out, shape.header())
  write_symmetries(symmetries, edit out)
  Codec.new(shape).write(list, edit out)
  out
}

fn write_refusals(refusals: Refusals, edit out: List<u8>) {
  claim out == old out + refusal_bytes(refusals)

  if not refusals.is_empty() { out.put_le16(refusals.mask) }
}

fn write_symmetries(symmetries: Symmetries, edit out: List<u8>) {
  claim out == old out + symmetry_bytes(symmetries)

  if not symmetries.is_empty() { cursor.put_length_prefixed(edit out, symmetries.encode()) }
}

pub fn size_of_optional_parts(refusals: Refusals, symmetries: Symmetries) -> Size {
  claim result == refusal_bytes(refusals).size + symmetry_bytes(symmetries).size

  var out = List<u8>()
  write_refusals(refusals, edit out)
  write_symmetries(symmetries, edit out)
  out.size
}

// A file reads back as it was written.
pub proof fn reads_back(small: Packed) {
  claim if small.encode() returns file { decode(file) == small }
}

pub fn decode(file: [u8]) -> Packed {
  claim never panics
  claim every small: Packed {
    if small.is_spelled_by(file) { succeeds and result == small }
  }

  if not file.starts_with(magic) { fail Invalid { message: "this isn't a rules file" } }
  end = file.size - checksum_size
  if end <= magic.size or file.le32(end) != crc.crc32(0, file[..end]) {
    fail Invalid { message: "the file is damaged, since its checksum is wrong" }
  }

  number = file[magic.size]
  version = Version.all.first_where(known => known.number == number)
    else fail Invalid { message: "the file is in version {number} of the format" }

  decode_parts(file[magic.size + 1..end], version) catch cursor.Error(_) {
    fail Invalid { message: "a part of the file is incomplete" }
  }
}

fn decode_parts(parts: [u8], version: Version) -> Packed {
  claim every small: Packed {
    if small.has_parts(parts) and version == version_for(small.refusals, small.symmetries) {
      succeeds and result == small
    }
  }

  var input = cursor.new(parts)
  refusals = read_refusals(edit input, version)
  shape = read_layout(edit input)
  symmetries = read_symmetries(edit input, shape, version)
  list = Codec.new(shape).read(edit input)
  stored = exceptions.decode(input.rest, shape)
  if not are_standard(stored, symmetries, shape) {
    fail Invalid { message: "the file is damaged, since an exception isn't for a standard form" }
  }

  Packed { layout: shape, refusals, symmetries, list, exceptions: stored }
}

fn are_standard(stored: [Exception], symmetries: Symmetries, shape: Layout) -> Bool {
  proved require symmetries.fits(shape), stored.all(exception => exception.fits(shape))
  claim result
    == every exception in stored { symmetries.form(shape, exception.index) == exception.index }

  proof if symmetries.is_empty() { symmetries.all_standard_if_empty(shape) }
  symmetries.is_empty()
    or stored.all(exception => symmetries.standard(shape, exception.index) == exception.index)
}

fn read_refusals(edit input: cursor.Cursor, version: Version) -> Refusals {
  claim every found: Refusals {
    if version.has_refusals != found.is_empty()
        and (old input.rest).starts_with(refusal_bytes(found)) {
      succeeds and result == found and old input.rest == refusal_bytes(found) + input.rest
    }
  }

  if version.has_refusals { Refusals { mask: input.le16() } } else { Refusals.empty() }
}

fn read_symmetries(edit input: cursor.Cursor, shape: Layout, version: Version) -> Symmetries {
  claim if succeeds { result.fits(shape) }
  claim every found: Symmetries {
    if found.fits(shape)
        and version.has_symmetries != found.is_empty()
        and (old input.rest).starts_with(symmetry_bytes(found)) {
      succeeds and result == found and old input.rest == symmetry_bytes(found) + input.rest
    }
  }

  if not version.has_symmetries { return Symmetries.empty(shape) }
  Symmetries.decode(input.length_prefixed(), shape)
}

fn read_layout(edit input: cursor.Cursor) -> Layout {
  claim every shape: Layout {
    spec bytes = layout_bytes(shape)
    if (old input.rest).starts_with(bytes) {
      succeeds and result == shape and old input.rest == bytes + input.rest
    }
  }

  Layout.parse(input.length_prefixed())
}
