// A table in its small form, and the rules file that holds it.
//
//   5 bytes   "ENDR", and the format's version
//   2 bytes   in versions 3 and 4, the slips that are refused (slips.stet), lowest byte first
//   varint    the size of the layout's text, and then that text
//   varint    in versions 2 and 4, the size of the symmetries, and then those (symmetries.stet)
//   …         the rule list (rules.stet)
//   …         the exception table (exceptions.stet)
//   4 bytes   the CRC-32 of all that came before, lowest byte first
import crc
import cursor
import leb128
import ./atlas { Atlas }
import ./exceptions { Exception }
import ./layout { Invalid, Layout, Outcome }
import ./meaning
import ./rules { Codec, RuleList }
import ./slips { Refusals }
import ./symmetries { Symmetries }
import ./tables { Table, illegal }

const magic = "ENDR"
const checksum_size = 4

// A file's version says which of the optional parts it has.
table Version        | number: u8 | has_symmetries: Bool | has_refusals: Bool {
  bare               | 1          | false                | false
  symmetric          | 2          | true                 | false
  refusing           | 3          | false                | true
  symmetric_refusing | 4          | true                 | true
}

// Which positions a file's rules and exceptions are about: one with a refused slip gets no answer,
// and a copy gets its standard form's. It comes from the table, and is the same for any rules.
pub data Scope { refusals: Refusals, symmetries: Symmetries }

// Only standard forms are legal in this table, so it's one that rules can be made for.
pub spec fn Scope.holds(self, source: Table) -> Bool {
  @symmetries.fits(source.layout) and every index in 0..source.layout.position_count {
    source.entry(index) == illegal or @symmetries.form(source.layout, index) == index
  }
}

pub type Packed {
  pub readonly layout: Layout,
  pub readonly scope: Scope,
  pub readonly list: RuleList,
  pub readonly exceptions: List<Exception>,
} where list.fits(layout), exceptions.all(exception => exception.fits(layout))
  claim exceptions.is_in_order(@exceptions)
  claim @scope.symmetries.fits(@layout)
  claim every exception in @exceptions {
    @scope.symmetries.form(@layout, exception.index) == exception.index
  }

Packed is Equal

pub fn Packed.new(
  shape: Layout,
  take scope: Scope,
  list: RuleList,
  take stored: List<Exception>,
) -> Packed {
  proved require exceptions.is_in_order(stored), scope.symmetries.fits(shape)
  proved require every exception in stored {
    scope.symmetries.form(shape, exception.index) == exception.index
  }

  claim result.layout == shape and result.scope == scope
  claim result.list == list and result.exceptions == stored

  Packed { layout: shape, scope, list, exceptions: stored }
}

// Every position gets its standard form's outcome.
pub spec fn Packed.answer(self, index: Int) -> Int {
  claim 0 <= result < @layout.outcomes.size

  @stored_answer(@scope.symmetries.form(@layout, index))
}

// The outcome that the rules and exceptions together give to a standard form.
pub spec fn Packed.stored_answer(self, index: Int) -> Int {
  claim 0 <= result < @layout.outcomes.size

  exceptions.corrected(@exceptions, index, meaning.ruled(@list, @layout, index))
}

// Every legal position has the table's outcome.
pub spec fn Packed.is_faithful(self, source: Table) -> Bool {
  @layout == source.layout and every index in 0..source.layout.position_count {
    source.entry(index) == illegal or @answer(index) == source.entry(index)
  }
}

// Positions that are copies of one another cost one exception at most.
pub proof fn Packed.stores_copies_once(self, a: Size, b: Size) {
  require a < @exceptions.size, b < @exceptions.size
  require @scope.symmetries.is_copy(@layout, @exceptions[a].index, @exceptions[b].index)
  claim a == b

  @scope.symmetries.copies_share_form(@layout, @exceptions[a].index, @exceptions[b].index)
}

// Every exception is for a legal position.
pub spec fn Packed.spares_illegal(self, source: Table) -> Bool {
  every exception in @exceptions {
    exception.index < source.layout.position_count and source.entry(exception.index) != illegal
  }
}

// Returns the file's outcome for a standard form.
pub fn Packed.stored_outcome(self, atlas: Atlas, index: Size) -> Outcome {
  proved require index < @layout.position_count, atlas.board == @layout.board
  proved require atlas.covers(layout.squares_in(index, @layout.board.size(), @layout.pieces.size))
  claim never panics
  claim result == @stored_answer(index)

  exceptions.correct(@exceptions, index, @list.outcome(atlas, @layout.position_at(index)))
}

// The file is for this layout, scope, rules and exceptions.
pub spec fn Packed.is_spelled_by(self, file: [u8]) -> Bool {
  end = file.size - checksum_size
  end > magic.size
    and file.starts_with(magic + [version_for(@scope).number])
    and @has_parts(file[magic.size + 1..end])
    and file.le32(end) == crc.crc32(0, file[..end])
}

spec fn Packed.has_parts(self, parts: [u8]) -> Bool {
  front = front_bytes(@layout, @scope, @list)
  @list.is_writable(@layout)
    and parts.starts_with(front)
    and exceptions.spells(parts[front.size..], @exceptions, @layout)
}

spec fn front_bytes(shape: Layout, scope: Scope, list: RuleList) -> [u8] {
  refusal_bytes(scope.refusals)
    + layout_bytes(shape)
    + symmetry_bytes(scope.symmetries)
    + list.bytes(shape)
}

spec fn refusal_bytes(refusals: Refusals) -> [u8] {
  opaque

  claim result.size <= 2

  if refusals.is_empty() { [] } else { [u8(refusals.mask % 256), u8(refusals.mask / 256)] }
}

spec fn layout_bytes(shape: Layout) -> [u8] { leb128.encoding(shape.text().size) + shape.text() }

spec fn symmetry_bytes(symmetries: Symmetries) -> [u8] {
  opaque

  if symmetries.is_empty() {
    []
  } else {
    leb128.encoding(symmetries.bytes().size) + symmetries.bytes()
  }
}

// The size of the file that has these rules, and exceptions at these indexes.
pub spec fn size_with(shape: Layout, scope: Scope, list: RuleList, indexes: [Int]) -> Int {
  magic.size
    + 1
    + front_bytes(shape, scope, list).size
    + checksum_size
    + exceptions.size_for(exceptions.widths(indexes), shape)
}

pub fn Packed.encode(self) -> List<u8> {
  claim @is_spelled_by(result)
  claim result.size == size_with(@layout, @scope, @list, exceptions.indexes_of(@exceptions))

  var out = encode_rules(@layout, @scope, @list)
  table = exceptions.encode(@exceptions, @layout)
  out.extend(table)
  out.put_le32(crc.crc32(0, out))
  out
}

// Returns the size of a file, less that of its exception table.
pub fn size_without_exceptions(shape: Layout, scope: Scope, list: RuleList) -> Size {
  encode_rules(shape, scope, list).size + checksum_size
}

fn version_for(scope: Scope) -> Version {
  if scope.refusals.is_empty() {
    if scope.symmetries.is_empty() { :bare } else { :symmetric }
  } else {
    if scope.symmetries.is_empty() { :refusing } else { :symmetric_refusing }
  }
}

fn encode_rules(shape: Layout, scope: Scope, list: RuleList) -> List<u8> {
  claim list.is_writable(shape)
  claim result == magic + [version_for(scope).number] + front_bytes(shape, scope, list)

  var out = concat([magic, [version_for(scope).number]])
  write_refusals(scope.refusals, edit out)
  cursor.put_length_prefixed(edit out, shape.header())
  write_symmetries(scope.symmetries, edit out)
  Codec.new(shape).write(list, edit out)
  out
}

fn write_refusals(refusals: Refusals, edit out: List<u8>) {
  claim out == old out + refusal_bytes(refusals)

  if not refusals.is_empty() { out.put_le16(refusals.mask) }
}

fn write_symmetries(symmetries: Symmetries, edit out: List<u8>) {
  claim out == old out + symmetry_bytes(symmetries)

  if not symmetries.is_empty() { cursor.put_length_prefixed(edit out, symmetries.encode()) }
}

// A file reads back as it was written.
pub proof fn reads_back(small: Packed) {
  claim if small.encode() returns file { decode(file) == small }
}

pub fn decode(file: [u8]) -> Packed {
  claim never panics
  claim every small: Packed {
    if small.is_spelled_by(file) { succeeds and result == small }
  }

  if not file.starts_with(magic) { fail Invalid { message: "this isn't a rules file" } }
  end = file.size - checksum_size
  if end <= magic.size or file.le32(end) != crc.crc32(0, file[..end]) {
    fail Invalid { message: "the file is damaged, since its checksum is wrong" }
  }

  number = file[magic.size]
  version = Version.all.first_where(known => known.number == number)
    else fail Invalid { message: "the file is in version {number} of the format" }

  decode_parts(file[magic.size + 1..end], version) catch cursor.Error(_) {
    fail Invalid { message: "a part of the file is incomplete" }
  }
}

fn decode_parts(parts: [u8], version: Version) -> Packed {
  claim every small: Packed {
    if small.has_parts(parts) and version == version_for(small.scope) {
      succeeds and result == small
    }
  }

  var input = cursor.new(parts)
  refusals = read_refusals(edit input, version)
  shape = read_layout(edit input)
  symmetries = read_symmetries(edit input, shape, version)
  list = Codec.new(shape).read(edit input)
  stored = exceptions.decode(input.rest, shape)
  if not are_standard(stored, symmetries, shape) {
    fail Invalid { message: "the file is damaged, since an exception isn't for a standard form" }
  }

  Packed { layout: shape, scope: Scope { refusals, symmetries }, list, exceptions: stored }
}

fn are_standard(stored: [Exception], symmetries: Symmetries, shape: Layout) -> Bool {
  proved require symmetries.fits(shape), stored.all(exception => exception.fits(shape))
  claim result
    == every exception in stored { symmetries.form(shape, exception.index) == exception.index }

  proof if symmetries.is_empty() { symmetries.all_standard_if_empty(shape) }
  symmetries.is_empty()
    or stored.all(exception => symmetries.standard(shape, exception.index) == exception.index)
}

fn read_refusals(edit input: cursor.Cursor, version: Version) -> Refusals {
  claim every found: Refusals {
    if version.has_refusals != found.is_empty()
        and (old input.rest).starts_with(refusal_bytes(found)) {
      succeeds and result == found and old input.rest == refusal_bytes(found) + input.rest
    }
  }

  if version.has_refusals { Refusals { mask: input.le16() } } else { Refusals.empty() }
}

fn read_symmetries(edit input: cursor.Cursor, shape: Layout, version: Version) -> Symmetries {
  claim if succeeds { result.fits(shape) }
  claim every found: Symmetries {
    if found.fits(shape)
        and version.has_symmetries != found.is_empty()
        and (old input.rest).starts_with(symmetry_bytes(found)) {
      succeeds and result == found and old input.rest == symmetry_bytes(found) + input.rest
    }
  }

  if not version.has_symmetries { return Symmetries.empty(shape) }
  Symmetries.decode(input.length_prefixed(), shape)
}

fn read_layout(edit input: cursor.Cursor) -> Layout {
  claim every shape: Layout {
    spec bytes = layout_bytes(shape)
    if (old input.rest).starts_with(bytes) {
      succeeds and result == shape and old input.rest == bytes + input.rest
    }
  }

  Layout.parse(input.length_prefixed())
}
