// An outcome table, and its file: a layout, the line "positions", and a symbol for each position.
import masks
import cpu/simd512
import ./bits { Block, Dense, block_words, word_bits }
import ./layout { Invalid, Layout, Outcome, illegal_symbol }

// The cell of an illegal position. Any other cell is an Outcome.
pub const illegal: u8 = 255

// Text is read and written about this many bytes at a time, so that it stays in the cache.
const piece_size = 1 << 16

// A position's code is 0 if it's illegal, and otherwise one more than its outcome. `digits[k]` has
// the positions whose code has bit k set.
pub data Table { layout: Layout, digits: List<Dense> }
  where digits.size == digit_count(layout),
    digits.all(digit => digit.size == layout.position_count.ceil_div(word_bits))

// Returns one digit of a word whose positions all have this outcome.
inline fn digit_word(outcome: Outcome, digit: Size) -> u64 {
  bits.all_if(((outcome + 1) >> digit) & 1 == 1)
}

fn digit_count(layout: Layout) -> Size {
  claim 1 <= result <= 7

  u64(layout.outcomes.size).bit_width()
}

pub fn Table.of(take layout: Layout, cells: [u8]) -> Table {
  require cells.size == layout.position_count

  digits = List.filled_by(digit_count(layout), digit => {
    bits.select(cells, cell => cell != illegal and ((cell + 1) >> digit) & 1 == 1)
  })

  // allow(slow-guard): it only looks at the size of each digit, and there are at most seven.
  Table { layout, digits }
}

// A position's code, without the digits below `lowest`.
spec fn Table.code(self, index: Int, lowest: Int) -> Int {
  require lowest >= 0
  decreases max(@digits.size - lowest, 0)
  claim 0 <= result < 1 << max(@digits.size - lowest, 0)

  if lowest >= @digits.size { return 0 }
  is_set = has_bit(@digits[lowest].get(index / word_bits) else 0, index % word_bits)
  2 * @code(index, lowest + 1) + Int(is_set)
}

// What the table has for a position: its outcome, or `illegal`.
pub spec fn Table.entry(self, index: Int) -> Int {
  claim result == illegal or 0 <= result < 127

  if @code(index, 0) == 0 { illegal } else { @code(index, 0) - 1 }
}

pub fn Table.cell(self, index: Size) -> u8 {
  require index < @layout.position_count
  claim never panics
  claim result == @entry(index)

  var code = 0
  for at, digit in reverse @digits {
    invariant code == @code(index, at)

    code = 2 * code + Int(bits.has(digit, index))
  }

  if code == 0 { illegal } else { u8(code - 1) }
}

pub fn Table.cells(self) -> List<u8> {
  claim result.size == @layout.position_count
  claim every index in 0..result.size { result[index] == @entry(index) }

  List.filled_by(@layout.position_count, index => @cell(index))
}

// Returns the cells of a word's positions.
pub inline fn Table.cells_in(self, word: Size) -> [u8; 64] {
  proved require word * word_bits < @layout.position_count
  claim never panics
  claim every k in 0..64 { result[k] == @entry(word * word_bits + k) }

  var codes = [u8(0); 64]
  for at, digit in reverse @digits {
    invariant every k in 0..64 { codes[k] == @code(word * word_bits + k, at) }

    codes = with_digit(codes, digit[word])
  }

  // A code of 0 wraps around to `illegal`.
  var cells = [u8(0); 64]
  for k in 0..64 { cells[k] = codes[k] -% 1 }
  cells
}

inline fn with_digit(codes: [u8; 64], digit: u64) -> [u8; 64] {
  claim every k in 0..64 {
    codes[k] >= 64 or result[k] == 2 * codes[k] + Int(has_bit(digit, k))
  }

  var longer = [u8(0); 64]
  for k in 0..64 {
    longer[k] = codes[k] +% codes[k] +% if (digit >> k) & 1 == 1 { 1 } else { 0 }
  }

  longer
}

// Returns the legal positions of a word that are given another outcome than their own.
pub inline fn mismatches(cells: [u8; 64], given: [Outcome; 64]) -> u64 {
  claim every k in 0..64 {
    has_bit(result, k) == (cells[k] != illegal and cells[k] != given[k])
  }

  masks.bitmask_x64(k => cells[k] != illegal) & masks.bitmask_x64(k => cells[k] != given[k])
}

pub fn Table.word_count(self) -> Size { @digits[0].size }

pub inline fn Table.legal_in(self, word: Size) -> u64 {
  claim every k in 0..64 {
    has_bit(result, k) == (@entry(word * word_bits + k) != illegal)
  }

  var legal = u64(0)
  for digit in reverse @digits { legal |= digit[word] }

  legal
}

pub inline fn Table.legal_block(self, block: Size) -> Block {
  proved require (block + 1) * block_words * word_bits <= @layout.position_count
  claim never panics
  claim every j in 0..64 {
    every k in 0..64 {
      has_bit(result[j], k) == (@entry((block * block_words + j) * word_bits + k) != illegal)
    }
  }

  var legal = [u64(0); 64]
  for j in 0..64 { legal[j] = @legal_in(block * block_words + j) }
  legal
}

pub spec fn Table.is_any_legal(self, start: Int, end: Int) -> Bool {
  any index in start..end { @entry(index) != illegal }
}

// Says whether any of the `count` positions from `start` on is legal.
pub inline fn Table.has_legal(self, start: Size, count: Size) -> Bool {
  claim result == @is_any_legal(start, start + count)

  var at = start
  while at < start + count {
    invariant at >= start and every index in start..at { @entry(index) == illegal }

    later = @legal_in(at / word_bits) >> (at % word_bits)
    if later != 0 { return at + masks.first_set_bit(later) < start + count }
    at += word_bits - at % word_bits
  }

  false
}

pub fn Table.legal(self) -> Dense { List.filled_by(@word_count(), word => @legal_in(word)) }

pub simd fn Table.legal_count(self) -> Size {
  var count = 0
  for word in 0..@word_count() { count += @legal_in(word).count_ones() }
  count
}

// Returns the legal positions that don't have this outcome.
pub simd fn Table.without_outcome(self, outcome: Outcome) -> Dense {
  var found = @legal(), same = List.filled(found.size, u64.max_value())
  for at, digit in @digits {
    flip = ~digit_word(outcome, at)
    for word, positions in digit[..same.size] { same[word] &= positions ^ flip }
  }

  for word, positions in same[..found.size] { found[word] &= ~positions }
  found
}

// Returns the table with every position that's outside a set made illegal.
pub fn Table.only(self, kept: Dense) -> Table {
  require kept.size == @word_count()
  claim result.layout == @layout
  claim every index in 0..@layout.position_count {
    result.entry(index)
      == if has_bit(kept[index / 64], index % 64) { @entry(index) } else { illegal }
  }

  digits = @digits.map(digit => List.filled_by(digit.size, word => digit[word] & kept[word]))

  // allow(slow-guard): it only looks at the size of each digit, and there are at most seven.
  fewer = Table { layout: @layout, digits }
  prove every index in 0..@layout.position_count {
    fewer.code(index, 0) == if has_bit(kept[index / 64], index % 64) { @code(index, 0) } else { 0 }
  } by {
    code_is_kept(self, fewer, index, has_bit(kept[index / 64], index % 64), 0)
  }

  fewer
}

proof fn code_is_kept(whole: Table, fewer: Table, index: Int, is_kept: Bool, lowest: Int) {
  require whole.layout == fewer.layout, 0 <= index < whole.layout.position_count, lowest >= 0
  require every at, digit in whole.digits {
    has_bit(fewer.digits[at][index / 64], index % 64)
      == (is_kept and has_bit(digit[index / 64], index % 64))
  }

  decreases max(whole.digits.size - lowest, 0)
  claim fewer.code(index, lowest) == if is_kept { whole.code(index, lowest) } else { 0 }

  if lowest < whole.digits.size { code_is_kept(whole, fewer, index, is_kept, lowest + 1) }
}

pub fn Table.parse(text: [u8]) -> Table {
  claim never panics

  var parser = Parser.new()
  for piece in text.chunks(piece_size) { parser.add(piece) }
  parser.finish()
}

// Reads a table's text, a piece at a time. `line` is the header's unfinished line.
pub type Parser { header: List<u8> = [], line: List<u8> = [], body: Body? = none }

pub fn Parser.new() -> Parser { Parser {} }

pub fn Parser.add(edit self, piece: [u8]) {
  claim never panics

  var rest = piece
  while @body is none {
    (before, after) = rest.cut('\n')
    @line.extend(before)
    rest = after else return
    if @line.trim() == "positions".bytes { @body = Body.new(Layout.parse(@header)) }
    @header.extend(@line)
    @header.push('\n')
    @line.clear()
  }

  if edit @body is some(body) { body.add(rest) }
}

pub fn Parser.finish(take self) -> Table {
  claim never panics

  @add("\n")
  body = take @body
    else fail Invalid { message: "this isn't a table, since it has no line that says positions" }
  body.finish()
}

// What `Body.code_of` has for a byte that stands for no position.
const no_code: u8 = 255

// The positions so far are those in `digits`, and then the first `waiting` of `codes`.
type Body {
  layout: Layout,
  code_of: [u8; 256],
  digits: List<Dense>,
  codes: List<u8> = [],
  waiting: Size = 0,
} where digits.size == digit_count(layout) and waiting < word_bits
  claim @digits.all(digit => digit.size == @digits[0].size)

fn Body.new(take layout: Layout) -> Body {
  var code_of = [no_code; 256]
  code_of[illegal_symbol] = 0
  for outcome, named in layout.outcomes { code_of[named.symbol] = u8(outcome + 1) }
  Body { code_of, digits: List.filled(digit_count(layout), Dense()), layout }
}

fn Body.count(self) -> Size { @digits[0].size * word_bits + @waiting }

fn Body.add(edit self, text: [u8]) {
  @codes.grow_to(text.size + 2 * word_bits, 0)
  (used, added) = decode(text, @code_of, edit @codes[@waiting..])
  if used < text.size {
    position = @count() + added
    fail Invalid { message: "position {position} has a symbol that isn't an outcome's or -" }
  }

  words = (@waiting + added) / word_bits
  @store(words)
  @waiting = (@waiting + added) % word_bits
  @codes.copy_items(words * word_bits, 0, @waiting)
}

// Adds the first few words of `codes` to the digits.
fn Body.store(edit self, words: Size) {
  require words * word_bits <= @codes.size
  claim @digits[0].size == old @digits[0].size + words

  before = @digits[0].size
  for at in 0..@digits.size {
    // The digits so far have all grown alike.
    invariant every k in 0..at { @digits[k].size == before + words }

    push_digit(edit @digits[at], @codes[..words * word_bits], bit: u8(1) << at)
  }
}

// Adds a word for each 64 codes, which says whether each has this bit.
simd fn push_digit(edit digit: Dense, codes: [u8], bit: u8) {
  claim digit.size == old digit.size + codes.size / word_bits

  simd512.enable()
  for word in 0..codes.size / word_bits {
    row = codes.chunk(word, word_bits)
    digit.push(masks.bitmask_x64(k => row[k] & bit != 0))
  }
}

fn Body.finish(take self) -> Table {
  if @count() != @layout.position_count {
    fail Invalid { message: "expected {@layout.position_count} positions, but found {@count()}" }
  }

  if @waiting > 0 {
    @codes.truncate(@waiting)
    @codes.grow_to(word_bits, 0)
    @store(1)
  }

  // allow(slow-guard): it only looks at the size of each digit, and there are at most seven.
  Table { layout: take @layout, digits: take @digits }
}

// Writes each symbol's code, and skips white space. Stops at any other byte, and returns how many
// bytes it read and how many codes it wrote.
simd fn decode(text: [u8], code_of: [u8; 256], edit codes: [u8]) -> (Size, Size) {
  require codes.size >= text.size
  claim result.1 <= result.0 <= text.size

  simd512.enable()
  var low = [u8(0); 64], high = [u8(0); 64]
  for k in 0..64 { (low[k], high[k]) = (code_of[k], code_of[64 + k]) }
  var used: Size = 0, added: Size = 0
  while used < text.size {
    byte = text[used]
    if code_of[byte] == no_code {
      if not byte.is_space() { break }
      used += 1
    } else if used + 64 > text.size {
      codes[added] = code_of[byte]
      (used, added) = (used + 1, added + 1)
    } else {
      symbols = text[used..used + 64]
      var row = [u8(0); 64]
      for k in 0..64 {
        code = if symbols[k] < 64 { low[symbols[k] & 63] } else { high[symbols[k] & 63] }
        row[k] = if symbols[k] < 128 { code } else { no_code }
      }

      codes[added..added + 64].copy_from(row)

      // The usual case has a branch of its own, so that the next row needn't wait for this one.
      others = masks.bitmask_x64(k => row[k] == no_code)
      if others == 0 {
        (used, added) = (used + 64, added + 64)
        continue
      }

      (used, added) = (used + others.trailing_zeros(), added + others.trailing_zeros())
    }
  }

  (used, added)
}

// Passes the text to `add` in pieces. Each line of the body takes the last piece over the board.
pub fn Table.write<E>(self, add: fn([u8]) fails E) {
  add(concat([@layout.header(), "positions\n"]))
  var symbol_of = [illegal_symbol; 128]
  for outcome, named in @layout.outcomes { symbol_of[outcome + 1] = named.symbol }

  line_size = @layout.board.size()
  var symbols = List.filled(piece_size, u8(0)), text = List<u8>(), line_left = line_size
  for start in 0..@layout.position_count by piece_size {
    var rest = min(piece_size, @layout.position_count - start), at = 0
    @spell(start / word_bits, symbol_of, edit symbols[..rest.round_up(word_bits)])
    text.clear()
    while rest >= line_left {
      text.extend(symbols[at..at + line_left])
      text.push('\n')
      (at, rest, line_left) = (at + line_left, rest - line_left, line_size)
    }

    text.extend(symbols[at..at + rest])
    line_left -= rest
    add(text)
  }
}

// Fills `symbols` with those of the positions from a word on.
simd fn Table.spell(self, first: Size, symbol_of: [u8; 128], edit symbols: [u8]) {
  simd512.enable()
  var low = [u8(0); 64], high = [u8(0); 64]
  for k in 0..64 { (low[k], high[k]) = (symbol_of[k], symbol_of[64 + k]) }
  for word in 0..symbols.size / word_bits {
    var codes = [u8(0); 64], bit = u8(1)
    for digit in @digits {
      positions = digit[first + word]
      for k in 0..64 {
        codes[k] |= if (positions >> k) & 1 != 0 { bit } else { 0 }
      }

      bit <<= 1
    }

    edit row = symbols.chunk(word, word_bits)
    for k in 0..64 {
      row[k] = if codes[k] < 64 { low[codes[k] & 63] } else { high[codes[k] & 63] }
    }
  }
}
