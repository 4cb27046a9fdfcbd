// The exception table: the legal positions for which the rules give the wrong outcome.
//
//   varint    how many exceptions there are
//   1 byte    a shift, from 0 to 48
//   the rest  a gap and a rank for each, lowest bit first, and padded with zeros to a whole byte
//
// A gap is how many indexes were skipped since the last exception. It's written as the width in
// bits of `gap >> shift`, in unary, and then the gap's bits, apart from a top one that the width
// implies. So a run of exceptions is cheap, and a long gap isn't much dearer. A rank takes as few
// bits as the number of outcomes allows, and none if there are two.
part proofs/exception_sizes, proofs/exception_bits

import cursor
import leb128
import cursor/low_bits { number_at }
import ./bit_stream { Input, Output, bits_of, unary }
import ./bits { Chunk, word_bits }
import ./layout { Invalid, Layout, Outcome }
import ./rules

const max_width = 48

type Width = Int where 0 <= it <= max_width

// The rank says which outcome is right, counting only those that the rules didn't give.
pub data Exception { index: Size, rank: u8 }

pub fn Exception.of(index: Size, right: Outcome, ruled: Outcome) -> Exception {
  Exception { index, rank: if right < ruled { right } else { right - 1 } }
}

pub fn Exception.outcome(self, ruled: Outcome) -> Outcome {
  if @rank < ruled { @rank } else { @rank + 1 }
}

// It's for one of the layout's positions, and gives one of its outcomes.
pub fn Exception.fits(self, layout: Layout) -> Bool {
  @index < layout.position_count and @rank < layout.outcomes.size - 1
}

pub spec fn is_in_order(list: [Exception]) -> Bool {
  every j in 0..list.size {
    every i in 0..j { list[i].index < list[j].index }
  }
}

// A position's true outcome, given the one that the rules have for it.
pub spec fn corrected(list: [Exception], index: Int, ruled: Int) -> Int {
  at = list.find_where(exception => exception.index == index) else return ruled
  list[at].rank + if list[at].rank < ruled { 0 } else { 1 }
}

pub fn correct(list: [Exception], index: Size, ruled: Outcome) -> Outcome {
  proved require is_in_order(list)
  claim result == corrected(list, index, ruled)

  at = list.partition_point(exception => exception.index < index)
  if at == list.size or list[at].index != index { return ruled }
  list[at].outcome(ruled)
}

// The exceptions from number `at` on are those for positions from `index` on.
pub spec fn is_first_from(list: [Exception], at: Int, index: Int) -> Bool {
  0 <= at <= list.size and every k, exception in list { (k < at) == (exception.index < index) }
}

// Does what `correct` does for 64 positions from `start` on, and moves `next` past their
// exceptions.
pub inline fn correct_word(
  list: [Exception],
  edit next: Int,
  start: Size,
  edit row: [Outcome; 64],
) {
  proved require is_in_order(list), is_first_from(list, next, start)
  proved require list.all(exception => exception.rank < 255)
  claim never panics
  claim is_first_from(list, next, start + 64)
  claim every k in 0..64 { row[k] == corrected(list, start + k, (old row)[k]) }

  spec var done = 0
  while next < list.size and list[next].index < start + 64 {
    // The positions before `done` have had their exceptions, and the others haven't yet.
    invariant 0 <= done <= 64 and is_first_from(list, next, start + done)
    invariant every k in 0..64 {
      row[k] == if k < done { corrected(list, start + k, (old row)[k]) } else { (old row)[k] }
    }

    k = list[next].index - start
    row[k] = list[next].outcome(row[k])
    next += 1
    spec done = k + 1
  }
}

// How many gaps there are of each width, which is all that the table's size depends on.
pub type Gaps { pub readonly by_width: [Int; max_width + 1] = [0; max_width + 1] }

pub fn Gaps.new() -> Gaps {
  claim result.by_width == widths([])

  Gaps {}
}

// The indexes have to rise.
pub fn Gaps.of(list: [Exception]) -> Gaps {
  claim result.by_width == widths(indexes_of(list))

  var gaps = Gaps.new(), start = 0
  for done, exception in list {
    invariant gaps.by_width == widths(indexes_of(list[..done]))
    invariant start == end_of(indexes_of(list[..done]))

    prove indexes_of(list[..done + 1]) == indexes_of(list[..done]) + [Int(exception.index)]
    gaps.count_gap(exception.index - start, 1)
    start = exception.index + 1
  }

  gaps
}

// A `change` of 1 adds a gap, and -1 removes one.
pub inline fn Gaps.count_gap(edit self, gap: Size, change: Int) {
  claim @by_width
    == (old @by_width).with_item_at(width_of(gap), (old @by_width)[width_of(gap)] + change)

  @by_width[u64(gap).bit_width()] += change
}

// Adds or removes the gap before each of a chunk's positions, the first of which begins at `start`.
// Returns where the next one begins.
pub inline fn Gaps.count_word(edit self, start: Size, chunk: Chunk, change: Int) -> Size {
  if chunk.bits == 0 { return start }
  @count_gap(chunk.word * word_bits + chunk.bits.trailing_zeros() - start, change)

  // A gap is wider than `width` if none of the 2^width positions before its end is in the chunk.
  var ends = chunk.bits & (chunk.bits - 1), shadow = chunk.bits <<% 1
  if ends != 0 {
    for width in 0..=6 {
      @by_width[width] += change * (ends & shadow).count_ones()
      ends &= ~shadow
      shadow |= shadow <<% (1 << min(width, 5))
    }
  }

  chunk.word * word_bits + chunk.bits.bit_width()
}

pub fn Gaps.count(self) -> Size { @by_width.sum() }

// Returns how many bytes `encode` takes for exceptions with these gaps.
pub fn Gaps.table_size(self, layout: Layout) -> Size {
  claim result == size_for(@by_width, layout)

  count = @count()
  proof size_of_varint(count)
  count_size = max(u64(count).bit_width(), 1).ceil_div(7)
  count_size + 1 + (@bits_with(@best_shift()) + count * rank_bits(layout)).ceil_div(8)
}

fn Gaps.best_shift(self) -> Width {
  claim total_bits(@by_width, max_width + 1, result) == best_bits(@by_width)

  // A shift beyond the widest gap only makes every gap longer.
  var best = 0, fewest = @bits_with(0)
  for shift in 1..(@by_width.find_last_where(count => count > 0) else 0) + 1 {
    invariant fewest == total_bits(@by_width, max_width + 1, best)
    invariant fewest == fewest_bits(@by_width, shift - 1)

    bits = @bits_with(shift)
    if bits < fewest { (best, fewest) = (shift, bits) }
  }

  best
}

fn Gaps.bits_with(self, shift: Width) -> Int {
  claim result == total_bits(@by_width, max_width + 1, shift)

  var bits = 0
  for width, count in @by_width {
    high_width = max(width - shift, 0)
    bits += count * (high_width + 1 + stored_bits(high_width, shift))
  }

  bits
}

// Returns how many of a gap's bits follow its unary part.
fn stored_bits(high_width: Width, shift: Width) -> Int { shift + max(high_width - 1, 0) }

fn rank_bits(layout: Layout) -> Size {
  claim result <= 7 and layout.outcomes.size - 1 <= 1 << result

  u64(max(layout.outcomes.size - 2, 0)).bit_width()
}

// The bits of one exception.
spec fn field(gap: Int, rank: Int, shift: Int, rank_width: Int) -> [Int] {
  high_width = max(width_of(gap) - shift, 0)
  unary(high_width) + bits_of(gap, shift + max(high_width - 1, 0)) + bits_of(rank, rank_width)
}

spec fn stream(list: [Exception], shift: Int, rank_width: Int) -> [Int] {
  last = list.last() else return []
  earlier = list[..list.size - 1]
  stream(earlier, shift, rank_width)
    + field(last.index - end_of(indexes_of(earlier)), last.rank, shift, rank_width)
}

// The bytes are a table of these exceptions, with any shift.
pub spec fn spells(bytes: [u8], list: [Exception], layout: Layout) -> Bool {
  head = leb128.encoding(list.size)
  bytes.starts_with(head)
    and bytes.get(head.size) is some(shift)
    and shift <= max_width
    and bit_stream.holds(bytes[head.size + 1..], stream(list, shift, rank_bits(layout)))
}

pub fn encode(list: [Exception], layout: Layout) -> List<u8> {
  claim spells(result, list, layout)
  claim result.size == size_for(widths(indexes_of(list)), layout)

  shift = Gaps.of(list).best_shift()
  var output = Output.new(), next_index = 0
  for done, exception in list {
    invariant output.bits == stream(list[..done], shift, rank_bits(layout))
    invariant next_index == end_of(indexes_of(list[..done]))

    write_field(exception.index - next_index, exception.rank, shift, rank_bits(layout), edit output)
    next_index = exception.index + 1
  }

  proof size_of_stream(list, shift, rank_bits(layout))
  var head = List<u8>()
  leb128.put(edit head, u64(list.size))
  tail = output.finish()
  head + [u8(shift)] + tail
}

fn write_field(gap: Size, rank: u8, shift: Width, rank_width: Size, edit output: Output) {
  require gap < 1 << max_width
  claim output.bits == old output.bits + field(gap, rank, shift, rank_width)

  high_width = max(u64(gap).bit_width() - shift, 0)
  output.put_unary(high_width)
  output.put(gap, stored_bits(high_width, shift))
  output.put(rank, rank_width)
}

// They're in order, and all for the layout.
pub spec fn are_valid(list: [Exception], layout: Layout) -> Bool {
  is_in_order(list) and list.all(exception => exception.fits(layout))
}

pub fn decode(bytes: [u8], layout: Layout) -> List<Exception> {
  claim if succeeds { are_valid(result, layout) }
  claim every list: List<Exception> {
    if are_valid(list, layout) and spells(bytes, list, layout) { succeeds and result == list }
  }

  var input = cursor.new(bytes)
  count = rules.read_number(edit input)
  shift = Width.of(input.u8()) else fail out_of_range()

  read_stream(input.rest, count, shift, layout)
}

spec fn is_stream_of(
  bytes: [u8],
  list: [Exception],
  count: Int,
  shift: Int,
  layout: Layout,
) -> Bool {
  list.size == count
    and are_valid(list, layout)
    and bit_stream.holds(bytes, stream(list, shift, rank_bits(layout)))
}

fn read_stream(bytes: [u8], count: Size, shift: Width, layout: Layout) -> List<Exception> {
  claim if succeeds { are_valid(result, layout) }
  claim every list: List<Exception> {
    if is_stream_of(bytes, list, count, shift, layout) { succeeds and result == list }
  }

  var input = Input.new(bytes), found = List<Exception>(), next_index: Size = 0
  for done in 0..count {
    invariant found.all(exception => exception.fits(layout) and exception.index < next_index)
    invariant every list: List<Exception> {
      if is_stream_of(bytes, list, count, shift, layout) {
        found == list[..done]
          and next_index == end_of(indexes_of(list[..done]))
          and input.position == stream(list[..done], shift, rank_bits(layout)).size
      }
    }

    prove every list: List<Exception> {
      if is_stream_of(bytes, list, count, shift, layout) {
        next_index <= list[done].index
          and input.is_at(
            field(list[done].index - next_index, list[done].rank, shift, rank_bits(layout))
          )
          and stream(list[..done + 1], shift, rank_bits(layout)).size
            == input.position
              + field(list[done].index - next_index, list[done].rank, shift, rank_bits(layout)).size
      }
    } by {
      field_comes_next(input, list, done, shift, rank_bits(layout))
    }

    exception = read_exception(edit input, next_index, shift, layout)
    found.push(exception)
    next_index = exception.index + 1
  }

  if not input.is_finished() {
    fail Invalid { message: "there's more data after the last exception" }
  }

  found
}

fn read_exception(edit input: Input, next_index: Size, shift: Width, layout: Layout) -> Exception {
  claim input.bytes == old input.bytes
  claim if succeeds { result.fits(layout) and result.index >= next_index }
  claim every exception: Exception {
    spec bits = field(exception.index - next_index, exception.rank, shift, rank_bits(layout))
    if exception.fits(layout) and exception.index >= next_index and (old input).is_at(bits) {
      succeeds and result == exception and input.position == old input.position + bits.size
    }
  }

  prove every exception: Exception {
    spec gap = exception.index - next_index
    if exception.fits(layout)
        and gap >= 0
        and input.is_at(field(gap, exception.rank, shift, rank_bits(layout))) {
      is_field_at(input, gap, exception.rank, shift, rank_bits(layout))
    }
  } by {
    field_reads_back(input, exception.index - next_index, exception.rank, shift, rank_bits(layout))
  }

  high_width = input.zeros()
  if high_width > max_width - shift { fail out_of_range() }
  stored = stored_bits(high_width, shift)
  index = next_index + input.number(stored) + if high_width > 0 { 1 << stored } else { 0 }
  rank = input.number(rank_bits(layout))
  if index >= layout.position_count or rank >= layout.outcomes.size - 1 { fail out_of_range() }
  Exception { index, rank: u8(rank) }
}

fn out_of_range() -> Invalid { Invalid { message: "an exception is out of range" } }
