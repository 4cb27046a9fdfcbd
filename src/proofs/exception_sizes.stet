// The size of an exception table, from the indexes of its exceptions.
part of exceptions

pub spec fn indexes_of(list: [Exception]) -> [Int] { list.map(exception => Int(exception.index)) }

// Where the gap begins that comes after these indexes.
pub spec fn end_of(indexes: [Int]) -> Int { (indexes.last() else -1) + 1 }

pub spec fn width_of(gap: Int) -> Int {
  opaque

  claim 0 <= result <= max_width

  if 0 <= gap < 1 << max_width { u64(gap).bit_width() } else { 0 }
}

// How many of the gaps before these indexes there are of each width.
pub spec fn widths(indexes: [Int]) -> [Int] {
  claim result.size == max_width + 1 and result.sum() == indexes.size

  last = indexes.last() else return range_list(0, max_width + 1).map(_ => 0)
  earlier = indexes[..indexes.size - 1]
  width = width_of(last - end_of(earlier))
  widths(earlier).with_item_at(width, widths(earlier)[width] + 1)
}

spec fn gap_bits(width: Int, shift: Int) -> Int {
  high_width = max(width - shift, 0)
  high_width + 1 + shift + max(high_width - 1, 0)
}

// How many bits the gaps take whose widths are below `end`.
spec fn total_bits(by_width: [Int], end: Int, shift: Int) -> Int {
  require end <= by_width.size

  if end <= 0 { return 0 }
  total_bits(by_width, end - 1, shift) + by_width[end - 1] * gap_bits(end - 1, shift)
}

// The fewest bits that they all take, with any shift up to `most`.
spec fn fewest_bits(by_width: [Int], most: Int) -> Int {
  bits = total_bits(by_width, by_width.size, max(most, 0))
  if most <= 0 { bits } else { min(bits, fewest_bits(by_width, most - 1)) }
}

spec fn best_bits(by_width: [Int]) -> Int {
  fewest_bits(by_width, by_width.find_last_where(count => count > 0) else 0)
}

// The size in bytes of a table that has so many gaps of each width.
pub spec fn size_for(by_width: [Int], layout: Layout) -> Int {
  opaque

  count = max(by_width.sum(), 0)
  leb128.encoding(count).size + 1 + (best_bits(by_width) + count * rank_bits(layout)).ceil_div(8)
}

proof fn one_more_gap(by_width: [Int], width: Int, end: Int, shift: Int) {
  require 0 <= width < by_width.size, end <= by_width.size
  decreases max(end, 0)
  claim total_bits(by_width.with_item_at(width, by_width[width] + 1), end, shift)
    == total_bits(by_width, end, shift) + if width < end { gap_bits(width, shift) } else { 0 }

  if end > 0 { one_more_gap(by_width, width, end - 1, shift) }
}

proof fn size_of_stream(list: [Exception], shift: Int, rank_width: Int) {
  require shift >= 0, rank_width >= 0
  decreases list.size
  claim stream(list, shift, rank_width).size
    == total_bits(widths(indexes_of(list)), max_width + 1, shift) + list.size * rank_width

  if list.last() is some(last) {
    earlier = list[..list.size - 1]
    size_of_stream(earlier, shift, rank_width)
    prove indexes_of(list) == indexes_of(earlier) + [Int(last.index)]
    width = width_of(last.index - end_of(indexes_of(earlier)))
    one_more_gap(widths(indexes_of(earlier)), width, max_width + 1, shift)
  }
}

proof fn size_of_varint(count: Size) {
  claim leb128.encoding(count).size == max(u64(count).bit_width(), 1).ceil_div(7)
}
