// Why the bits of an exception table read back.
part of exceptions

proof fn streams_grow(list: [Exception], count: Int, shift: Int, rank_width: Int) {
  require 0 <= count <= list.size
  decreases list.size
  claim stream(list[..count], shift, rank_width).is_prefix_of(stream(list, shift, rank_width))

  if count < list.size {
    streams_grow(list[..list.size - 1], count, shift, rank_width)
  }
}

proof fn field_comes_next(input: Input, list: [Exception], at: Int, shift: Int, rank_width: Int) {
  require 0 <= at < list.size, bit_stream.holds(input.bytes, stream(list, shift, rank_width))
  require input.position == stream(list[..at], shift, rank_width).size

  spec bits =
    field(list[at].index - end_of(indexes_of(list[..at])), list[at].rank, shift, rank_width)
  claim input.is_at(bits)
  claim stream(list[..at + 1], shift, rank_width).size == input.position + bits.size

  streams_grow(list, at + 1, shift, rank_width)
}

// What a reader finds in each part of a field.
spec fn is_field_at(input: Input, gap: Int, rank: Int, shift: Int, rank_width: Int) -> Bool {
  require shift >= 0

  high_width = max(width_of(gap) - shift, 0)
  (start, stored) = (input.position + high_width + 1, shift + max(high_width - 1, 0))
  input.is_at(unary(high_width))
    and start + stored + rank_width <= 8 * input.bytes.size
    and gap
      == number_at(input.bytes, start, stored) + (if high_width > 0 { 1 << stored } else { 0 })
    and rank == number_at(input.bytes, start + stored, rank_width)
}

proof fn field_reads_back(input: Input, gap: Int, rank: Int, shift: Width, rank_width: Int) {
  require 0 <= gap < 1 << max_width, rank_width >= 0, 0 <= rank < 1 << rank_width
  require input.is_at(field(gap, rank, shift, rank_width))
  claim is_field_at(input, gap, rank, shift, rank_width)

  high_width = max(width_of(gap) - shift, 0)
  (start, stored) = (input.position + high_width + 1, shift + max(high_width - 1, 0))

  bit_stream.reads_back(input.bytes, start, gap, stored)
  bit_stream.reads_back(input.bytes, start + stored, rank, rank_width)
  top_bit(gap, shift)
}

// A gap's top bit needn't be stored, since its width implies it.
proof fn top_bit(gap: Size, shift: Width) {
  require gap < 1 << max_width
  claim if width_of(gap) <= shift {
    gap % (1 << shift) == gap
  } else {
    gap % (1 << (width_of(gap) - 1)) + (1 << (width_of(gap) - 1)) == gap
  }
}
