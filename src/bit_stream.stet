// Writes and reads numbers of any few bits, lowest bit first. Its claims treat a stream as a list
// of bits, so that a format can say what it writes, and prove that it reads back.
import cursor/low_bits { Writer, bit_at, number_at, written_bit, written_number }

// The lowest bits of a number.
pub spec fn bits_of(value: Int, count: Int) -> [Int] {
  decreases max(count, 0)
  claim result.size == max(count, 0)

  if count <= 0 { [] } else { [value % 2] + bits_of(value / 2, count - 1) }
}

// So many zeros, and then a one.
pub spec fn unary(zeros: Int) -> [Int] {
  claim result.size == max(zeros, 0) + 1

  range_list(0, max(zeros, 0)).map(_ => 0) + [1]
}

// The bytes have these bits, and then only the zeros that fill the last one.
pub spec fn holds(bytes: [u8], bits: [Int]) -> Bool {
  bytes.size == (bits.size + 7) / 8
    and every at in 0..8 * bytes.size { bit_at(bytes, at) == (bits.get(at) else 0) }
}

pub type Output { writer: Writer, pub readonly bits: ProofOnly<List<Int>> }
  claim @writer.position() == @bits.size and low_bits.is_clean_word(@writer.buffer, @writer.pending)
  claim every at, bit in @bits {
    written_bit(@writer.out, @writer.out.size, @writer.buffer, at) == bit
  }

pub fn Output.new() -> Output {
  claim result.bits == []

  Output { writer: Writer.new(), bits: proof_only([]) }
}

// The writer takes at most 32 bits at a time.
fn Output.put_short(edit self, value: Size, count: Size) {
  require count <= 32
  claim @bits == old @bits + bits_of(value, count)

  spec start = @bits.size
  @writer.put(value, count)
  proof written_bits(@writer.out, @writer.buffer, start, value, count)
  @bits = proof_only(@bits + bits_of(value, count))
}

proof fn written_bits(out: [u8], word: u64, start: Int, value: Int, count: Int) {
  require value >= 0, count >= 0
  require written_number(out, out.size, word, start, count) == value % (1 << count)
  decreases count
  claim every k in 0..count {
    written_bit(out, out.size, word, start + k) == bits_of(value, count)[k]
  }

  if count > 0 { written_bits(out, word, start + 1, value / 2, count - 1) }
}

pub fn Output.put(edit self, value: Size, count: Size) {
  require count <= 64
  claim @bits == old @bits + bits_of(value, count)

  @put_short(value, min(count, 32))
  if count > 32 {
    @put_short(value >> 32, count - 32)
    proof bits_split(value, 32, count - 32)
  }
}

proof fn bits_split(value: Int, low: Int, high: Int) {
  require value >= 0, low >= 0, high >= 0
  decreases low
  claim bits_of(value, low + high) == bits_of(value, low) + bits_of(value >> low, high)

  if low > 0 { bits_split(value / 2, low - 1, high) }
}

pub fn Output.put_unary(edit self, zeros: Size) {
  require zeros <= 64
  claim @bits == old @bits + unary(zeros)

  proof zero_bits(zeros)
  @put(0, zeros)
  @put(1, 1)
}

proof fn zero_bits(count: Int) {
  claim every bit in bits_of(0, count) { bit == 0 }
}

pub fn Output.finish(take self) -> List<u8> {
  claim holds(result, @bits)

  (take @writer).finish()
}

pub type Input { pub readonly bytes: [u8], pub readonly position: Size = 0 }
  where position <= 8 * bytes.size

pub fn Input.new(bytes: [u8]) -> Input { Input { bytes } }

// These bits come next.
pub spec fn Input.is_at(self, bits: [Int]) -> Bool {
  @position + bits.size <= 8 * @bytes.size
    and every k, bit in bits { bit_at(@bytes, @position + k) == bit }
}

pub fn Input.number(edit self, count: Size) -> Size {
  require count <= 56
  claim never panics
  claim @bytes == old @bytes
  claim succeeds == (old @position + count <= 8 * @bytes.size)
  claim if succeeds { @position == old @position + count and result < 1 << count }
  claim if succeeds { result == number_at(@bytes, old @position, count) }

  var reader = low_bits.reader(@bytes)
  reader.skip(@position)
  value = reader.unsigned(count)
  @position += count
  value
}

pub proof fn reads_back(bytes: [u8], start: Int, value: Int, count: Int) {
  require value >= 0, count >= 0
  require every k in 0..count { bit_at(bytes, start + k) == bits_of(value, count)[k] }
  decreases count
  claim number_at(bytes, start, count) == value % (1 << count)

  if count > 0 { reads_back(bytes, start + 1, value / 2, count - 1) }
}

// Returns how many zeros there are before the next one, and moves past them and it.
pub fn Input.zeros(edit self) -> Size {
  claim never panics
  claim @bytes == old @bytes
  claim every count: Size {
    if (old self).is_at(unary(count)) {
      succeeds and result == count and @position == old @position + count + 1
    }
  }

  start = @position
  loop {
    invariant every at in start..@position { bit_at(@bytes, at) == 0 }

    if @number(1) == 1 { return @position - 1 - start }
  }
}

// All that's left are zeros that fill the last byte.
pub fn Input.is_finished(self) -> Bool {
  claim never panics
  claim result
    == (8 * @bytes.size - @position < 8
      and every at in @position..8 * @bytes.size { bit_at(@bytes, at) == 0 })

  left = 8 * @bytes.size - @position
  if left >= 8 { return false }
  for at in @position..8 * @bytes.size {
    if (@bytes[at / 8] >> (at % 8)) & 1 != 0 { return false }
  }

  true
}
