import ./samples { Choice, list_from, with_checksum }

fn sample_file() -> List<u8> {
  source = samples.yard()
  choice = Choice { measure: 5, relation: :at_most, value: 1 }
  list = list_from(source.layout, [(choice, Choice { ..choice, measure: 13 }, 0)])
  samples.pack_whole(source, list).encode()
}

test "a file that's cut short, or has any byte changed, is refused" {
  file = each(sample_file(), mirrored_file([mirror, 0, 0]), refusing_file())
  for at in 0..file.size {
    var damaged = copy file
    damaged[at] ^= 1 << (at % 8)
    expect decode(damaged) fails Invalid { .. }
    expect decode(file[..at]) fails Invalid { .. }
  }
}

test "another version is refused" {
  expect decode(with_checksum(concat([magic, [5]]))) fails Invalid {
    message: "the file is in version 5 of the format",
  }
}

test "damage behind a good checksum is refused, or gives a file that can be used" {
  file = each(sample_file(), mirrored_file([mirror, 0, 0]), refusing_file())
  for at in 0..file.size - checksum_size {
    for byte in [u8(0), 1, '#', 127, 255] {
      var damaged = copy file[..file.size - checksum_size]
      damaged[at] = byte
      small = decode(with_checksum(damaged)) catch _ { continue }
      atlas = Atlas.for_positions(small.layout, [0])
      expect small.stored_outcome(atlas, 0) < small.layout.outcomes.size
      expect small.scope.symmetries.standard(small.layout, 1) <= 1
      expect small.list.text(small.layout).ends_with("otherwise\n")
    }
  }
}

// The bits of `still` and `left_right`.
const mirror: u8 = 0b11

// Returns a file for two pieces that has these symmetries, no rules, and one exception.
fn mirrored_file(record: [u8], rows: Str = "...\n...", exception: Size = 1) -> List<u8> {
  shape = Layout.parse("turns t\npieces p q\noutcomes w=win d=draw\nboard\n{rows}")
  samples.crafted_file(shape, [exception], symmetries: record)
}

fn damage(file: [u8]) -> Text {
  _ = decode(file) catch e {
    return e.message.strip_prefix("the file is damaged, since ") else ""
  }

  "none"
}

test "a file with symmetries reads back, and is written the same" {
  file = mirrored_file([mirror, 0, 0])
  small = decode(file)
  expect small.scope.symmetries.line(small.layout) == "symmetries left_right p=q"
  expect small.encode() == file
}

fn refusing_file() -> List<u8> {
  samples.with_refusals(decode(mirrored_file([mirror, 0, 0])), Refusals { mask: 0xff22 }).encode()
}

test "refusals take two bytes and read back, and an old file has none" (mask: u16) {
  file = each(sample_file(), mirrored_file([mirror, 0, 0]))
  expect file[magic.size] <= 2 and decode(file).scope.refusals.is_empty()

  small = samples.with_refusals(decode(file), Refusals { mask })
  expect decode(small.encode()) == small
  expect small.encode().size == file.size + if mask == 0 { 0 } else { 2 }
}

test "a motion that the board doesn't allow is damage" {
  (motions, rows) = each(
    (mirror, ".\n."),
    (0b101, ".."),
    (0b1001, ".."),
    (0b100_0001, "...\n..."),
    (mirror, "#.."),
    (mirror, "#.*"),
  )
  expect damage(mirrored_file([motions, 0, 1], rows))
    == "it records a motion that its board doesn't allow"
}

test "symmetries of a piece that the file lacks are damage" {
  record: List<u8> = each([], [mirror, 0], [mirror, 0, 1, 1])
  expect damage(mirrored_file(record)) == "it records pieces that aren't its own"
  expect damage(mirrored_file([mirror, 0, 2])) == "it records groups that its pieces can't make"
}

test "two mirrors without a half turn are damage, and so is an exception for a copy" {
  expect damage(mirrored_file([0b111, 0, 1]))
    == "it records motions without all that they combine into"
  expect damage(mirrored_file([mirror, 0, 0], exception: 6))
    == "an exception isn't for a standard form"
}
