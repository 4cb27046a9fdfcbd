// Counts a sample's positions in every column, on a board of 64 squares, without storing the
// columns.
//
// A column's word is looked up by the squares of an anchor or two, in tables that stay in the
// cache, or is put together from a few such lookups. crowding.stet says what the anchors and the
// rover are.
import cpu/simd512
import ./atlas { Atlas }
import ./bits { Chunk }
import ./board { Gait }
import ./columns { Columns, Window, widest_lead }
import ./crowding { Crowding, Square, WalkSets, square_at, square_of }
import ./layout { Layout }
import ./relations { Values }
import ./stores

// A word of each of eight columns.
type Strip = [u64; 8]

// The totals are added to in whole registers, so they need this much room after the last column.
pub const spare_totals = 64

// So many words have too few positions to overflow a u16.
const batch_words = 1000

// The columns of the measures of one piece, or of two. They're the same whichever the pieces are.
data Family {
  strips: List<[Strip; 64]>,  // if the last piece is the rover, by the square of any other
  // if they're all anchors, a bit for each of 64 columns, by both squares
  flags: List<[u64; 4096]>,
}

// The columns that depend on walks in one gait.
data Reach {
  within: List<[Strip; 64]>,       // the squares that are at most each length from a square
  from_length: List<[Strip; 65]>,  // all ones in the columns for that length and more
  races: List<Strip>,              // how two anchors race to the rover, by their squares
}

// Where each measure's columns begin. The arrays go by gait, if they need one, and then by piece.
data Firsts {
  turn: Window,
  single: [Size; 5] = [0; 5],
  exits: [Size; 5] = [0; 5],
  open_lanes: [Size; 5] = [0; 5],
  nearest: [[Size; 5]; 2] = [[0; 5]; 2],
  pair: [[Size; 5]; 5] = [[0; 5]; 5],
  lane: [[Size; 5]; 5] = [[0; 5]; 5],
  race: [[[[Size; 5]; 5]; 5]; 2] = [[[[0; 5]; 5]; 5]; 2],
}

pub type Census {
  anchors: Size,
  firsts: Firsts,
  singles: Family,
  pairs: Family,
  reaches: List<Reach>,
}

pub fn Census.new(layout: Layout, atlas: Atlas, known: Columns) -> Census {
  require stores.is_computable(layout)

  windows = known.groups.flat_map(group => group.windows)
  var firsts = Firsts { turn: windows[0] }, singles = List<Window>(), pairs = List<Window>()
  var longest = [0; 2]
  for window in windows {
    match window.measure {
      :turn => {}
      :exits(a) => firsts.exits[a] = window.first
      :open_lanes(a) => firsts.open_lanes[a] = window.first
      :nearest(gait, a) => firsts.nearest[Int(gait)][a] = window.first
      :lane(a, b) => firsts.lane[a][b] = window.first
      :piece_race(gait, a, b, target) => firsts.race[Int(gait)][a][b][target] = window.first
      else => {
        pieces = window.measure.isolated().1
        if pieces == [0] { singles.push(window) } else if pieces == [0, 1] { pairs.push(window) }
      }
    }

    if window.measure is :column(a) { firsts.single[a] = window.first }
    if window.measure is :color(a, b) { firsts.pair[a][b] = window.first }
    if window.measure is :distance(gait, _, _) { longest[Int(gait)] = window.size }
  }

  Census {
    anchors: layout.pieces.size - 1,
    firsts,
    singles: Family.new(atlas, singles),
    pairs: Family.new(atlas, pairs),
    reaches: Gait.all.map(gait => Reach.new(atlas, gait, longest[Int(gait)])),
  }
}

fn Family.new(atlas: Atlas, windows: [Window]) -> Family {
  size = windows.sum(window => window.size)
  var strips = List.filled(size.ceil_div(8), [[u64(0); 8]; 64])
  var flags = List.filled(size.ceil_div(64), [u64(0); 4096])
  for window in windows {
    for other, values in relations.values(atlas, window.measure) {
      for k in 0..window.size {
        column = window.first - windows[0].first + k
        word = relations.at_most(values, window.low + k)
        strips[column / 8][other][column % 8] = word
        edit by_last = flags[column / 64].chunk(other, 64)
        for last in 0..64 { by_last[last] |= ((word >> last) & 1) << (column % 64) }
      }
    }
  }

  Family { strips, flags }
}

simd fn Reach.new(atlas: Atlas, gait: Gait, size: Size) -> Reach {
  simd512.enable()
  var within = List.filled(size.ceil_div(8), [[u64(0); 8]; 64]), races = List<Strip>()
  lengths = relations.values(atlas, :distance(gait, 0, 1))
  for from, row in lengths {
    for v in 0..size { within[v / 8][from][v % 8] = relations.at_most(row, v) }
    for rival in lengths {
      var leads: Values = [0; 64], strip = [u64(0); 8]
      for to in 0..64 { leads[to] = row[to] - rival[to] }
      for k in 0..8 { strip[k] = relations.at_most(leads, k - widest_lead) }
      races.push(strip)
    }
  }

  var from_length = List.filled(size.ceil_div(8), [[u64(0); 8]; 65])
  for v in 0..size {
    for length in 0..=v { from_length[v / 8][length][v % 8] = u64.max_value() }
  }

  Reach { within, from_length, races }
}

// Adds how many of a set's positions are in each column, apart from `everything` and the turn's.
pub fn Census.add_counts(self, crowd: Crowding, set: [Chunk], edit totals: [i32]) {
  for batch in set.chunks(batch_words) {
    @add_static(crowd, batch, edit totals)
    match @anchors {
      1 => @add_crowding<1>(crowd, batch, edit totals)
      2 => @add_crowding<2>(crowd, batch, edit totals)
      3 => @add_crowding<3>(crowd, batch, edit totals)
      else => @add_crowding<4>(crowd, batch, edit totals)
    }
  }
}

// Where an anchor's square is in a word's number.
inline fn Census.shift(self, anchor: Size) -> relations.Shift { 6 * (@anchors - 1 - anchor) }

// Adds the counts for the measures that depend only on the pieces that they name.
simd fn Census.add_static(self, crowd: Crowding, set: [Chunk], edit totals: [i32]) {
  simd512.enable()
  rover = @anchors
  add_strips(set, @singles.strips.size, edit totals[@firsts.single[rover]..], (_, strip) => {
    @singles.strips[strip][0]
  })

  for a in 0..@anchors {
    at_a = @shift(a)
    for part, flags in @singles.flags {
      add_flags(
        set,
        edit totals[@firsts.single[a] + 64 * part..],
        word => flags[square_at(word, at_a)],
      )
    }

    add_strips(set, @pairs.strips.size, edit totals[@firsts.pair[a][rover]..], (word, strip) => {
      @pairs.strips[strip][square_at(word, at_a)]
    })

    for b in a + 1..@anchors {
      at_b = @shift(b)
      for part, flags in @pairs.flags {
        add_flags(set, edit totals[@firsts.pair[a][b] + 64 * part..], word => {
          flags[square_at(word, at_a) * 64 + square_at(word, at_b)]
        })
      }

      @add_rover_races(crowd, set, a, b, edit totals)
      for c in b + 1..@anchors { @add_anchor_races(crowd, set, a, b, c, edit totals) }
    }
  }
}

// The set is in order, so each turn's words are together.
pub fn Census.add_turns(self, set: [Chunk], edit totals: [i32]) {
  var done = 0, count = 0
  for turn in 0..@firsts.turn.size {
    end = set.partition_point(chunk => chunk.word >> (6 * @anchors) <= turn)
    (done, count) = (end, count + bits.count(set[done..end]))
    totals[@firsts.turn.first + turn] += i32(count)
  }
}

// Adds the three races among two anchors and the rover, in both gaits.
inline fn Census.add_rover_races(
  self,
  crowd: Crowding,
  set: [Chunk],
  a: Size,
  b: Size,
  edit totals: [i32],
) {
  (at_a, at_b, rover) = (@shift(a), @shift(b), @anchors)
  (steps, hops) = (@reaches[0].races[..4096], @reaches[1].races[..4096])
  sums = count_strips<6>(set, (word, race) => {
    (first, second) = (square_at(word, at_a), square_at(word, at_b))
    if race % 3 == 0 {
      return (if race == 0 { steps } else { hops })[first * 64 + second]
    }

    // An anchor leads the rover by at most v if the rover is at least its walk less v away.
    walks = crowd.walks[race / 3]
    beyond = walks.beyond[if race % 3 == 1 { second } else { first }]
    words = beyond[64 - walks.lengths[first][second]..][..8]
    var strip = [u64(0); 8]
    for k in 0..8 { strip[k] = words[k] }
    strip
  })

  for gait in 0..2 {
    add_strip(edit totals[@firsts.race[gait][a][b][rover]..], sums[3 * gait])
    add_strip(edit totals[@firsts.race[gait][a][rover][b]..], sums[3 * gait + 1])
    add_strip(edit totals[@firsts.race[gait][b][rover][a]..], sums[3 * gait + 2])
  }
}

// Adds the three races among three anchors, in both gaits.
inline fn Census.add_anchor_races(
  self,
  crowd: Crowding,
  set: [Chunk],
  a: Size,
  b: Size,
  c: Size,
  edit totals: [i32],
) {
  (at_a, at_b, at_c) = (@shift(a), @shift(b), @shift(c))
  var sums = [i32(0); 64]
  add_flags(set, edit sums, word => {
    (x, y, z) = (square_at(word, at_a), square_at(word, at_b), square_at(word, at_c))
    race_flags(crowd.walks[0], x, y, z) | race_flags(crowd.walks[1], x, y, z) << 24
  })

  for gait in 0..2 {
    races = @firsts.race[gait]
    for race, first in [races[a][b][c], races[a][c][b], races[b][c][a]] {
      for k in 0..8 { totals[first + k] += sums[24 * gait + 8 * race + k] }
    }
  }
}

inline fn race_flags(walks: WalkSets, x: Square, y: Square, z: Square) -> u64 {
  (xy, xz, yz) = (walks.lengths[x][y], walks.lengths[x][z], walks.lengths[y][z])
  u64(lead_flags[xz -% yz]) | u64(lead_flags[xy -% yz]) << 8 | u64(lead_flags[xy -% xz]) << 16
}

// A bit for each of a race's columns that has a lead, by that lead as a byte.
const lead_flags: [u8; 256] = flags_by_lead()

fn flags_by_lead() -> [u8; 256] {
  var flags = [u8(0); 256]
  for lead in -64..widest_lead { flags[u8.wrap(lead)] = 255 <<% max(lead + widest_lead, 0) }
  flags
}

// Adds the counts for the measures that depend on every piece.
simd fn Census.add_crowding<anchors>(self, crowd: Crowding, set: [Chunk], edit totals: [i32]) {
  simd512.enable()
  @add_exits<anchors>(crowd, set, edit totals)
  @add_lanes<anchors>(crowd, set, edit totals)
  if anchors == 1 { return }

  for gait, reach in @reaches {
    firsts = @firsts.nearest[gait]
    add_strips(set, reach.within.size, edit totals[firsts[anchors]..], (word, strip) => {
      var near = [u64(0); 8]
      for a in 0..anchors {
        within = reach.within[strip][square_at(word, 6 * a)]
        for k in 0..8 { near[k] |= within[k] }
      }

      near
    })

    for a in 0..anchors {
      add_strips(set, reach.within.size, edit totals[firsts[a]..], (word, strip) => {
        (own, nearest) =
          (square_of(word, anchors, a), crowd.walks[gait].to_nearest(word, anchors, a))
        (by_rover, by_anchor) = (reach.within[strip][own], reach.from_length[strip][nearest])
        var near = [u64(0); 8]
        for k in 0..8 { near[k] = by_rover[k] | by_anchor[k] }
        near
      })
    }
  }
}

inline fn Census.add_exits<anchors>(self, crowd: Crowding, set: [Chunk], edit totals: [i32]) {
  var sums = [[u64(0); 8]; anchors], rover_sums = [u64(0); 8]
  for chunk in set {
    (taken, crowded) =
      (crowding.taken(chunk.word, anchors), crowd.blocked_exits(chunk.word, anchors))
    var few = [u64(0); 8]
    for k in 0..8 { few[k] = crowd.fewer_exits[k + 1] }
    for k in 0..8 {
      few[k] |= crowd.fewer_exits[k + 2] & crowded.over_0
      if anchors > 1 { few[k] |= crowd.fewer_exits[k + 3] & crowded.over_1 }
      if anchors > 2 { few[k] |= crowd.fewer_exits[k + 4] & crowded.over_2 }
      if anchors > 3 { few[k] |= crowd.fewer_exits[k + 5] & crowded.over_3 }
    }

    count_into(edit rover_sums, few, chunk.bits)
    for a in 0..anchors {
      free = crowd.neighbors[square_of(chunk.word, anchors, a)] & ~taken
      (always, if_blocked) =
        (at_least[free.count_ones() & 15], at_least[(free.count_ones() - 1) & 15])
      for k in 0..8 { few[k] = always[k] | (if_blocked[k] & free) }
      count_into(edit sums[a], few, chunk.bits)
    }
  }

  for a in 0..anchors { add_strip(edit totals[@firsts.exits[a]..], sums[a]) }
  add_strip(edit totals[@firsts.exits[anchors]..], rover_sums)
}

// Strip n is all ones from item n on.
const at_least: [Strip; 16] = strips_from()

fn strips_from() -> [Strip; 16] {
  var strips = [[u64(0); 8]; 16]
  for n in 0..8 { strips[n][n..].fill(u64.max_value()) }
  strips
}

// Looks up each pair's lanes for 64 words, and then counts them eight words at a time.
inline fn Census.add_lanes<anchors>(self, crowd: Crowding, set: [Chunk], edit totals: [i32]) {
  var members = [u64(0); 64]
  var aligned = [[[u64(0); 64]; 5]; anchors]
  var open = [[[u64(0); 64]; 5]; anchors]
  for part in set.chunks(64) {
    if part.size < 64 { members.fill(0) }
    for at, chunk in part {
      members[at] = chunk.bits
      for a in 0..anchors {
        from = square_of(chunk.word, anchors, a)
        seen = crowd.sight(from, chunk.word, anchors)
        (aligned[a][anchors][at], open[a][anchors][at]) = (crowd.aligned[from], seen)
        for b in 0..anchors {
          if b <= a { continue }
          to = square_of(chunk.word, anchors, b)
          aligned[a][b][at] = bits.spread(crowd.aligned[from], to)
          open[a][b][at] = crowd.open_between(from, to, seen)
        }
      }
    }

    for a in 0..=anchors {
      // `several[n]` has the positions in which the piece has more than n open lanes.
      var several = [[u64(0); 64]; anchors]
      for b in 0..=anchors {
        if b == a { continue }
        lane = open[min(a, b)][max(a, b)]
        for n in reverse 1..anchors {
          for k in 0..64 { several[n][k] |= several[n - 1][k] & lane[k] }
        }

        for k in 0..64 { several[0][k] |= lane[k] }
        if b < a { continue }
        totals[@firsts.lane[a][b]] += count_outside(members, aligned[a][b])
        totals[@firsts.lane[a][b] + 1] += count_outside(members, lane)
      }

      if anchors == 1 { continue }
      for n in 0..anchors {
        totals[@firsts.open_lanes[a] + n] += count_outside(members, several[n])
      }
    }
  }
}

inline fn count_outside(members: [u64; 64], excluded: [u64; 64]) -> i32 {
  var sums = [u64(0); 8]
  for row in 0..8 {
    for k in 0..8 {
      sums[k] +%= u64((members[8 * row + k] & ~excluded[8 * row + k]).count_ones())
    }
  }

  var total = u64(0)
  for k in 0..8 { total +%= sums[k] }
  i32(total)
}

// A sum is at most a batch's positions, so it can't wrap, and a guard would be slow.
inline fn count_into(edit sums: Strip, strip: Strip, members: u64) {
  for k in 0..8 { sums[k] +%= u64((strip[k] & members).count_ones()) }
}

inline fn add_strip(edit totals: [i32], sums: Strip) {
  edit own = totals[..8]
  for k in 0..8 { own[k] +%= i32.wrap(sums[k]) }
}

// Counts a set's positions in n strips of columns, given each word's strips.
inline fn count_strips<n>(set: [Chunk], strip_of: fn(Size, Size) -> Strip) -> [Strip; n] {
  var sums = [[u64(0); 8]; n]
  for chunk in set {
    for strip in 0..n {
      count_into(edit sums[strip], strip_of(chunk.word, strip), chunk.bits)
    }
  }

  sums
}

// Does that for any number of strips, a few at a time so that the sums stay in registers.
inline fn add_strips(
  set: [Chunk],
  strips: Size,
  edit totals: [i32],
  strip_of: fn(Size, Size) -> Strip,
) {
  var done = 0
  while strips - done >= 4 {
    add_some<4>(set, done, edit totals, strip_of)
    done += 4
  }

  match strips - done {
    1 => add_some<1>(set, done, edit totals, strip_of)
    2 => add_some<2>(set, done, edit totals, strip_of)
    3 => add_some<3>(set, done, edit totals, strip_of)
    else => {}
  }
}

inline fn add_some<n>(
  set: [Chunk],
  first: Size,
  edit totals: [i32],
  strip_of: fn(Size, Size) -> Strip,
) {
  sums = count_strips<n>(set, (word, strip) => strip_of(word, first + strip))
  for strip in 0..n { add_strip(edit totals[8 * (first + strip)..], sums[strip]) }
}

// Adds each word's count to those of 64 columns that have the whole word, which are its flags.
inline fn add_flags(set: [Chunk], edit totals: [i32], flags_of: fn(Size) -> u64) {
  var low = [u16(0); 32], high = [u16(0); 32]
  for chunk in set {
    (count, flags) = (u16(chunk.bits.count_ones()), flags_of(chunk.word))
    (low_flags, high_flags) = (u32.wrap(flags), u32.wrap(flags >> 32))
    for k in 0..32 {
      low[k] +%= if (low_flags >> k) & 1 != 0 { count } else { 0 }
    }

    for k in 0..32 {
      high[k] +%= if (high_flags >> k) & 1 != 0 { count } else { 0 }
    }
  }

  edit own = totals[..64]
  for k in 0..32 { own[k] +%= i32(low[k]) }
  for k in 0..32 { own[32 + k] +%= i32(high[k]) }
}
