// The measures that depend on every piece, a word at a time, on a board of 64 squares.
//
// In one word, only the last piece moves. Call it the rover, and the others anchors.
part crowded_blocks

import ./atlas { Atlas, Spot }
import ./bits { Block, Chunk }
import ./board { Gait, Lane }
import ./columns { widest_lead }
import ./measures { Measure }
import ./relations { Shift }

pub type Square = Int where 0 <= it < 64

pub inline fn square_at(word: Size, shift: Shift) -> Square { (word >> shift) & 63 }

// A word's number has a square for each anchor. They aren't put in an array, because the compiler
// would make a slow vector of it.
pub inline fn square_of(word: Size, anchors: Size, anchor: Size) -> Square {
  square_at(word, 6 * (anchors - 1 - anchor))
}

// Returns where an anchor's square is in a word's number. After the last anchor comes the first
// again.
pub inline fn shift_of(anchors: Size, anchor: Size) -> Shift {
  6 * (anchors - 1 - anchor % anchors)
}

// No measure here is over 64, which is the length of a walk that has no way. The tables have room
// for any value up to that, so that no lookup can be out of range.
const highest = 64
type Value = Int where 0 <= it <= highest

// These are the values, and one more for "over the highest".
const thresholds = highest + 2

// The census reads the sets for all of a race's leads at once, from `widest_lead` above a length
// downward. So `beyond` goes from long to short, and past the values at both ends.
const farthest = highest + widest_lead
const beyond_size = highest + 2 * widest_lead

// Each of up to four anchors may block an exit, which moves a threshold up by one.
const exit_thresholds = thresholds + 4

// The walks in one gait. Item i of a square's `beyond` has the squares that are at least
// `farthest - i` from it. `at_least` has the same, by the length and then the square.
pub data WalkSets {
  lengths: [[u8; 64]; 64],
  beyond: [[u64; beyond_size]; 64],
  at_least: [Block; thresholds],
}

// Returns the walk from an anchor to the nearest other one.
pub inline fn WalkSets.to_nearest(self, word: Size, anchors: Size, anchor: Size) -> u8 {
  from = @lengths[square_at(word, shift_of(anchors, anchor))]
  var nearest = u8(highest)
  for k in 1..anchors {
    nearest = min(nearest, from[square_at(word, shift_of(anchors, anchor + k))])
  }

  nearest
}

pub data Crowding {
  walks: [WalkSets; 2],
  neighbors: [u64; 64],
  neighbor_of: [u64; 64],
  fewer_exits: [u64; exit_thresholds],  // the squares with fewer neighbors than each number
  aligned: [u64; 64],                   // the squares to which a lane isn't absent
  clear: [u64; 64],                     // those to which no wall blocks it
  between: [[u64; 64]; 64],
  hidden: [[u64; 64]; 64],  // the squares that a piece on the second hides from the first
}

pub fn Crowding.new(atlas: Atlas) -> Box<Crowding> {
  var boxed = Box.of(Crowding {
    walks: [WalkSets {
      lengths: [[0; 64]; 64],
      beyond: [[0; beyond_size]; 64],
      at_least: [[0; 64]; thresholds],
    }; 2],
    neighbors: [0; 64],
    neighbor_of: [0; 64],
    fewer_exits: [0; exit_thresholds],
    aligned: [0; 64],
    clear: [0; 64],
    between: [[0; 64]; 64],
    hidden: [[0; 64]; 64],
  })

  for from, spot in atlas.spots { boxed.value.add_square(atlas, from, spot) }
  boxed
}

fn Crowding.add_square(edit self, atlas: Atlas, from: Size, spot: Spot) {
  for gait in Gait.all {
    edit walks = @walks[Int(gait)]
    for to, link in spot.links {
      walks.lengths[from][to] = u8(link.walk.length(gait))
      walks.beyond[from][farthest - link.walk.length(gait)] |= u64(1) << to
    }

    for i in 1..beyond_size { walks.beyond[from][i] |= walks.beyond[from][i - 1] }
    for length in 0..thresholds {
      walks.at_least[length][from] = walks.beyond[from][farthest - length]
    }
  }

  for exits in spot.neighbors.size + 1..exit_thresholds { @fewer_exits[exits] |= u64(1) << from }
  for to in spot.neighbors {
    @neighbors[from] |= u64(1) << to
    @neighbor_of[to] |= u64(1) << from
  }

  for to, link in spot.links {
    if link.lane != :absent { @aligned[from] |= u64(1) << to }
    if link.lane != :open { continue }
    @clear[from] |= u64(1) << to
    for other in min(from, to)..max(from, to) {
      if atlas.lane(from, to, [other]) == :open { continue }
      @between[from][to] |= u64(1) << other
      @hidden[from][other] |= u64(1) << to
    }
  }
}

// The positions for which a count is over each number. These aren't in an array, because the
// compiler would make a slow vector of it.
pub data Count { over_0: u64 = 0, over_1: u64 = 0, over_2: u64 = 0, over_3: u64 = 0 }

inline fn Count.add(edit self, positions: u64) {
  @over_3 |= @over_2 & positions
  @over_2 |= @over_1 & positions
  @over_1 |= @over_0 & positions
  @over_0 |= positions
}

// Returns `answers[n]` for each position that has a count of n, which is at most `most`.
inline fn Count.choose(self, most: Size, answers: [u64; 5]) -> u64 {
  var answer = choose(@over_0, answers[1], answers[0])
  if most > 1 { answer = choose(@over_1, answers[2], answer) }
  if most > 2 { answer = choose(@over_2, answers[3], answer) }
  if most > 3 { answer = choose(@over_3, answers[4], answer) }
  answer
}

pub inline fn taken(word: Size, anchors: Size) -> u64 {
  var found = u64(0)
  for a in 0..anchors { found |= u64(1) << square_of(word, anchors, a) }
  found
}

// Counts, for each of the rover's squares, the exits that anchors are on.
pub inline fn Crowding.blocked_exits(self, word: Size, anchors: Size) -> Count {
  var count = Count {}, seen = u64(0)
  for a in 0..anchors {
    // Two pieces on one square block only one exit.
    square = square_of(word, anchors, a)
    count.add(@neighbor_of[square] & ~bits.spread(seen, square))
    seen |= u64(1) << square
  }

  count
}

// Returns the squares to which no wall or anchor blocks the lane.
pub inline fn Crowding.sight(self, from: Square, word: Size, anchors: Size) -> u64 {
  var seen = @clear[from]
  for a in 0..anchors { seen &= ~@hidden[from][square_of(word, anchors, a)] }
  seen
}

// Returns the rover's squares that leave the lane open between two anchors, given the first's
// sight.
pub inline fn Crowding.open_between(self, from: Square, to: Square, sight: u64) -> u64 {
  ~@between[from][to] & bits.spread(sight, to)
}

// A test that one of these measures is from `low` to `high`, or with `flip` that it isn't.
pub data Compound { measure: Measure, low: Value, high: Value, flip: u64 }

fn Compound.accepts(self, value: Int) -> u64 { bits.all_if(@low <= value <= @high) ^ @flip }

inline fn choose(mask: u64, if_set: u64, if_clear: u64) -> u64 {
  if_clear ^ (mask & (if_set ^ if_clear))
}

// Item n has the rover's squares that pass a test of its exits, if anchors are on n of them.
inline fn Crowding.by_blocked_exits(self, test: Compound) -> [u64; 5] {
  [
    @exits_between(test, 0),
    @exits_between(test, 1),
    @exits_between(test, 2),
    @exits_between(test, 3),
    @exits_between(test, 4),
  ]
}

inline fn Crowding.exits_between(self, test: Compound, blocked: Size) -> u64 {
  (@fewer_exits[test.high + blocked + 1] & ~@fewer_exits[test.low + blocked]) ^ test.flip
}

// Does what `bits.retain` does, for the positions that pass a test.
pub fn Crowding.retain(self, anchors: Size, test: Compound, edit set: [Chunk]) -> Size {
  match anchors {
    1 => @retain_with<1>(test, edit set)
    2 => @retain_with<2>(test, edit set)
    3 => @retain_with<3>(test, edit set)
    4 => @retain_with<4>(test, edit set)
    else => panic("stores.is_computable allows no more")
  }
}

simd fn Crowding.retain_with<anchors>(self, test: Compound, edit set: [Chunk]) -> Size {
  var accepted = [u64(0); 5]
  for value in 0..5 { accepted[value] = test.accepts(value) }
  match test.measure {
    :exits(piece) if piece == anchors => {
      answers = @by_blocked_exits(test)
      bits.retain(edit set, word => @blocked_exits(word, anchors).choose(anchors, answers))
    }
    :exits(piece) => {
      shift = shift_of(anchors, piece)
      var answers = [u64(0); thresholds]
      for exits in 0..=8 { answers[exits + 1] = test.accepts(exits) }
      bits.retain(edit set, word => {
        free = @neighbors[square_at(word, shift)] & ~taken(word, anchors)
        choose(free, answers[free.count_ones()], answers[free.count_ones() + 1])
      })
    }
    :open_lanes(piece) if piece == anchors => bits.retain(edit set, word => {
      var count = Count {}
      for a in 0..anchors {
        count.add(@sight(square_of(word, anchors, a), word, anchors))
      }

      count.choose(anchors, accepted)
    })
    :open_lanes(piece) => {
      bits.retain(edit set, word => {
        own = square_at(word, shift_of(anchors, piece))
        sight = @sight(own, word, anchors)
        var count = Count {}
        count.add(sight)
        for k in 1..anchors {
          count.add(@open_between(own, square_at(word, shift_of(anchors, piece + k)), sight))
        }

        count.choose(anchors, accepted)
      })
    }
    :lane(a, b) => {
      (at_a, at_b) = (shift_of(anchors, a), shift_of(anchors, b))
      bits.retain(edit set, word => {
        (from, to) = (square_at(word, at_a), square_at(word, at_b))
        sight = @sight(from, word, anchors)
        (aligned, open) = if b == anchors {
          (@aligned[from], sight)
        } else {
          (bits.spread(@aligned[from], to), @open_between(from, to, sight))
        }

        unless_open = choose(aligned, accepted[Int(Lane.blocked)], accepted[Int(Lane.absent)])
        choose(open, accepted[Int(Lane.open)], unless_open)
      })
    }
    :nearest(gait, piece) => {
      walks = @walks[Int(gait)]
      (near, far) = (farthest - test.low, farthest - (test.high + 1))
      if piece == anchors {
        return bits.retain(edit set, word => {
          var at_least_low = u64.max_value(), over_high = u64.max_value()
          for a in 0..anchors {
            square = square_of(word, anchors, a)
            at_least_low &= walks.beyond[square][near]
            over_high &= walks.beyond[square][far]
          }

          (at_least_low & ~over_high) ^ test.flip
        })
      }

      bits.retain(edit set, word => {
        (beyond, nearest) = (
          walks.beyond[square_at(word, shift_of(anchors, piece))],
          walks.to_nearest(word, anchors, piece),
        )
        over_high = beyond[far] & bits.all_if(nearest > test.high)
        (beyond[near] & bits.all_if(nearest >= test.low) & ~over_high) ^ test.flip
      })
    }
    else => panic("that measure depends only on the pieces that it names")
  }
}
