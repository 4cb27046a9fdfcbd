// Every test that a search may use, and the bit vectors, or columns, that answer them.
//
// There's a column only for "this measure is at most v". Any test is one of those, perhaps without
// the one before it, or the opposite of that. So one population count for each column scores them
// all.
import ./atlas { Atlas }
import ./bits
import ./board { Gait }
import ./layout { Layout, Position }
import ./measures { Inputs, Measure, Range }
import ./rules { Relation, Test }

// The column that has every position. The one before it has none.
pub const everything = 1

// A race that isn't close says little, so leads have columns only up to this size.
pub const widest_lead = 4

// From `everything` on, columns are padded to whole vector registers of this many totals.
const register_totals = 16

// How many of a sample's positions are in each column.
pub type Totals = List<i32>

// A test is its column, less the one before if `is_one_value`, or the opposite of that.
pub data Feature { test: Test, column: Size, is_one_value: Bool, is_negated: Bool }

pub fn Feature.negated(self) -> Feature { Feature { ..self, is_negated: not @is_negated } }

// A test's positions are those in column `upper` and not in `lower`, or with `flip` all the others.
// If there's nothing to take away, `lower_mask` is 0, and `lower` is `upper` again.
pub data Bounds { upper: Size, lower: Size, lower_mask: u64, flip: u64 }

// Its columns are numbered from `first`.
pub inline fn Feature.bounds(self, first: Size = 0) -> Bounds {
  Bounds {
    upper: @column - first,
    lower: @column - first - Int(@is_one_value),
    lower_mask: bits.all_if(@is_one_value),
    flip: bits.all_if(@is_negated),
  }
}

// Returns the positions of a word that pass, given that word of each of the two columns.
pub inline fn Bounds.passing(self, upper: u64, lower: u64) -> u64 {
  (upper & ~(lower & @lower_mask)) ^ @flip
}

// A measure's columns. Column `first + k` is for "at most `low + k`", for k in 0..size.
pub data Window { measure: Measure, low: Int, size: Size, first: Size }

// Puts each position in the column for its value, and then merges each column into the next. That
// takes one spare column after the window's own.
pub fn Window.fill(self, atlas: Atlas, positions: [Position], edit row: [u64]) {
  edit filled = row[..@size + 1]
  filled.fill(0)
  for lane, position in positions {
    // A value beyond the window is on the same side of every threshold as the window's end is.
    column = (@measure.value(atlas, position) - @low).clamp(0, @size)
    filled[column] |= u64(1) << lane
  }

  for column in 1..filled.size { filled[column] |= filled[column - 1] }
}

// The windows of the measures that have the same inputs, whose columns are side by side.
pub data Group { inputs: Inputs, windows: List<Window> }

pub fn Group.first(self) -> Size { @windows[0].first }
pub fn Group.size(self) -> Size { @windows.sum(window => window.size) }

pub data Columns { features: List<Feature>, groups: List<Group>, size: Size }

pub fn Columns.new(layout: Layout, atlas: Atlas) -> Columns {
  longest = Gait.all.map(gait => (atlas.longest_walk(gait), atlas.longest_to_goal(gait)))
  longest_of_all = longest.flat_map(((walk, to_goal)) => [walk, to_goal]).max() else 0
  known = measures.all(layout)
  var groups = List<Group>(), highs = Map<Measure, Int>()
  for measure in known {
    range = measure.range(layout)
    far = min(longest_of_all + 1, range.high)

    // No walk has a length from the longest of its kind up to `far`, so those columns are left out.
    (low, high, size) = match measure {
      :nearest(gait, _) | :distance(gait, _, _) => (0, far, longest[Int(gait)].0 + 1)
      :to_goal(gait, _) => (0, far, longest[Int(gait)].1 + 1)
      :goal_race(_, _, _) | :piece_race(_, _, _, _) =>
        (max(-widest_lead, range.low), min(widest_lead, range.high), 2 * widest_lead)
      else => (range.low, range.high, range.high - range.low)
    }

    inputs = measure.inputs(layout)
    at = groups.find_where(group => group.inputs == inputs) else groups.size
    if at == groups.size { groups.push(Group { inputs, windows: [] }) }
    groups[at].windows.push(Window { measure, low, size: min(size, high - low), first: 0 })
    highs[measure] = high
  }

  var used = everything + 1
  for edit group in groups {
    for edit window in group.windows { (window.first, used) = (used, used + window.size) }
  }

  windows = Map.of(groups.flat_map(group => group.windows), window => (window.measure, window))
  features = known.flat_map(measure => {
    windows[measure].features(measure.range(layout), highs[measure])
  })

  Columns { features, groups, size: everything + (used - everything).round_up(register_totals) }
}

// Returns the tests that the window's columns answer exactly, with thresholds below `high`. Where
// two tests are the same, a search takes the earlier, so they're in order of how well they read.
fn Window.features(self, range: Range, high: Int) -> List<Feature> {
  var found = List<Feature>()
  first_exact = if @low == range.low { @low } else { @low + 1 }
  last_exact = if high == range.high { high } else { high - 1 }
  for relation in [Relation.equal, Relation.unequal] {
    for value in first_exact..=last_exact { found.push(@feature(relation, value, high)) }
  }

  if @measure is :turn | :lane(_, _) | :color(_, _) { return found }
  for value in @low..high {
    found.push(@feature(:at_most, value, high))
    found.push(@feature(:at_least, value + 1, high))
  }

  found
}

fn Window.feature(self, relation: Relation, value: Int, high: Int) -> Feature {
  (at_most, below) = (@column(value, high), @column(value - 1, high))
  (column, is_one_value, is_negated) = match relation {
    :at_most => (at_most, false, false)
    :at_least => (below, false, true)
    _ if value == @low => (at_most, false, relation == :unequal)
    _ if value == high => (below, false, relation == :equal)
    _ if at_most == below => (everything, false, relation == :equal)
    _ => (at_most, true, relation == :unequal)
  }

  Feature { test: Test { measure: @measure, relation, value }, column, is_one_value, is_negated }
}

fn Window.column(self, at_most: Int, high: Int) -> Int {
  if at_most >= high { everything } else { @first + min(at_most - @low, @size - 1) }
}

// Returns how many of a sample's positions pass the test.
pub inline fn Feature.count(self, totals: [i32]) -> Int {
  inside = totals[@column] - if @is_one_value { totals[@column - 1] } else { 0 }
  if @is_negated { totals[everything] - inside } else { inside }
}
