// Finds the test with the highest score. Every test is scored roughly, 16 at a time, and only those
// that rounding could have cheated of the top place are scored exactly.
import masks
import cpu/simd512
import ./columns { Columns, Feature, Totals, everything }

// Several times the most by which two rough scores can be out of order, as a share of their terms.
const rounding = 1.0e-5

// How much a search favors a rule that covers many positions.
pub type Breadth = Int where 1 <= it <= 2

// A sample's totals, and how many positions each of its own stands for.
pub data Estimate { totals: Totals, scale: F64 }

pub inline fn Estimate.of(self, feature: Feature) -> F64 { F64(feature.count(@totals)) * @scale }
pub fn Estimate.whole(self) -> F64 { F64(@totals[everything]) * @scale }

// Each register of columns has four rows here: the first test that is each column, its opposite,
// its one value and the opposite of that. It's -1 where there's no such test.
pub type Ranking { features: List<Feature>, tests: List<[i32; 16]> }

pub fn Ranking.new(known: Columns) -> Ranking {
  var tests = List.filled(4 * (known.size / 16), [i32(-1); 16])
  for test, feature in reverse known.features {
    at = feature.column - everything
    tests[4 * (at / 16) + 2 * Int(feature.is_one_value) + Int(feature.is_negated)][at % 16] =
      i32(test)
  }

  Ranking { features: known.features, tests }
}

// Returns the tests whose rough scores are at least `cutoff` of the highest.
inline fn Ranking.contenders(
  self,
  fixes: [i32],
  harms: [i32],
  score: fn(F32, F32) -> F32,
  cutoff: fn(F32) -> F32,
) -> List<Size> {
  var scores = List.filled(@tests.size, [F32(0); 16]), highest = [-F32.infinity(); 16]
  (all_fixes, all_harms) = (F32(fixes[everything]), F32(harms[everything]))
  for register in 0..@tests.size / 4 {
    kept_fixes = kept(fixes[16 * register..][..17], all_fixes)
    kept_harms = kept(harms[16 * register..][..17], all_harms)
    for kind in 0..4 {
      tests = @tests[4 * register + kind]
      var row = [F32(0); 16]
      for k in 0..16 {
        scored = score(kept_fixes[kind][k], kept_harms[kind][k])
        row[k] = if tests[k] >= 0 { scored } else { -F32.infinity() }
      }

      for k in 0..16 {
        highest[k] = if row[k] > highest[k] { row[k] } else { highest[k] }
      }

      scores[4 * register + kind] = row
    }
  }

  var top = highest[0], found = List<Size>()
  for score_of_lane in highest { top = max(top, score_of_lane) }
  lowest = cutoff(top)
  for at, row in scores {
    var lanes = masks.bitmask_x16(k => row[k] >= lowest)
    while lanes != 0 {
      found.push(Size(@tests[at][lanes.trailing_zeros()]))
      lanes &= lanes - 1
    }
  }

  found
}

// Returns what each kind of test keeps, given a register's totals and the one before them.
inline fn kept(totals: [i32], all: F32) -> [[F32; 16]; 4] {
  var rows = [[F32(0); 16]; 4]
  for k in 0..16 {
    (at_most, below) = (F32(totals[k + 1]), F32(totals[k]))
    rows[0][k] = at_most
    rows[1][k] = all - at_most
    rows[2][k] = at_most - below
    rows[3][k] = all - (at_most - below)
  }

  rows
}

// Returns the first of these tests that has the highest score.
inline fn Ranking.best_of(
  self,
  tests: [Size],
  fixes: Estimate,
  harms: Estimate,
  score: fn(F64, F64) -> F64,
) -> Size {
  var best = 0, highest = -F64.infinity()
  for test in tests {
    scored = score(fixes.of(@features[test]), harms.of(@features[test]))
    if scored > highest or (scored == highest and test < best) { (best, highest) = (test, scored) }
  }

  best
}

// Returns the first test that keeps the most fixes less harms.
pub fn Ranking.best_net(self, fixes: Estimate, harms: Estimate) -> Size {
  tests = @able_to_net(fixes, harms, none)
  @best_of(tests, fixes, harms, (kept_fixes, kept_harms) => kept_fixes - kept_harms)
}

// Returns every test whose fixes less harms reach `target`, or if that's none the highest of any
// test, and perhaps some that are just short. Of tests that are the same, it has only the first.
pub simd fn Ranking.able_to_net(
  self,
  fixes: Estimate,
  harms: Estimate,
  target: F64?,
) -> List<Size> {
  simd512.enable()
  (fix_scale, harm_scale) = (F32(fixes.scale), F32(harms.scale))
  margin = rounding * (fixes.whole() + harms.whole() + (target else 0.0).abs())
  @contenders(
    fixes.totals,
    harms.totals,
    (kept_fixes, kept_harms) => kept_fixes * fix_scale - kept_harms * harm_scale,
    top => F32((target else F64(top)) - margin),
  )
}

// Returns the first test with the highest gain, which is how much it raises the purity, times the
// fixes that it keeps to the power of `breadth`. With a breadth of 1, that's Quinlan's FOIL gain.
pub simd fn Ranking.best_gain(
  self,
  fixes: Estimate,
  harms: Estimate,
  purity: F64,
  breadth: Breadth,
) -> Size {
  simd512.enable()
  (fix_scale, harm_scale) = (F32(fixes.scale), F32(harms.scale))
  rough_purity = F32(purity)
  most_weight = F32(fixes.whole().powi(breadth))
  tests = @contenders(
    fixes.totals,
    harms.totals,
    (fixes_seen, harms_seen) => {
      kept_fixes = fixes_seen * fix_scale
      rise = kept_fixes / ((kept_fixes + harms_seen * harm_scale) * rough_purity)
      gain = kept_fixes * (if breadth == 2 { kept_fixes } else { 1.0 }) * rough_ln(rise)
      if rise > 1.0 { gain } else { 0.0 }
    },
    top => top - F32(rounding) * (top + most_weight),
  )

  @best_of(tests, fixes, harms, (kept_fixes, kept_harms) => {
    kept_purity = kept_fixes / (kept_fixes + kept_harms)
    if kept_purity > purity {
      kept_fixes.pow(F64(breadth)) * (kept_purity / purity).ln()
    } else {
      0.0
    }
  })
}

// Splits x into a power of two and a factor near 1, whose logarithm is a short series.
inline fn rough_ln(x: F32) -> F32 {
  power = (x.bits() -% 0x3f35_04f3) >> 23
  factor = F32.from_bits(x.bits() -% (power <<% 23))
  z = (factor - 1.0) / (factor + 1.0)
  square = z * z
  series = 2.0 + square * (2.0 / 3.0 + square * (2.0 / 5.0 + square * (2.0 / 7.0)))
  F32(i32.wrap(power)) * 0.693_147_2 + z * series
}
