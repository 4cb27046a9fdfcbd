import random
import ./atlas { Atlas }
import ./samples

// Returns totals that could be a sample's. Small ones make many scores equal, or nearly so.
fn random_estimate(known: Columns, edit rng: random.Rng) -> Estimate {
  all = [1, 3, 50, 131_072][rng.below(4)]
  var totals = List.filled(known.size, i32(0))
  totals[everything] = i32(all)
  for window in known.groups.flat_map(group => group.windows) {
    counts = List.filled_by(window.size, _ => i32([0, all, rng.below(all + 1)][rng.below(3)]))
    totals[window.first..][..window.size].copy_from(counts.sorted())
  }

  Estimate { totals, scale: [1.0, 1.0 + rng.float(), 1.0 + 1.0e9 * rng.float()][rng.below(3)] }
}

test "rough scores never lose the test that exact ones would choose" (seed: u64, breadth: Breadth) {
  shape = samples.small_layout()
  known = Columns.new(shape, Atlas.new(shape))
  var rng = random.new(seed)
  fixes = random_estimate(known, edit rng)
  harms = if seed % 4 == 0 {
    Estimate { ..fixes, scale: 3.0 }
  } else {
    random_estimate(known, edit rng)
  }

  purity = fixes.whole() / (fixes.whole() + harms.whole())
  kept = known.features.map(feature => (fixes.of(feature), harms.of(feature)))
  expect Ranking.new(known).best_net(fixes, harms) == kept.find_min_by(((f, h)) => -(f - h))

  gains = kept.map(((f, h)) => {
    if f / (f + h) > purity { f.pow(F64(breadth)) * (f / (f + h) / purity).ln() } else { 0.0 }
  })

  expect Ranking.new(known).best_gain(fixes, harms, purity, breadth) == gains.find_min_by(g => -g)
}

test "the rough logarithm is well within the margin" {
  var x = F32(1)
  while x < 1.0e15 {
    exact = F64(x).ln()
    expect (F64(rough_ln(x)) - exact).abs() < 0.05 * rounding * (1.0 + exact)
    x *= 1.003
  }
}
