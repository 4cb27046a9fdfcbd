import ./atlas { Atlas }
import ./census { Census }
import ./layout { Layout }
import ./samples

test "profiles give the census's counts, in one batch or several, and on two pages" {
  set_time_limit(120s)
  rows = each(
    "........\n".repeat(8),
    "*...............\n###############.\n" + "................\n".repeat(2),
  )
  shape = Layout.parse("turns t u\npieces a b c\noutcomes w=win\nboard\n{rows}")
  atlas = Atlas.new(shape)
  known = Columns.new(shape, atlas)
  sieves = Sieves.new(shape, atlas, known.features.map(feature => feature.test))
  (profiles, counter) = (Profiles.new(known, sieves), Census.new(shape, atlas, known))
  expect profiles.pages.size == 1 + Int(rows.has('#'))

  full = bits.sparse(100, _ => u64.max_value())
  for set in [full] + [0, 1, 30, 2000].map(words => samples.crowded_set(shape, words, 1)) {
    var totals = List.filled(known.size + census.spare_totals, i32(0)), expected = copy totals
    profiles.add_counts(set, edit totals)
    counter.add_counts(sieves.crowding.value, set, edit expected)
    expect totals == expected
  }
}
