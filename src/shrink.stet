// Tries several lists of rules for a table, and keeps the one that makes the smallest file.
import parallel
import ./atlas { Atlas }
import ./copies
import ./layout { Outcome }
import ./packed { Packed, Scope }
import ./packing
import ./ranking { Breadth }
import ./search { Attempt, Plan, Search }
import ./slips
import ./symmetries { Symmetries }
import ./tables { Table, illegal }
import ./worth

// No one plan is best for every table. A rare outcome is seldom a good one to end the list with.
const breadths: [Breadth; 2] = [1, 2]
const endings_tried = 2

// `standard_count` is how many of the table's legal positions are standard forms.
pub data Shrunk { attempts: List<Attempt>, small: Packed, file: List<u8>, standard_count: Size }

// The file keeps rules 1 to 3 of NOTES.md: whoever reads it gets every legal position's outcome, no
// exception is for an illegal one or a copy, and it would be larger without any one of its rules.
// It refuses the slips that the table never allows.
pub spec fn is_file_for(file: [u8], source: Table) -> Bool {
  packed.decode(file) returns small
    and small.is_faithful(source)
    and small.spares_illegal(source)
    and small.scope.refusals.are_for(source)
    and pays_its_way(small, file.size, source)
}

pub spec fn pays_its_way(small: Packed, size: Int, source: Table) -> Bool {
  opaque

  any kept: Table {
    copies.are_standard_forms(kept, source, small.scope.symmetries) and is_lean(small, size, kept)
  }
}

// For these standard forms, its rules make a file of this size, and would make a larger one without
// any one of them.
pub spec fn is_lean(small: Packed, size: Int, kept: Table) -> Bool {
  size == packing.file_size(kept, small.scope, small.list)
    and worth.all_pay(kept, small.scope, small.list)
}

pub fn shrink(source: Table, max_rules: Size, uses_symmetry: Bool = false) -> Shrunk {
  claim is_file_for(result.file, source)
  claim packed.decode(result.file) == result.small
  claim if uses_symmetry {
    copies.are_symmetries_of(result.small.scope.symmetries, source)
  } else {
    result.small.scope.symmetries.is_empty()
  }

  claim every attempt in result.attempts { result.file.size <= attempt.size }

  // These come from the whole table, since a copy may have a slip that its standard form lacks.
  refusals = slips.find_refusals(source)
  symmetries = if uses_symmetry {
    copies.find_symmetries(source)
  } else {
    Symmetries.empty(source.layout)
  }

  scope = Scope { refusals, symmetries }
  if scope.symmetries.is_empty() {
    proof scope.symmetries.all_standard_if_empty(source.layout)
    return shrink_standard(source, scope, max_rules)
  }

  kept = copies.standard_forms(source, scope.symmetries)
  shrunk = shrink_standard(kept, scope, max_rules)
  proof covers_copies(shrunk.small, kept, source)
  shrunk
}

// A file that's right for a table's standard forms is right for all of it.
proof fn covers_copies(small: Packed, kept: Table, source: Table) {
  require copies.are_symmetries_of(small.scope.symmetries, source),
    copies.are_standard_forms(kept, source, small.scope.symmetries)
  require small.is_faithful(kept), small.spares_illegal(kept)
  claim small.is_faithful(source) and small.spares_illegal(source)

  prove every index in 0..source.layout.position_count {
    source.entry(index) == illegal or small.answer(index) == source.entry(index)
  } by {
    copies.form_has_same_entry(source, small.scope.symmetries, index)
  }
}

// Takes a table in which only standard forms are legal.
fn shrink_standard(source: Table, scope: Scope, max_rules: Size) -> Shrunk {
  proved require scope.holds(source)
  claim result.small.scope == scope
  claim result.small.is_faithful(source)
  claim result.small.spares_illegal(source)
  claim is_lean(result.small, result.file.size, source)
  claim packed.decode(result.file) == result.small
  claim every attempt in result.attempts { result.file.size <= attempt.size }

  atlas = Atlas.new(source.layout)
  search = Search.new(source, atlas, scope)
  attempts = parallel.map(
    plans(search, source.layout.outcomes.size),
    plan => search.attempt(plan, max_rules),
  )

  best = attempts.min_by(attempt => attempt.size) else panic("there's always a plan")
  found = packing.pack(source, atlas, scope, best.list)
  if found.encode().size != best.size { panic("the search was wrong about the file's size") }

  small = worth.prune(source, atlas, found)
  file = small.encode()
  restored = packed.decode(file) catch _ { panic("the file can't be read back") }
  if restored != small { panic("the file doesn't read back the same") }
  Shrunk { attempts, small, file, standard_count: source.legal_count() }
}

fn plans(search: Search, outcome_count: Size) -> List<Plan> {
  outcomes = List.filled_by(outcome_count, index => Outcome(index))
  counts = outcomes.map(outcome => search.count(outcome))
  commonest = outcomes.sorted_by(outcome => -counts[outcome])
  commonest.first_items(endings_tried)
    .flat_map(otherwise => breadths.map(breadth => Plan { otherwise, breadth }))
}
