// Why a list of exceptions is the one that a table needs.
part of packing

pub proof fn only_listing(indexes: [Int], source: Table, list: RuleList) {
  require lists_misruled(indexes, source, list, source.layout.position_count)
  claim indexes == misruled(source, list)

  listing_up_to(indexes, source, list, source.layout.position_count)
}

proof fn listing_up_to(indexes: [Int], source: Table, list: RuleList, end: Int) {
  require end >= 0, lists_misruled(indexes, source, list, end)
  decreases end
  claim indexes == range_list(0, end).filter(index => is_misruled(source, list, index))

  if end == 0 { return }
  if is_misruled(source, list, end - 1) {
    prove indexes.has(end - 1) and indexes[indexes.size - 1] == end - 1
    listing_up_to(indexes[..indexes.size - 1], source, list, end - 1)
  } else {
    listing_up_to(indexes, source, list, end - 1)
  }
}

proof fn is_packing(small: Packed, source: Table) {
  require small.layout == source.layout, small.scope.holds(source)
  require every index in 0..source.layout.position_count {
    source.entry(index) == illegal or small.stored_answer(index) == source.entry(index)
  }

  require every exception in small.exceptions { is_misruled(source, small.list, exception.index) }
  claim is_packing_of(small, source)

  only_listing(exceptions.indexes_of(small.exceptions), source, small.list)
}
