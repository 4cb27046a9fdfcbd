// Works out how large a file would be without each of its rules, all in one pass over the table.
// The search keeps its own account of that, which isn't proved. This one is, and has the last word.
part proofs/worth

import masks
import parallel
import cpu/simd512
import ./atlas { Atlas }
import ./bits { Block, block_words, word_bits }
import ./board { Board }
import ./exceptions { Gaps }
import ./layout { Layout, Outcome, squares_in, turn_in }
import ./lookups { Lookups }
import ./meaning
import ./packed { Packed, Scope }
import ./packing { file_size, is_misruled, is_packing_of }
import ./rules { Codec, RuleList }
import ./ruling { Ruling, Setting, block_size }
import ./tables { Table, illegal }

// Each rule has a set for every block of a batch, so this keeps them in the cache.
const batch_blocks = 32

pub spec fn without(list: RuleList, at: Int) -> RuleList {
  require 0 <= at < list.rules.size

  RuleList { ..list, rules: list.rules.without(at) }
}

// Without any one of its rules, the file would be larger.
pub spec fn all_pay(source: Table, scope: Scope, list: RuleList) -> Bool {
  every at in 0..list.rules.size { pays(source, scope, list, at) }
}

spec fn pays(source: Table, scope: Scope, list: RuleList, at: Int) -> Bool {
  require 0 <= at < list.rules.size

  file_size(source, scope, without(list, at)) > file_size(source, scope, list)
}

// Drops rules until each that's left saves more bytes than it takes.
pub fn prune(source: Table, atlas: Atlas, take small: Packed) -> Packed {
  proved require atlas.is_for(source.layout), is_packing_of(small, source)
  claim is_packing_of(result, source) and result.scope == small.scope
  claim all_pay(source, result.scope, result.list)
  claim file_size(source, result.scope, result.list) <= file_size(source, small.scope, small.list)
  claim if all_pay(source, small.scope, small.list) { result == small }

  var kept = small
  while needless_rule(source, atlas, kept) is some(at) {
    var list = copy kept.list
    _ = list.rules.remove(at)
    kept = packing.pack(source, atlas, kept.scope, list)
  }

  kept
}

fn needless_rule(source: Table, atlas: Atlas, small: Packed) -> Int? {
  proved require atlas.is_for(source.layout), is_packing_of(small, source)
  claim if result is some(at) {
    0 <= at < small.list.rules.size and not pays(source, small.scope, small.list, at)
  } else {
    all_pay(source, small.scope, small.list)
  }

  if small.list.rules.is_empty() { return none }
  (shape, list) = (source.layout, small.list)
  (codec, by_rule) = (Codec.new(shape), gaps_without(source, atlas, list))
  table_size = Gaps.of(small.exceptions).table_size(shape)
  for at, rule in list.rules {
    invariant every done in 0..at { pays(source, small.scope, list, done) }

    proof saving(source, small.scope, list, at, by_rule[at].indexes)
    if by_rule[at].gaps.table_size(shape) <= table_size + codec.rule_size(rule) { return at }
  }

  none
}

// The gaps between some positions, which are added in order.
type RunningGaps { gaps: Gaps, next: Size, indexes: ProofOnly<List<Int>> }
  claim @gaps.by_width == exceptions.widths(@indexes) and @next == exceptions.end_of(@indexes)
  claim packing.rises(@indexes)

fn RunningGaps.new() -> RunningGaps {
  claim result.indexes == []

  RunningGaps { gaps: Gaps.new(), next: 0, indexes: proof_only([]) }
}

inline fn RunningGaps.add(edit self, index: Size) {
  claim @indexes == old @indexes + [Int(index)]

  @gaps.count_gap(index - @next, 1)
  (@next, @indexes) = (index + 1, proof_only(@indexes + [Int(index)]))
}

// Says whether a position is in a block that begins at `start`.
spec fn is_in(block: Block, start: Int, index: Int) -> Bool {
  start <= index < start + block_size and has_bit(block[(index - start) / 64], (index - start) % 64)
}

inline fn RunningGaps.add_word(edit self, start: Size, word: u64) {
  claim every index: Int {
    @indexes.has(index) == ((old @indexes).has(index) or has_bit(word, index - start))
  }

  var left = word
  while left != 0 {
    invariant every k in 0..64 { has_bit(word, k) or not has_bit(left, k) }
    invariant every index: Int {
      spec is_done = has_bit(word, index - start) and not has_bit(left, index - start)
      @indexes.has(index) == ((old @indexes).has(index) or is_done)
    }

    @add(start + masks.first_set_bit(left))
    left = masks.clear_first_set_bit(left)
  }
}

simd fn RunningGaps.add_block(edit self, start: Size, block: Block) {
  claim every index: Int {
    @indexes.has(index) == ((old @indexes).has(index) or is_in(block, start, index))
  }

  if is_empty(block) { return }
  for j in 0..block_words {
    invariant every index: Int {
      @indexes.has(index)
        == ((old @indexes).has(index) or (index < start + 64 * j and is_in(block, start, index)))
    }

    @add_word(start + 64 * j, block[j])
  }
}

inline fn is_empty(block: Block) -> Bool {
  claim result == every j in 0..64 { block[j] == 0 }

  masks.bitmask_x64(j => block[j] != 0) == 0
}

// The set has the positions of block number `block` that these rules get wrong.
spec fn has_mistakes(set: Block, source: Table, list: RuleList, block: Int) -> Bool {
  every j in 0..64 {
    every k in 0..64 {
      has_bit(set[j], k) == is_misruled(source, list, block * block_size + 64 * j + k)
    }
  }
}

// There's a set for each rule, with what the others get wrong without it.
spec fn are_mistakes(sets: [Block], source: Table, list: RuleList, block: Int) -> Bool {
  sets.size == list.rules.size
    and every at, set in sets { has_mistakes(set, source, without(list, at), block) }
}

// Returns, for each rule, the gaps between the exceptions that the list would need without it.
fn gaps_without(source: Table, atlas: Atlas, list: RuleList) -> List<RunningGaps> {
  proved require atlas.is_for(source.layout), list.fits(source.layout)
  claim result.size == list.rules.size
  claim every at, running in result {
    packing.lists_misruled(running.indexes, source, without(list, at), source.layout.position_count)
  }

  shape = source.layout
  fast = if ruling.suits(shape) { some(Ruling.new(shape, atlas, list)) } else { none }
  blocks = shape.position_count.ceil_div(block_size)
  var by_rule = List.filled(list.rules.size, RunningGaps.new()), first: Size = 0
  while first < blocks {
    invariant by_rule.size == list.rules.size
    invariant every at, running in by_rule {
      packing.lists_misruled(running.indexes, source, without(list, at), first * block_size)
    }

    batch = parallel.filled_by(min(batch_blocks, blocks - first), k => match fast {
      some(ruled) => mistakes_without(source, ruled, first + k)
      none => mistakes_one_by_one(source, atlas, list, first + k)
    })

    by_rule = parallel.filled_by(by_rule.size, at => {
      by_rule[at].with_batch(batch, first, at, source, list)
    })

    first += batch.size
  }

  by_rule
}

fn RunningGaps.with_batch(
  self,
  batch: [List<Block>],
  first: Size,
  at: Size,
  _source: Table,
  _list: RuleList,
) -> RunningGaps {
  proved require at < _list.rules.size
  proved require every k, sets in batch { are_mistakes(sets, _source, _list, first + k) }
  proved require packing.lists_misruled(@indexes, _source, without(_list, at), first * block_size)
  claim packing.lists_misruled(
    result.indexes,
    _source,
    without(_list, at),
    (first + batch.size) * block_size,
  )

  var running = copy self
  for k, sets in batch {
    invariant packing.lists_misruled(
      running.indexes,
      _source,
      without(_list, at),
      (first + k) * block_size,
    )

    proof by_index(sets[at], _source, without(_list, at), first + k)
    running.add_block((first + k) * block_size, sets[at])
  }

  running
}

// The set has the legal positions of a block that the rules from number `first` on get wrong.
spec fn has_wrong(
  set: Block,
  source: Table,
  ruled: Ruling,
  setting: Setting,
  block: Int,
  first: Int,
) -> Bool {
  require first >= 0

  every j in 0..64 {
    every k in 0..64 {
      spec cell = source.entry(block * block_size + 64 * j + k)
      has_bit(set[j], k) == (cell != illegal and cell != ruled.outcome_from(first, setting, j, k))
    }
  }
}

// The set has the positions of `among` that rule number `at` applies to.
spec fn has_covered(set: Block, among: Block, ruled: Ruling, setting: Setting, at: Int) -> Bool {
  require 0 <= at < ruled.list.rules.size

  every j in 0..64 {
    every k in 0..64 {
      has_bit(set[j], k) == (has_bit(among[j], k) and ruled.applies(at, setting, j, k))
    }
  }
}

// A position that reaches a rule would, without it, get its outcome from the rules below.
simd fn mistakes_without(source: Table, ruled: Ruling, block: Size) -> List<Block> {
  proved require ruled.layout == source.layout, block * block_size < source.layout.position_count
  claim are_mistakes(result, source, ruled.list, block)

  simd512.enable()
  proof ruling.size_of_table(source.layout)
  (list, count) = (ruled.list, ruled.list.rules.size)
  (setting, legal) = (Setting.of(source.layout, block), source.legal_block(block))
  var covers = List.filled(count, [u64(0); 64]), sets = List.filled(count, [u64(0); 64])
  var wrong = [u64(0); 64]
  overrule(edit wrong, legal, list.otherwise, source, block)
  for at in reverse 0..count {
    invariant covers.size == count and sets.size == count
    invariant has_wrong(wrong, source, ruled, setting, block, at)
    invariant every done in at..count {
      has_covered(covers[done], legal, ruled, setting, done)
        and has_wrong(sets[done], source, ruled, setting, block, done + 1)
    }

    (covers[at], sets[at]) = (ruled.covered(at, setting, legal), wrong)
    overrule(edit wrong, covers[at], list.rules[at].outcome, source, block)
  }

  var reaching = legal
  for at in 0..count {
    invariant sets.size == count and has_reaching(reaching, legal, ruled, setting, at)
    invariant every done in 0..at { has_mistakes(sets[done], source, without(list, done), block) }
    invariant every later in at..count {
      has_wrong(sets[later], source, ruled, setting, block, later + 1)
    }

    chosen = choose(reaching, sets[at], wrong)
    proof chosen_are_mistakes(
      chosen,
      reaching,
      legal,
      sets[at],
      wrong,
      source,
      ruled,
      setting,
      block,
      at,
    )
    (sets[at], reaching) = (chosen, choose(covers[at], [0; 64], reaching))
  }

  sets
}

// The set has the positions of `among` that no rule above number `at` applies to.
spec fn has_reaching(set: Block, among: Block, ruled: Ruling, setting: Setting, at: Int) -> Bool {
  require 0 <= at <= ruled.list.rules.size

  every j in 0..64 {
    every k in 0..64 {
      has_bit(set[j], k)
        == (has_bit(among[j], k)
          and meaning.reaches(
            ruled.list,
            at,
            ruled.layout.board,
            setting.turn,
            setting.fixed + [j, k],
          ))
    }
  }
}

inline fn choose(mask: Block, if_set: Block, if_clear: Block) -> Block {
  claim every j in 0..64 {
    every k in 0..64 {
      has_bit(result[j], k) == has_bit(if has_bit(mask[j], k) { if_set[j] } else { if_clear[j] }, k)
    }
  }

  var chosen = [u64(0); 64]
  for j in 0..64 { chosen[j] = (mask[j] & if_set[j]) | (~mask[j] & if_clear[j]) }
  chosen
}

// Gives an outcome to some of a block's positions, and notes which of them it's wrong for.
inline fn overrule(
  edit wrong: Block,
  positions: Block,
  outcome: Outcome,
  source: Table,
  block: Size,
) {
  proved require (block + 1) * block_size <= source.layout.position_count
  claim every j in 0..64 {
    every k in 0..64 {
      has_bit(wrong[j], k)
        == if has_bit(positions[j], k) {
          source.entry(block * block_size + 64 * j + k) != outcome
        } else {
          has_bit((old wrong)[j], k)
        }
    }
  }

  if is_empty(positions) { return }
  var others = [u64(0); 64]
  for j in 0..64 {
    invariant every done in 0..j {
      every k in 0..64 {
        has_bit(others[done], k) == (source.entry(block * block_size + 64 * done + k) != outcome)
      }
    }

    cells = source.cells_in(block * block_words + j)
    others[j] = masks.bitmask_x64(k => cells[k] != outcome)
  }

  wrong = choose(positions, others, wrong)
}

// Which rule decides a position, and whether the list gets it wrong with that rule and without it.
data Decision { rule: Int?, is_wrong: Bool, is_wrong_without: Bool }

inline fn Decision.is_wrong_if_dropped(self, at: Int) -> Bool {
  if @rule == at { @is_wrong_without } else { @is_wrong }
}

spec fn Decision.describes(self, source: Table, list: RuleList, index: Int) -> Bool {
  every at in 0..list.rules.size {
    (if @rule == at { @is_wrong_without } else { @is_wrong })
      == is_misruled(source, without(list, at), index)
  }
}

// This asks the rules about one position at a time, as a lookup does.
fn mistakes_one_by_one(source: Table, atlas: Atlas, list: RuleList, block: Size) -> List<Block> {
  proved require atlas.is_for(source.layout), list.fits(source.layout)
  claim are_mistakes(result, source, list, block)

  var sets = List.filled(list.rules.size, [u64(0); 64])
  for j in 0..block_words {
    invariant every at, set in sets {
      every done in 0..j {
        is_word_without(set[done], source, list, at, block * block_size + 64 * done)
      }
    }

    words = words_without(source, atlas, list, block * block_size + 64 * j)
    for at in 0..sets.size { sets[at][j] = words[at] }
  }

  sets
}

spec fn is_word_without(word: u64, source: Table, list: RuleList, at: Int, start: Int) -> Bool {
  require 0 <= at < list.rules.size

  every k in 0..64 {
    has_bit(word, k) == is_misruled(source, without(list, at), start + k)
  }
}

fn words_without(source: Table, atlas: Atlas, list: RuleList, start: Size) -> List<u64> {
  proved require atlas.is_for(source.layout), list.fits(source.layout)
  claim result.size == list.rules.size
  claim every at, word in result { is_word_without(word, source, list, at, start) }

  var decisions = List<Decision>(), lookups = Lookups.new(source.layout, atlas, list)
  for index in start..start + word_bits {
    invariant decisions.size == index - start
    invariant every k, found in decisions { found.describes(source, list, start + k) }

    decisions.push(decide(source, edit lookups, index))
  }

  wrong = masks.bitmask_x64(k => decisions[k].is_wrong)
  var words = List.filled(list.rules.size, wrong)
  for k, found in decisions {
    invariant every at, word in words {
      every i in 0..64 {
        has_bit(word, i)
          == if i < k { decisions[i].is_wrong_if_dropped(at) } else { decisions[i].is_wrong }
      }
    }

    if found.rule is some(at) and found.is_wrong != found.is_wrong_without {
      words[at] ^= u64(1) << k
    }
  }

  words
}

fn decide(source: Table, edit lookups: Lookups, index: Size) -> Decision {
  proved require lookups.layout == source.layout
  claim lookups.layout == old lookups.layout and lookups.list == old lookups.list
  claim every at in 0..lookups.list.rules.size {
    result.is_wrong_if_dropped(at) == is_misruled(source, without(lookups.list, at), index)
  } by {
    ruled_without(lookups.list, at, source.layout, index)
  }

  cell = if index < source.layout.position_count { source.cell(index) } else { illegal }
  if cell == illegal {
    return Decision { rule: none, is_wrong: false, is_wrong_without: false }
  }

  rule = lookups.deciding_rule(index)
  is_wrong = cell != lookups.list.outcome_by(rule)
  at = rule else return Decision { rule, is_wrong, is_wrong_without: is_wrong }
  next = lookups.deciding_rule(index, first: at + 1)
  Decision { rule, is_wrong, is_wrong_without: cell != lookups.list.outcome_by(next) }
}
