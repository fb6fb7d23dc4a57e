// Why `lay_out` finds an order whenever there is one. `take_for` takes a term out of the glossary
// before it has placed that term's explanation. No explanation that's placed meanwhile can use the
// term, since they all have lower levels.
part of layout

spec fn is_explained(name: Text, explanations: [Explanation], count: Int) -> Bool {
  any at in 0..min(count, explanations.size) { key(explanations[at].term) == name }
}

// `taken` has the explanations that have left the glossary, for a text with the `wanted` terms.
spec fn has_taken(before: Glossary, after: Glossary, wanted: [Text], taken: [Explanation]) -> Bool {
  opaque

  identical(after.finder, before.finder)
    and (every name, term in after.unused { before.unused.get(name) == term })
    and (every name in wanted { not after.unused.has(name) })
    and (every name, term in before.unused {
      after.unused.has(name) or term.explanation is none or is_explained(name, taken, taken.size)
    })
    and every it in taken {
      before.unused.get(key(it.term)) is some(term) and is_from(it, term)
    }
}

spec fn is_graded(glossary: Glossary, levels: Levels) -> Bool {
  opaque

  every _, term in glossary.unused { builds_on_lower(term, levels, glossary.finder) }
}

// No explanation is above the terms that were wanted, or needs one that comes after it.
spec fn is_in_order(
  before: Glossary,
  wanted: [Text],
  taken: [Explanation],
  levels: Levels,
) -> Bool {
  opaque

  every at, it in taken {
    is_under(key(it.term), before, wanted, levels) and is_ready(before, taken, at, levels)
  }
}

spec fn is_under(name: Text, before: Glossary, wanted: [Text], levels: Levels) -> Bool {
  levels.has(name) and any top in wanted {
    before.unused.has(top) and levels.has(top) and levels[name] <= levels[top]
  }
}

spec fn is_ready(before: Glossary, taken: [Explanation], at: Int, levels: Levels) -> Bool {
  every used in terms_of(taken[at], before.finder) {
    levels.has(used) and (not before.unused.has(used) or is_explained(used, taken, at + 1))
  }
}

// One turn of the loop in `take_for`, in which the glossary goes from `before` to `without` the
// term at `at`, and then to `after`.
proof fn stays_in_order(
  start: Glossary,
  before: Glossary,
  without: Glossary,
  after: Glossary,
  names: [Text],
  at: Int,
  needed: [Explanation],
  first: [Explanation],
  explanation: Explanation,
  uses: [Text],
  levels: Levels,
) {
  require uses == terms_of(explanation, start.finder)
  require 0 <= at < names.size
  require is_graded(start, levels), have_levels(names, levels)
  require has_taken(start, before, names[..at], needed), is_in_order(start, names, needed, levels)
  require before.unused.get(names[at]) is some(term) and is_from(explanation, term)
  require identical(without.finder, start.finder), not without.unused.has(names[at])
  require every name: Text {
    name == names[at] or without.unused.get(name) == before.unused.get(name)
  }

  require has_taken(without, after, uses, first)
  require if is_graded(without, levels) and have_levels(uses, levels) {
    is_in_order(without, uses, first, levels)
  }

  claim is_in_order(start, names, needed + first + [explanation], levels)

  name = names[at]
  all = needed + first + [explanation]
  prove key(explanation.term) == name and start.unused.has(name) and levels.has(name)
  prove every used in uses {
    used == name or (levels.has(used) and levels[used] < levels[name])
  }

  prove is_graded(without, levels) and have_levels(uses, levels)
  prove every it in first {
    levels.has(key(it.term)) and levels[key(it.term)] < levels[name]
  }

  prove every it in first {
    every used in terms_of(it, start.finder) { used != name }
  }

  prove every other: Text {
    if start.unused.has(other) and levels.has(other) and not before.unused.has(other) {
      is_explained(other, all, needed.size)
    }
  }

  prove every i in 0..needed.size { is_ready(start, all, i, levels) }
  prove every i in 0..first.size { is_ready(start, all, needed.size + i, levels) }
  prove is_ready(start, all, needed.size + first.size, levels)
  prove every it in all { is_under(key(it.term), start, names, levels) }
}

// Nothing has come too soon, and each term that may be needed is explained or still to be had.
spec fn is_on_track(blocks: [Block], glossary: Glossary, levels: Levels) -> Bool {
  opaque

  explains_first(blocks, glossary.finder) and every name, _ in levels {
    glossary.unused.has(name) or any at in 0..blocks.size { is_about(blocks[at], name) }
  }
}

// One turn of the loop in `lay_out`.
proof fn stays_on_track(
  earlier: [Block],
  blocks: [Block],
  before: Glossary,
  after: Glossary,
  passage: Passage,
  wanted: [Text],
  needed: [Explanation],
  levels: Levels,
) {
  require blocks == earlier + needed.map(it => Block.explanation(it)) + [Block.passage(passage)]
  require wanted == before.finder.terms_in(passage.text)
  require is_on_track(earlier, before, levels),
    is_graded(before, levels),
    have_levels(wanted, levels)
  require has_taken(before, after, wanted, needed), is_in_order(before, wanted, needed, levels)
  claim is_on_track(blocks, after, levels)

  finder = before.finder
  prove identical(after.finder, finder)
  prove every at in 0..earlier.size { blocks[at] == earlier[at] }
  prove every at in 0..needed.size { blocks[earlier.size + at] == :explanation(needed[at]) }
  prove every at in 0..needed.size { is_about(blocks[earlier.size + at], key(needed[at].term)) }
  prove every name, _ in levels {
    before.unused.has(name) or any at in 0..earlier.size { is_about(blocks[at], name) }
  }

  prove every name, _ in levels {
    after.unused.has(name) or not before.unused.has(name) or is_explained(name, needed, needed.size)
  }

  prove every name, _ in levels {
    after.unused.has(name) or any at in 0..blocks.size { is_about(blocks[at], name) }
  }

  prove every at in 0..earlier.size { is_prepared_for(blocks, at, finder) }
  prove every at in 0..needed.size { is_prepared_for(blocks, earlier.size + at, finder) } by {
    prove is_ready(before, needed, at, levels)
    prove finder.terms_in(blocks[earlier.size + at].wording()) == terms_of(needed[at], finder)
  }

  prove is_prepared_for(blocks, blocks.size - 1, finder) by {
    prove finder.terms_in(blocks[blocks.size - 1].wording()) == wanted
  }

  prove explains_first(blocks, finder)
}

// `others` explains each term that the block at `at` uses, if any block before that one does.
pub spec fn prepares_for(others: [Block], blocks: [Block], at: Int, finder: Finder) -> Bool {
  every term in finder.terms_in(blocks[at].wording()) {
    if any earlier in 0..at { is_about(blocks[earlier], term) } {
      any block in others { is_about(block, term) }
    }
  }
}

// The last step of `Source.add` in excerpt.stet.
pub proof fn may_follow(others: [Block], blocks: [Block], at: Int, finder: Finder) {
  require 0 <= at < blocks.size
  require explains_first(others, finder), explains_first(blocks, finder)
  require prepares_for(others, blocks, at, finder)
  claim explains_first(others + [blocks[at]], finder)
}
