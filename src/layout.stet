// Puts an edition in reading order, with each explanation just ahead of its term's first use.
part layout_proof

import json { Json }
import ./assignment { Passage, Term }
import ./text/terms { Finder, key }
import ./text/tokens { may_be_reversed }

pub data Heading { text: Text }
pub data Explanation { term: Text, text: Text }
pub type Block = title(Heading) | explanation(Explanation) | passage(Passage)
pub Block is Json { tag = :member("kind") }

// All that a student reads in this block.
pub fn Block.wording(self) -> Text {
  match self {
    :title(heading) => heading.text
    :explanation(explanation) => "{explanation.term}: {explanation.text}"
    :passage(passage) => passage.text
  }
}

pub fn Block.is_shown_in_order(self) -> Bool {
  match self {
    :title(heading) => not may_be_reversed(heading.text)
    :explanation(it) => not may_be_reversed(it.term) and not may_be_reversed(it.text)
    :passage(passage) => not may_be_reversed(passage.text)
  }
}

// The key of the term that this explains.
pub fn Block.explains(self) -> Text? {
  if self is :explanation(explanation) { key(explanation.term) } else { none }
}

// Returns a finder that reports each of these terms by its key.
pub fn finder_for(listed: [Term]) -> Finder {
  var finder = Finder()
  for term in listed {
    finder.add(key(term.name), term.name)
    for form in term.forms { finder.add(key(term.name), form) }
  }

  finder
}

// This does its best even if a term has no explanation, or explanations go in a circle.
// `used_too_soon` says whether it succeeded.
pub fn lay_out(title: Str, passages: [Passage], listed: [Term]) -> List<Block> {
  // No passage is dropped, added, changed or moved.
  claim passages_in(result) == passages

  // Nor does a student read anything else that staff didn't write.
  claim result.first() is some(:title(_))
  claim every block in result { is_written(block, title, listed) }

  // It finds an order whenever there is one.
  claim every levels: Levels {
    if can_be_learned(levels, title, passages, listed) {
      explains_first(result, finder_for(listed))
    }
  }

  var glossary = Glossary {
    finder: finder_for(listed),
    unused: Map.of(listed, it => (key(it.name), it)),
  }

  var blocks: List<Block> = [:title(Heading { text: title })]
  for passage in passages {
    invariant every _, term in glossary.unused { listed.has(term) }
    invariant every block in blocks { is_written(block, title, listed) }
    invariant identical(glossary.finder, finder_for(listed))
    invariant every levels: Levels {
      if can_be_learned(levels, title, passages, listed) { is_on_track(blocks, glossary, levels) }
    }

    spec before = glossary
    needed = glossary.take_for(passage.text)
    spec earlier = blocks
    blocks += needed.map(it => Block.explanation(it))
    blocks.push(:passage(passage))
    prove every levels: Levels {
      if can_be_learned(levels, title, passages, listed) { is_on_track(blocks, glossary, levels) }
    } by {
      spec wanted = before.finder.terms_in(passage.text)
      stays_on_track(earlier, blocks, before, glossary, passage, wanted, needed, levels)
    }
  }

  blocks
}

pub spec fn passages_in(blocks: [Block]) -> [Passage] {
  blocks.filter_map(block => if block is :passage(passage) { some(passage) } else { none })
}

pub spec fn is_written(block: Block, title: Str, listed: [Term]) -> Bool {
  match block {
    :title(heading) => heading.text == title
    :explanation(it) => any term in listed { is_from(it, term) }
    :passage(_) => true
  }
}

// A level for each term that's needed, by its key.
pub type Levels = Map<Text, Int>

// The title uses no term, and each term in a passage has a level. A term that has a level is listed
// with an explanation, whose other terms have lower ones.
pub spec fn can_be_learned(
  levels: Levels,
  title: Str,
  passages: [Passage],
  listed: [Term],
) -> Bool {
  finder = finder_for(listed)
  finder.terms_in(title).is_empty()
    and (every passage in passages { have_levels(finder.terms_in(passage.text), levels) })
    and (every name, _ in levels {
      any term in listed { key(term.name) == name }
    })
    and every term in listed { builds_on_lower(term, levels, finder) }
}

spec fn have_levels(names: [Text], levels: Levels) -> Bool {
  every name in names { levels.has(name) }
}

spec fn builds_on_lower(term: Term, levels: Levels, finder: Finder) -> Bool {
  level = levels.get(key(term.name)) else return true
  text = term.explanation else return false
  every used in terms_of(Explanation { term: term.name, text }, finder) {
    used == key(term.name) or (levels.get(used) is some(lower) and lower < level)
  }
}

spec fn terms_of(explanation: Explanation, finder: Finder) -> [Text] {
  finder.terms_in(Block.explanation(explanation).wording())
}

spec fn is_from(explanation: Explanation, term: Term) -> Bool {
  term.name == explanation.term and term.explanation is some(text) and text == explanation.text
}

type Glossary { finder: Finder, unused: Map<Text, Term> }
  claim every name, term in @unused { key(term.name) == name }

// The explanations that `text` still needs, each after those that it needs in turn.
fn Glossary.take_for(edit self, text: Str) -> List<Explanation> {
  spec wanted = (old @finder).terms_in(text)
  claim has_taken(old self, self, wanted, result)
  claim every levels: Levels {
    if is_graded(old self, levels) and have_levels(wanted, levels) {
      is_in_order(old self, wanted, result, levels)
    }
  }

  var needed = List<Explanation>()
  names = @finder.terms_in(text)
  for at, used in names {
    invariant has_taken(old self, self, names[..at], needed)
    invariant every levels: Levels {
      if is_graded(old self, levels) and have_levels(names, levels) {
        is_in_order(old self, names, needed, levels)
      }
    }

    spec before = self
    term = @unused.swap_remove(used) else continue
    explanation = Explanation { term: term.name, text: term.explanation else continue }
    spec without = self

    // allow(may-not-terminate): each level takes a term out of `unused`, which has at most 100.
    first = @take_for(Block.explanation(explanation).wording())
    spec uses = without.finder.terms_in(Block.explanation(explanation).wording())
    prove every levels: Levels {
      if is_graded(old self, levels) and have_levels(names, levels) {
        is_in_order(old self, names, needed + first + [explanation], levels)
      }
    } by {
      stays_in_order(
        old self,
        before,
        without,
        self,
        names,
        at,
        needed,
        first,
        explanation,
        uses,
        levels,
      )
    }

    needed.append(first)
    needed.push(explanation)
  }

  needed
}

// Each term that a block uses is explained by an earlier block, or else by that one.
pub spec fn explains_first(blocks: [Block], finder: Finder) -> Bool {
  every at in 0..blocks.size { is_prepared_for(blocks, at, finder) }
}

spec fn is_prepared_for(blocks: [Block], at: Int, finder: Finder) -> Bool {
  every term in finder.terms_in(blocks[at].wording()) {
    any earlier in 0..=at { is_about(blocks[earlier], term) }
  }
}

pub spec fn is_about(block: Block, term: Text) -> Bool {
  block is :explanation(it) and key(it.term) == term
}

// The keys of the terms that a reader would meet before any explanation of them.
pub fn used_too_soon(blocks: [Block], finder: Finder) -> Set<Text> {
  claim result.is_empty() == explains_first(blocks, finder)

  explained = blocks.map(block => block.explains())
  var too_soon = List<Text>()
  for at, block in blocks {
    invariant too_soon.is_empty() == every done in 0..at { is_prepared_for(blocks, done, finder) }

    too_soon += finder.terms_in(block.wording()).filter(term => not explained[..=at].has(term))
  }

  Set.of(too_soon)
}
