// Puts an edition in reading order, with each explanation just ahead of its term's first use.
import json { Json }
import ./assignment { Passage, Term }
import ./text/terms { Finder, key }

pub data Heading { text: Text }
pub data Explanation { term: Text, text: Text }
pub type Block = title(Heading) | explanation(Explanation) | passage(Passage)
pub Block is Json { tag = :member("kind") }

// All that a student reads in this block.
pub fn Block.wording(self) -> Text {
  match self {
    :title(heading) => heading.text
    :explanation(explanation) => "{explanation.term}: {explanation.text}"
    :passage(passage) => passage.text
  }
}

// The key of the term that this explains.
pub fn Block.explains(self) -> Text? {
  if self is :explanation(explanation) { key(explanation.term) } else { none }
}

// Returns a finder that reports each of these terms by its key.
pub fn finder_for(listed: [Term]) -> Finder {
  var finder = Finder()
  for term in listed {
    finder.add(key(term.name), term.name)
    for form in term.forms { finder.add(key(term.name), form) }
  }

  finder
}

// This does its best even if a term has no explanation, or explanations go in a circle.
// `used_too_soon` says whether it succeeded.
pub fn lay_out(title: Str, passages: [Passage], listed: [Term]) -> List<Block> {
  // No passage is dropped, added, changed or moved.
  claim passages_in(result) == passages

  // Nor does a student read anything else that staff didn't write.
  claim result.first() is some(:title(_))
  claim every block in result { is_written(block, title, listed) }

  var glossary = Glossary {
    finder: finder_for(listed),
    unused: Map.of(listed, it => (key(it.name), it)),
  }

  var blocks: List<Block> = [:title(Heading { text: title })]
  for passage in passages {
    invariant every _, term in glossary.unused { listed.has(term) }
    invariant every block in blocks { is_written(block, title, listed) }

    blocks += glossary.take_for(passage.text).map(it => Block.explanation(it))
    blocks.push(:passage(passage))
  }

  blocks
}

pub spec fn passages_in(blocks: [Block]) -> [Passage] {
  blocks.filter_map(block => if block is :passage(passage) { some(passage) } else { none })
}

pub spec fn is_written(block: Block, title: Str, listed: [Term]) -> Bool {
  match block {
    :title(heading) => heading.text == title
    :explanation(it) => any term in listed { is_from(it, term) }
    :passage(_) => true
  }
}

spec fn is_from(explanation: Explanation, term: Term) -> Bool {
  term.name == explanation.term and term.explanation is some(text) and text == explanation.text
}

type Glossary { finder: Finder, unused: Map<Text, Term> }

// The explanations that `text` still needs, each after those that it needs in turn.
fn Glossary.take_for(edit self, text: Str) -> List<Explanation> {
  claim every name, term in @unused { (old @unused).get(name) == term }
  claim every it in result {
    any _, term in old @unused { is_from(it, term) }
  }

  var needed = List<Explanation>()
  for used in @finder.terms_in(text) {
    term = @unused.swap_remove(used) else continue
    explanation = Explanation { term: term.name, text: term.explanation else continue }

    // allow(may-not-terminate): each level takes a term out of `unused`, which has at most 100.
    needed.append(@take_for(Block.explanation(explanation).wording()))
    needed.push(explanation)
  }

  needed
}

// Each term that a block uses is explained by an earlier block, or else by that one.
pub spec fn explains_first(blocks: [Block], finder: Finder) -> Bool {
  every at in 0..blocks.size { is_prepared_for(blocks, at, finder) }
}

spec fn is_prepared_for(blocks: [Block], at: Int, finder: Finder) -> Bool {
  every term in finder.terms_in(blocks[at].wording()) {
    any earlier in 0..=at { blocks[earlier].explains() == term }
  }
}

// The keys of the terms that a reader would meet before any explanation of them.
pub fn used_too_soon(blocks: [Block], finder: Finder) -> Set<Text> {
  claim result.is_empty() == explains_first(blocks, finder)

  explained = blocks.map(block => block.explains())
  var too_soon = List<Text>()
  for at, block in blocks {
    invariant too_soon.is_empty() == every done in 0..at { is_prepared_for(blocks, done, finder) }

    too_soon += finder.terms_in(block.wording()).filter(term => not explained[..=at].has(term))
  }

  Set.of(too_soon)
}
