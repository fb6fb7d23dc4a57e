// The part of an edition that a student needs for one requirement.
import ./layout { Block, explains_first, is_about, passages_in }
import ./text/terms { Finder }

// The title and the passages that are linked to requirement `number`, with the explanations that
// they need. An edition explains a term only once, so that may have been at any earlier passage.
// A block needs each term that any of `finders` finds in it.
pub fn pick(blocks: [Block], number: Int, finders: [Finder]) -> List<Block> {
  claim passages_in(result) == passages_in(blocks).filter(it => it.covers.has(number))
  claim every block in result { blocks.has(block) }
  claim if blocks.first() is some(:title(_)) { result.first() == blocks.first() }

  // Leaving passages out never leaves a term unexplained.
  claim every finder in finders {
    if explains_first(blocks, finder) { explains_first(result, finder) }
  }

  source = Source { blocks, explained: blocks.map(block => block.explains()), finders }
  var picked = List<Block>()
  for at, block in blocks {
    invariant passages_in(picked) == passages_in(blocks[..at]).filter(it => it.covers.has(number))
    invariant source.is_sound(picked)
    invariant if at == 0 {
      picked.is_empty()
    } else if blocks[0] is :title(_) {
      picked.first() == blocks.first()
    }

    if block is :title(_) or (block is :passage(passage) and passage.covers.has(number)) {
      source.add(at, edit picked)
    }
  }

  picked
}

// `explained` has the term that each block explains.
type Source { blocks: [Block], explained: List<Text?>, finders: [Finder] }
  claim @explained.size == @blocks.size and every at, block in @blocks {
    every term: Text { (@explained[at] == term) == is_about(block, term) }
  }

// `picked` has only the edition's blocks, and explains its terms first wherever the edition does.
spec fn Source.is_sound(self, picked: [Block]) -> Bool {
  (every block in picked { @blocks.has(block) }) and every finder in @finders {
    if explains_first(@blocks, finder) { explains_first(picked, finder) }
  }
}

// Adds the block at `at`, after the explanations that it needs and `picked` lacks.
fn Source.add(self, at: Int, edit picked: List<Block>) {
  require 0 <= at < @blocks.size
  claim picked.size > (old picked).size and picked[..(old picked).size] == old picked
  claim picked.last() == @blocks[at]
  claim if at == 0 { picked.size == (old picked).size + 1 }
  claim passages_in(picked) == passages_in(old picked) + passages_in([@blocks[at]])
  claim if @is_sound(old picked) { @is_sound(picked) }

  needed = @needed_by(at)
  for done, earlier in needed {
    invariant passages_in(picked) == passages_in(old picked)
    invariant if @is_sound(old picked) { @is_sound(picked) }
    invariant every it in needed[..done] { picked.has(@blocks[it]) }

    // allow(may-not-terminate): each level is an earlier explanation, and there are at most 100.
    if not picked.has(@blocks[earlier]) { @add(earlier, edit picked) }
  }

  prove every finder in @finders { layout.prepares_for(picked, @blocks, at, finder) }
  prove every finder in @finders {
    if @is_sound(old picked) and explains_first(@blocks, finder) {
      explains_first(picked + [@blocks[at]], finder)
    }
  } by {
    if @is_sound(old picked) and explains_first(@blocks, finder) {
      layout.may_follow(picked, @blocks, at, finder)
    }
  }

  picked.push(@blocks[at])
}

// The positions of the explanations that the block at `at` needs.
fn Source.needed_by(self, at: Int) -> List<Int> {
  require 0 <= at < @blocks.size
  claim every earlier in result { 0 <= earlier < at and @blocks[earlier] is :explanation(_) }
  claim every finder in @finders {
    every term in finder.terms_in(@blocks[at].wording()) {
      if any earlier in 0..at { is_about(@blocks[earlier], term) } {
        any earlier in result { is_about(@blocks[earlier], term) }
      }
    }
  }

  wording = @blocks[at].wording()
  used = @finders.flat_map(finder => finder.terms_in(wording))
  found = used.filter_map(term => @explained[..at].find(term))
  prove every finder in @finders {
    every term in finder.terms_in(@blocks[at].wording()) { used.has(term) }
  }

  prove every term in used {
    if any earlier in 0..at { is_about(@blocks[earlier], term) } {
      any earlier in found { is_about(@blocks[earlier], term) }
    }
  }

  found + placed_for(@blocks, at)
}

// The explanations just before a passage were put there for it, even if their terms are no longer
// found. Returns their positions.
fn placed_for(blocks: [Block], at: Int) -> List<Int> {
  require 0 <= at < blocks.size
  claim every earlier in result { 0 <= earlier < at and blocks[earlier] is :explanation(_) }

  if blocks[at] is not :passage(_) { return [] }
  var first = at
  while first > 0 and blocks[first - 1] is :explanation(_) { first -= 1 }
  List.filled_by(at - first, step => first + step)
}
