// The part of an edition that a student needs for one requirement.
import ./layout { Block }
import ./text/terms { Finder }

// The title and the passages that are linked to requirement `number`, with the explanations that
// they need. An edition explains a term only once, so that may have been at any earlier passage.
// A block needs each term that any of `finders` finds in it.
pub fn pick(blocks: [Block], number: Int, finders: [Finder]) -> List<Block> {
  source = Source { blocks, explained: blocks.map(block => block.explains()), finders }
  var picked = List<Block>()
  for at, block in blocks {
    if block is :title(_) or (block is :passage(passage) and passage.covers.has(number)) {
      source.add(at, edit picked)
    }
  }

  picked
}

// `explained` has the term that each block explains.
type Source { blocks: [Block], explained: List<Text?>, finders: [Finder] }

// Adds the block at `at`, after the explanations that it needs and `picked` lacks.
fn Source.add(self, at: Int, edit picked: List<Block>) {
  for earlier in @needed_by(at) {
    if not picked.has(@blocks[earlier]) { @add(earlier, edit picked) }
  }

  picked.push(@blocks[at])
}

// The positions of the explanations that the block at `at` needs.
fn Source.needed_by(self, at: Int) -> List<Int> {
  wording = @blocks[at].wording()
  used = @finders.flat_map(finder => finder.terms_in(wording))
  var needed = used.filter_map(term => @explained[..at].find(term))

  // Those just before a passage were put there for it, even if their terms are no longer found.
  if @blocks[at] is :passage(_) {
    var first = at
    while first > 0 and @blocks[first - 1] is :explanation(_) { first -= 1 }
    for earlier in first..at { needed.push(earlier) }
  }

  needed
}
