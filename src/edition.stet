// An approved edition. It's a copy, so staff can go on drafting while students read it.
import server/store
import ./additions { adds_nothing }
import ./assignment { Assignment, Original, Term }
import ./comparison_rules {
  covers_all, differs_only_where_signed, differs_within_bounds, is_signed,
}
import ./directions { keeps_directions }
import ./excerpt
import ./layout {
  Block, Levels, can_be_learned, explains_first, finder_for, is_written, passages_in,
}
import ./review { Review, has_whole_quotes, is_faithful, is_sound }
import ./text/facts { facts_in }
import ./text/terms { Finder, key }

// Only `approve` makes one, and nothing edits one. `original` is what it was approved for.
pub type Edition {
  pub readonly original: Original,
  pub readonly blocks: List<Block>,
  pub readonly revision: Int,
  pub readonly approved_at: Moment,

  // The numbers of the requirements without whose sign-offs it would have been held back.
  pub readonly thanks_to: Set<Int> = Set(),

  // The terms as they were listed then. Older versions of the service didn't save them.
  terms: List<Term>? = none,
}

pub Edition is store.Row, Equal

// Returns none if the draft is held back.
pub fn approve(assignment: Assignment, now: Moment) -> Edition? {
  spec requirements = assignment.original.requirements
  spec passages = assignment.draft.passages
  spec signed = assignment.sign_offs
  claim if result is some(edition) {
    passages_in(edition.blocks) == passages
      and covers_all(requirements, passages)
      and differs_only_where_signed(requirements, passages, signed)
      and explains_first(edition.blocks, finder_for(assignment.terms))
      and edition.original == assignment.original
      and edition.revision == assignment.revision
  }

  // Whatever is signed off, no date, number or part is changed, lost or made up, and no unit is
  // changed or lost.
  claim if result is not none { differs_within_bounds(requirements, passages, signed) }

  // Nor does "2 days before" become "2 days after".
  claim if result is not none { keeps_directions(requirements, passages) }

  // Nothing else holds a draft back.
  claim (result is not none) == is_sound(assignment, review.blocks_of(assignment))

  // So a draft whose texts are faithful is accepted if there's any order to explain its terms in.
  claim every levels: Levels {
    if is_faithful(assignment)
        and can_be_learned(levels, assignment.title(), passages, assignment.terms) {
      result is not none
    }
  }

  // A student sees each figure in the order in which it was compared.
  claim if result is some(edition) {
    every block in edition.blocks { block.is_shown_in_order() }
  }

  // No quote has lost its limit, or any other part of a value.
  claim if result is not none {
    not requirements.is_empty() and has_whole_quotes(assignment.original)
  }

  // Besides its passages, it has just the title and explanations that staff wrote. No date or
  // measurement gets in through those.
  claim if result is some(edition) {
    edition.blocks.first() is some(:title(_))
      and adds_nothing(assignment.original, edition.blocks)
      and every block in edition.blocks { is_written(block, assignment.title(), assignment.terms) }
  }

  // Whichever words the comparison lets go, no student works to a wrong date or quantity, or misses
  // an "unless" or a "both", where nothing is signed off.
  claim if result is not none {
    every requirement in requirements {
      every fact, _ in facts_in(requirement.quote) {
        if fact is :value(_, _) | :word(:exception | :both) and not signed.has(requirement.number) {
          any passage in passages { facts_in(passage.text).has(fact) }
        }
      }
    }
  }

  claim if result is not none {
    every passage in passages {
      every fact, _ in facts_in(passage.text) {
        if fact is :value(_, _) | :word(:exception) and not is_signed(passage, signed) {
          any requirement in requirements { facts_in(requirement.quote).has(fact) }
        }
      }
    }
  }

  Review { blocks, problems, accepted } = Review(assignment)
  prove passages_in(blocks) == passages
  if not problems.is_empty() { return none }
  Edition {
    original: assignment.original,
    blocks,
    revision: assignment.revision,
    approved_at: now,
    thanks_to: Set.of(accepted.flat_map(it => it.signers)),
    terms: assignment.terms,
  }
}

// Whether students may still have this edition, now that the assignment is as given.
pub fn Edition.stands_for(self, assignment: Assignment) -> Bool {
  claim result
    == (@original == assignment.original and explains_first(@blocks, finder_for(assignment.terms)))

  @original == assignment.original
    and layout.used_too_soon(@blocks, finder_for(assignment.terms)).is_empty()
}

// What a student reads for requirement `number`, or none if the edition has no such requirement.
// `listed` has the terms as they are now, whose new forms have to be explained too.
pub fn Edition.excerpt(self, number: Int, listed: [Term]) -> List<Block>? {
  claim (result is not none) == any it in @original.requirements { it.number == number }
  claim if result is some(blocks) {
    @is_excerpt(blocks, number)
      and if explains_first(@blocks, finder_for(listed)) {
        explains_first(blocks, finder_for(listed))
      }
  }

  if not @original.requirements.any(it => it.number == number) { return none }
  var finders: List<Finder> = [finder_for(listed)]
  if @terms != listed { finders.push(@own_finder(listed)) }
  excerpt.pick(@blocks, number, finders)
}

// Whether `blocks` has its title and just the passages that it links to that requirement, in order,
// and nothing that it doesn't have.
pub spec fn Edition.is_excerpt(self, blocks: [Block], number: Int) -> Bool {
  passages_in(blocks) == passages_in(@blocks).filter(it => it.covers.has(number))
    and (every block in blocks { @blocks.has(block) })
    and if @blocks.first() is some(:title(_)) { blocks.first() == @blocks.first() }
}

// Finds the terms that this explains, even those that are no longer `listed`.
fn Edition.own_finder(self, listed: [Term]) -> Finder {
  if @terms is some(approved) { return finder_for(approved) }
  var finder = finder_for(listed)
  for block in @blocks {
    if block is :explanation(it) { finder.add(key(it.term), it.term) }
  }

  finder
}

pub fn Edition.title(self) -> Str {
  [:title(heading), ..] = @blocks else panic("an edition starts with its title")
  heading.text
}
