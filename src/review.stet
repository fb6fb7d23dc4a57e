// Decides whether an assignment's draft may be published, and says what stands in its way.
import ./additions { adds_nothing, is_fair_title, sets_no_work }
import ./assignment { Assignment, Original, Term }
import ./comparison
import ./comparison_rules {
  are_accepted, covers_all, differs_only_where_signed, differs_within_bounds, loses_nothing,
  makes_nothing_up, must_stay,
}
import ./comparison_warnings
import ./directions { keeps_directions }
import ./findings { Finding, Place, Problem, Warning }
import ./layout { Block, explains_first, finder_for }
import ./sources { Sources }
import ./text/difficulty
import ./text/quotes { Quotable, keeps_values_whole }
import ./text/terms { key }
import ./text/tokens { may_be_reversed }

// `blocks` is what students would read. `accepted` would be problems, but for sign-offs.
pub data Review {
  blocks: List<Block>,
  problems: List<Finding<Problem>>,
  accepted: List<Finding<Problem>>,
}

// All that's asked of an assignment, and of the blocks that its draft is laid out in.
pub spec fn is_sound(assignment: Assignment, blocks: [Block]) -> Bool {
  Assignment { original, draft, terms: listed, .. } = assignment
  is_marked(original)
    and are_accepted(
      comparison.problems(original.requirements, draft.passages),
      assignment.sign_offs,
    )
    and keeps_directions(original.requirements, draft.passages)
    and adds_nothing(original, blocks)
    and are_shown_in_order(blocks)
    and explains_first(blocks, finder_for(listed))
}

// All that's asked of the texts that staff wrote, apart from the order of terms.
pub spec fn is_faithful(assignment: Assignment) -> Bool {
  Assignment { original, draft, terms: listed, .. } = assignment
  is_marked(original)
    and covers_all(original.requirements, draft.passages)
    and loses_nothing(original.requirements, draft.passages)
    and makes_nothing_up(original.requirements, draft.passages)
    and keeps_directions(original.requirements, draft.passages)
    and is_fair_title(assignment.title(), original.title)
    and has_no_reversing_marks(assignment)
    and every term in listed {
      if term.explanation is some(text) {
        sets_no_work(term.name, sources.stated(original))
          and sets_no_work(text, sources.stated(original))
      }
    }
}

spec fn are_shown_in_order(blocks: [Block]) -> Bool {
  every block in blocks { block.is_shown_in_order() }
}

spec fn has_no_reversing_marks(assignment: Assignment) -> Bool {
  not may_be_reversed(assignment.title())
    and (every passage in assignment.draft.passages { not may_be_reversed(passage.text) })
    and every term in assignment.terms {
      if term.explanation is some(text) {
        not may_be_reversed(term.name) and not may_be_reversed(text)
      }
    }
}

spec fn is_marked(original: Original) -> Bool {
  not original.requirements.is_empty() and every it in original.requirements {
    Quotable(original.text).has(it.quote) or Quotable(original.title).has(it.quote)
  }
}

pub spec fn has_whole_quotes(original: Original) -> Bool {
  every it in original.requirements {
    keeps_values_whole(quotes.read(original.text), quotes.read(it.quote))
      or keeps_values_whole(quotes.read(original.title), quotes.read(it.quote))
  }
}

pub fn blocks_of(assignment: Assignment) -> List<Block> {
  layout.lay_out(assignment.title(), assignment.draft.passages, assignment.terms)
}

pub fn Review.new(assignment: Assignment) -> Review {
  spec requirements = assignment.original.requirements
  spec passages = assignment.draft.passages
  spec signed = assignment.sign_offs
  claim result.blocks == blocks_of(assignment)
  claim result.problems.is_empty() == is_sound(assignment, result.blocks)
  claim if is_faithful(assignment) { adds_nothing(assignment.original, result.blocks) }
  claim if is_faithful(assignment) { are_shown_in_order(result.blocks) }
  claim if result.problems.is_empty() {
    covers_all(requirements, passages)
      and differs_only_where_signed(requirements, passages, signed)
      and differs_within_bounds(requirements, passages, signed)
  }

  claim if result.problems.is_empty() { has_whole_quotes(assignment.original) }

  Assignment { original, draft, terms: listed, sign_offs, .. } = assignment
  blocks = blocks_of(assignment)
  compared = comparison.problems(original.requirements, draft.passages)
  problems = marking_problems(original)
    + compared.filter(it => not it.is_accepted(sign_offs))
    + directions.problems(original.requirements, draft.passages)
    + additions.problems(original, blocks)
    + reversed_texts(blocks)
    + term_problems(listed, assignment.title(), blocks)
  Review { blocks, problems, accepted: compared.filter(it => it.is_accepted(sign_offs)) }
}

fn marking_problems(original: Original) -> List<Finding<Problem>> {
  claim result.is_empty() == is_marked(original)
  claim if result.is_empty() { has_whole_quotes(original) }

  if original.requirements.is_empty() {
    return [Finding { kind: :nothing_marked, place: :original }]
  }

  quotable = Sources(original)
  original.requirements.filter(it => not quotable.has(it.quote)).map(it => Finding {
    kind: Problem.outdated_quote,
    place: :requirement(it.number),
    words: it.quote,
  })
}

fn reversed_texts(blocks: [Block]) -> List<Finding<Problem>> {
  claim result.is_empty() == are_shown_in_order(blocks)

  blocks.filter(block => not block.is_shown_in_order()).map(block => Finding {
    kind: Problem.hidden_mark,
    place: place_of(block, blocks),
    words: block.wording(),
  })
}

fn place_of(block: Block, blocks: [Block]) -> Place {
  match block {
    :title(_) => :title
    :explanation(it) => :term(it.term)
    :passage(_) => {
      at = blocks.find(block) else panic("it's one of the blocks")
      :passage(blocks[..=at].count(it => it is :passage(_)))
    }
  }
}

fn term_problems(listed: [Term], title: Str, blocks: [Block]) -> List<Finding<Problem>> {
  claim result.is_empty() == explains_first(blocks, finder_for(listed))

  finder = finder_for(listed)
  in_title = finder.terms_in(title)
  unexplained = listed.filter(term => term.explanation is none).map(term => key(term.name))
  layout.used_too_soon(blocks, finder).keys().map(term => {
    kind: Problem = if in_title.has(term) {
      :term_in_title
    } else if unexplained.has(term) {
      :no_explanation
    } else {
      :circular
    }

    Finding { kind, place: :term(term), words: term }
  })
}

pub fn warnings(assignment: Assignment, blocks: [Block]) -> List<Finding<Warning>> {
  Assignment { original, draft, .. } = assignment
  var found = unmarked(original, assignment.title())
    + comparison_warnings.warnings(original.requirements, draft.passages)
    + additions.warnings(original, blocks)
    + terms_not_found(assignment, blocks)
  for at, passage in draft.passages { found.append(hard_sentences(passage.text, :passage(at + 1))) }
  for block in blocks {
    if block is :explanation(it) { found.append(hard_sentences(it.text, :term(it.term))) }
  }

  found
}

// Signs of a requirement that the lecturer forgot to mark. `title` is the edition's.
fn unmarked(original: Original, title: Str) -> List<Finding<Warning>> {
  sources.unquoted(original, title)
    .filter((fact, _) => must_stay(fact) or fact is :word(:obligation))
    .map((_, words) => Finding { kind: Warning.unmarked, place: :original, words })
}

// Signs of a term that's spelled one way in the list, and another way where it's used.
fn terms_not_found(assignment: Assignment, blocks: [Block]) -> List<Finding<Warning>> {
  Assignment { original, terms: listed, .. } = assignment
  finder = finder_for(listed)
  found = Set.of(
    finder.terms_in(original.title)
      + finder.terms_in(original.text)
      + blocks.flat_map(block => finder.terms_in(block.wording()))
  )

  listed.filter(term => not found.has(key(term.name))).map(term => Finding {
    kind: Warning.term_not_found,
    place: :term(term.name),
    words: term.name,
  })
}

fn hard_sentences(text: Str, place: Place) -> List<Finding<Warning>> {
  difficulty.sentences_in(text)
    .filter(sentence => sentence.is_hard())
    .map(sentence => Finding { kind: Warning.hard_sentence, place, words: sentence.text })
}
