// Decides whether an assignment's draft may be published, and says what stands in its way.
import ./additions
import ./assignment { Assignment, Original, Term }
import ./comparison { covers_all, loses_nothing, makes_nothing_up }
import ./findings { Finding, Place, Problem, Warning }
import ./layout { Block, explains_first, finder_for, passages_in }
import ./text/difficulty
import ./text/facts { facts_in }
import ./text/quotes { Quotable }
import ./text/terms { key }

// `blocks` is what students would read.
pub data Review { blocks: List<Block>, problems: List<Finding<Problem>> }

pub fn Review.new(assignment: Assignment) -> Review {
  spec requirements = assignment.original.requirements
  spec passages = assignment.draft.passages
  claim passages_in(result.blocks) == passages
  claim if result.problems.is_empty() {
    covers_all(requirements, passages)
      and loses_nothing(requirements, passages)
      and makes_nothing_up(requirements, passages)
      and explains_first(result.blocks, finder_for(assignment.terms))
  }

  Assignment { original, draft, terms: listed, .. } = assignment
  title = draft.title else original.title
  blocks = layout.lay_out(title, draft.passages, listed)
  problems = marking_problems(original)
    + comparison.problems(original.requirements, draft.passages)
    + additions.problems(original, blocks)
    + term_problems(listed, title, blocks)
  Review { blocks, problems }
}

fn marking_problems(original: Original) -> List<Finding<Problem>> {
  if original.requirements.is_empty() {
    return [Finding { kind: :nothing_marked, place: :original }]
  }

  source = Quotable(original.text)
  original.requirements.filter(it => not source.has(it.quote)).map(it => Finding {
    kind: Problem.outdated_quote,
    place: :requirement(it.number),
    words: it.quote,
  })
}

fn term_problems(listed: [Term], title: Str, blocks: [Block]) -> List<Finding<Problem>> {
  claim result.is_empty() == explains_first(blocks, finder_for(listed))

  finder = finder_for(listed)
  in_title = finder.terms_in(title)
  unexplained = listed.filter(term => term.explanation is none).map(term => key(term.name))
  layout.used_too_soon(blocks, finder).keys().map(term => {
    kind: Problem = if in_title.has(term) {
      :term_in_title
    } else if unexplained.has(term) {
      :no_explanation
    } else {
      :circular
    }

    Finding { kind, place: :term(term), words: term }
  })
}

pub fn warnings(assignment: Assignment, blocks: [Block]) -> List<Finding<Warning>> {
  Assignment { original, draft, .. } = assignment
  var found = unmarked(original)
    + comparison.warnings(original.requirements, draft.passages)
    + additions.warnings(original, blocks)
  for at, passage in draft.passages { found.append(hard_sentences(passage.text, :passage(at + 1))) }
  for block in blocks {
    if block is :explanation(it) { found.append(hard_sentences(it.text, :term(it.term))) }
  }

  found
}

// Signs of a requirement that the lecturer forgot to mark.
fn unmarked(original: Original) -> List<Finding<Warning>> {
  marked = Set.of(original.requirements.flat_map(it => facts_in(it.quote).keys()))
  facts_in(original.text)
    .filter(
      (fact, _) => (comparison.must_stay(fact) or fact is :word(:obligation))
        and not marked.has(fact)
    )
    .map((_, usage) => Finding { kind: Warning.unmarked, place: :original, words: usage.words })
}

fn hard_sentences(text: Str, place: Place) -> List<Finding<Warning>> {
  difficulty.sentences_in(text)
    .filter(sentence => sentence.is_hard())
    .map(sentence => Finding { kind: Warning.hard_sentence, place, words: sentence.text })
}
