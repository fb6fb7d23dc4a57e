// Checks that an edition's title and explanations bring in no values of their own.
import ./assignment { Original }
import ./comparison_rules { needs_source }
import ./findings { Finding, Place, Problem, Warning }
import ./layout { Block }
import ./sources
import ./text/facts { Fact, facts_in, has_value, values_in }
import ./text/values { Value }

pub spec fn adds_nothing(original: Original, blocks: [Block]) -> Bool {
  every block in blocks { is_fair(block, original) }
}

spec fn is_fair(block: Block, original: Original) -> Bool {
  match block {
    :title(heading) => is_fair_title(heading.text, original.title)
    :explanation(it) => sets_no_work(it.term, sources.stated(original))
      and sets_no_work(it.text, sources.stated(original))
    :passage(_) => true
  }
}

pub spec fn is_fair_title(title: Str, original_title: Str) -> Bool {
  every fact, _ in facts_in(title) {
    if needs_source(fact) { facts_in(original_title).has(fact) }
  }
}

pub spec fn sets_no_work(text: Str, original_text: Str) -> Bool {
  every fact, _ in facts_in(text) {
    if fact is :value(value, _) and value.sets_work() { has_value(facts_in(original_text), value) }
  }
}

pub fn problems(original: Original, blocks: [Block]) -> List<Finding<Problem>> {
  claim result.is_empty() == adds_nothing(original, blocks)

  known = values_in(facts_in(sources.stated(original)))
  var found = List<Finding<Problem>>()
  for at, block in blocks {
    invariant found.is_empty() == every done in 0..at { is_fair(blocks[done], original) }

    extra = match block {
      :title(heading) => made_up(:title, new_in_title(heading.text, original.title))
      :explanation(it) =>
        made_up(:term(it.term), new_measures(it.term, known) + new_measures(it.text, known))
      :passage(_) => []
    }

    prove extra.is_empty() == is_fair(block, original)
    found += extra
  }

  found
}

fn made_up(place: Place, all_words: [Text]) -> List<Finding<Problem>> {
  all_words.map(words => Finding { kind: Problem.made_up, place, words })
}

fn new_in_title(title: Str, original_title: Str) -> List<Text> {
  claim result.is_empty() == is_fair_title(title, original_title)

  known = facts_in(original_title)
  facts_in(title)
    .filter((fact, _) => needs_source(fact) and not known.has(fact))
    .values()
    .map(it => it.words)
}

fn new_measures(text: Str, known: Set<Value>) -> List<Text> {
  claim result.is_empty() == every fact, _ in facts_in(text) { not is_new_measure(fact, known) }

  facts_in(text).filter((fact, _) => is_new_measure(fact, known)).values().map(it => it.words)
}

// An explanation may count ("two ideas"), but mustn't bring in a deadline or a length of its own.
fn is_new_measure(fact: Fact, known: Set<Value>) -> Bool {
  fact is :value(value, _) and value.sets_work() and not known.has(value)
}

// Any other new number in an explanation, or a value that has a new limit there. That may be fair,
// as when "late" is explained as "after 3 May".
pub fn warnings(original: Original, blocks: [Block]) -> List<Finding<Warning>> {
  stated = facts_in(sources.stated(original))
  known = values_in(stated)
  var found = List<Finding<Warning>>()
  for block in blocks {
    :explanation(it) = block else continue
    for text in [it.term, it.text] {
      for fact, usage in facts_in(text) {
        if fact is :word(_) or stated.has(fact) or is_new_measure(fact, known) { continue }
        found.push(Finding { kind: :word_added, place: :term(it.term), words: usage.words })
      }
    }
  }

  found
}
