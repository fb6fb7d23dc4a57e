// Checks that an edition's title and explanations bring in no values of their own.
import ./assignment { Original }
import ./comparison { needs_source }
import ./findings { Finding, Place, Problem, Warning }
import ./layout { Block }
import ./text/facts { Fact, Facts, facts_in }
import ./text/values { Value }

pub fn problems(original: Original, blocks: [Block]) -> List<Finding<Problem>> {
  known = values_in(facts_in(original.text))
  blocks.flat_map(block => match block {
    :title(heading) => made_up(:title, new_in_title(heading.text, original.title))
    :explanation(it) =>
      made_up(:term(it.term), new_measures(it.term, known) + new_measures(it.text, known))
    :passage(_) => []
  })
}

fn made_up(place: Place, all_words: [Text]) -> List<Finding<Problem>> {
  all_words.map(words => Finding { kind: Problem.made_up, place, words })
}

fn new_in_title(title: Str, original_title: Str) -> List<Text> {
  known = facts_in(original_title)
  facts_in(title)
    .filter((fact, _) => needs_source(fact) and not known.has(fact))
    .values()
    .map(it => it.words)
}

fn new_measures(text: Str, known: Set<Value>) -> List<Text> {
  facts_in(text).filter((fact, _) => is_new_measure(fact, known)).values().map(it => it.words)
}

// An explanation may count ("two ideas"), but mustn't bring in a deadline or a length of its own.
fn is_new_measure(fact: Fact, known: Set<Value>) -> Bool {
  fact is :value(value, _) and value.sets_work() and not known.has(value)
}

fn values_in(facts: Facts) -> Set<Value> {
  Set.of(facts.keys().filter_map(fact => if fact is :value(value, _) { value } else { none }))
}

// Any other new number in an explanation, or a value that has a new limit there. That may be fair,
// as when "late" is explained as "after 3 May".
pub fn warnings(original: Original, blocks: [Block]) -> List<Finding<Warning>> {
  stated = facts_in(original.text)
  known = values_in(stated)
  var found = List<Finding<Warning>>()
  for block in blocks {
    :explanation(it) = block else continue
    for text in [it.term, it.text] {
      for fact, usage in facts_in(text) {
        if fact is :word(_) or stated.has(fact) or is_new_measure(fact, known) { continue }
        found.push(Finding { kind: :word_added, place: :term(it.term), words: usage.words })
      }
    }
  }

  found
}
