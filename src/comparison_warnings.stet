// The differences between requirements and their passages that are often harmless.
import ./assignment { Passage, Requirement }
import ./comparison_rules { must_stay, needs_source }
import ./findings { Finding, Place, Warning }
import ./readings { Asked, Said }
import ./text/facts { Fact, Facts, Usage }

pub fn warnings(requirements: [Requirement], passages: [Passage]) -> List<Finding<Warning>> {
  (all_asked, all_said) = (requirements.map(it => Asked(it)), passages.map(it => Said(it)))
  var found = List<Finding<Warning>>()
  for asked in all_asked { found += at_requirement(asked, all_said) }
  for at, said in all_said { found += at_passage(:passage(at + 1), said, all_asked) }
  found
}

fn at_requirement(asked: Asked, all_said: [Said]) -> List<Finding<Warning>> {
  place: Place = :requirement(asked.number)
  covering = all_said.filter(said => said.covers.has(asked.number))
  warned(:word_dropped, place, dropped_words(asked, covering))
    + warned(:said_less, place, said_less(asked, covering))
    + warned(:unread_limit, place, unmatched_hints(asked.hints, covering.map(it => it.hints)))
    + warned(:reordered, place, first_swap(asked.facts, covering.flat_map(it => it.facts.keys())))
}

fn at_passage(place: Place, said: Said, all_asked: [Asked]) -> List<Finding<Warning>> {
  covered = all_asked.filter(asked => said.covers.has(asked.number))
  var found = warned(:word_added, place, added_words(said, covered))
    + warned(:unread_limit, place, unmatched_hints(said.hints, covered.map(it => it.hints)))

  // A passage could also swap one requirement's value with another's.
  if covered.size > 1 {
    found += warned(
      :reordered,
      place,
      first_swap(said.facts, covered.flat_map(it => it.facts.keys())),
    )
  }

  found
}

fn warned(kind: Warning, place: Place, all_words: [Text]) -> List<Finding<Warning>> {
  all_words.map(words => Finding { kind, place, words })
}

// Those such as "must" that may go, and have.
fn dropped_words(asked: Asked, covering: [Said]) -> List<Text> {
  asked.facts
    .filter((fact, _) => not must_stay(fact) and not asked.is_kept(fact, covering))
    .map((_, usage) => usage.words)
}

// Those such as "if" that may be added, and have been.
fn added_words(said: Said, covered: [Asked]) -> List<Text> {
  said.facts
    .filter((fact, _) => not needs_source(fact) and not said.has_source(fact, covered))
    .map((_, usage) => usage.words)
}

// The doubtful limits of one wording that none of the others has.
fn unmatched_hints(own: Set<Text>, others: [Set<Text>]) -> List<Text> {
  own.keys().filter(words => not others.any(hints => hints.has(words)))
}

// The words of each value, "both", "not" or "unless" that these passages have, but less often. The
// two ends of a range share their words, which are listed once.
fn said_less(asked: Asked, covering: [Said]) -> List<Text> {
  var found = Set<Text>()
  for fact, usage in asked.facts {
    if usage.times == 1 or fact is not :value(_, _) | :word(:both | :negation | :exception) {
      continue
    }

    times_said = covering.sum(said => said.facts.get(fact)?.times else 0)
    if 0 < times_said < usage.times { found.add(usage.words) }
  }

  found.into_list()
}

// The service can't tell which of two dates is the draft's and which the essay's, but it can see
// that they've changed places. This returns the first two values that have, as one finding's words.
fn first_swap(listed: Facts, others: [Fact]) -> List<Text> {
  order = Set.of(others)
  var last: (Int, Text)? = none
  for fact, Usage { words, .. } in listed {
    if fact is :word(_) { continue }
    position = order.position(fact) else continue
    if last is some((last_position, last_words)) and position < last_position {
      return ["{last_words}; {words}"]
    }

    last = (position, words)
  }

  []
}
