// Compares the marked requirements with the passages that replace them.
import ./assignment { Passage, Requirement, SignOffs }
import ./findings { Finding, Place, Problem, Warning }
import ./rewording { Signable, may_be_lost, may_be_made_up }
import ./text/facts { Fact, Facts, Reading, Usage, facts_in }
import ./text/hints { hints_in }

// Plain English says "Write" for "You must write", so some words may go.
pub fn must_stay(fact: Fact) -> Bool {
  claim result == (changes_the_work(fact) or fact is :word(:condition | :both))

  fact is not :word(:obligation | :advice | :choice | :each | :all_of | :deadline)
}

// It also says "If you're late" for "Late submissions", and "both poems" for "the poems".
pub fn needs_source(fact: Fact) -> Bool {
  claim result == changes_the_work(fact)

  must_stay(fact) and fact is not :word(:condition | :both)
}

// What a student would be misled by, if it were lost or added.
spec fn changes_the_work(fact: Fact) -> Bool {
  match fact {
    :value(_, _) => true
    :word(word) => word.is_limit
      or word is :exception | :negation | :only | :permission
      or word is :next | :last | :start_of | :middle_of | :end_of
  }
}

pub spec fn covers_all(requirements: [Requirement], passages: [Passage]) -> Bool {
  every requirement in requirements {
    any passage in passages { passage.covers.has(requirement.number) }
  }
}

pub spec fn loses_nothing(requirements: [Requirement], passages: [Passage]) -> Bool {
  every requirement in requirements { survives(requirement, passages) }
}

spec fn survives(requirement: Requirement, passages: [Passage]) -> Bool {
  every fact, _ in facts_in(requirement.quote) {
    if must_stay(fact) { is_said(fact, requirement.number, passages) }
  }
}

spec fn is_said(fact: Fact, number: Int, passages: [Passage]) -> Bool {
  any passage in passages {
    passage.covers.has(number) and facts_in(passage.text).has(fact)
  }
}

pub spec fn makes_nothing_up(requirements: [Requirement], passages: [Passage]) -> Bool {
  every passage in passages { is_faithful(passage, requirements) }
}

spec fn is_faithful(passage: Passage, requirements: [Requirement]) -> Bool {
  every fact, _ in facts_in(passage.text) {
    if needs_source(fact) { is_asked(fact, passage.covers, requirements) }
  }
}

spec fn is_asked(fact: Fact, numbers: [Int], requirements: [Requirement]) -> Bool {
  any requirement in requirements {
    numbers.has(requirement.number) and facts_in(requirement.quote).has(fact)
  }
}

// A sign-off makes no difference to other requirements, nor to a passage that has one of those too.
pub spec fn differs_only_where_signed(
  requirements: [Requirement],
  passages: [Passage],
  signed: SignOffs,
) -> Bool {
  (every it in requirements { signed.has(it.number) or survives(it, passages) })
    and every it in passages { is_signed(it, signed) or is_faithful(it, requirements) }
}

// Whatever is lost or made up is signed off, and is no more than a sign-off may let go.
pub spec fn differs_within_bounds(
  requirements: [Requirement],
  passages: [Passage],
  signed: SignOffs,
) -> Bool {
  (every it in requirements { loses_within_bounds(it, passages, signed) })
    and every it in passages { adds_within_bounds(it, requirements, signed) }
}

spec fn loses_within_bounds(
  requirement: Requirement,
  passages: [Passage],
  signed: SignOffs,
) -> Bool {
  opaque
  every fact: Fact {
    if is_lost(fact, requirement, passages) {
      signed.has(requirement.number) and may_be_lost(fact, requirement, passages)
    }
  }
}

spec fn adds_within_bounds(
  passage: Passage,
  requirements: [Requirement],
  signed: SignOffs,
) -> Bool {
  opaque
  every fact: Fact {
    if is_made_up(fact, passage, requirements) {
      is_signed(passage, signed) and may_be_made_up(fact, passage, requirements)
    }
  }
}

spec fn is_lost(fact: Fact, requirement: Requirement, passages: [Passage]) -> Bool {
  facts_in(requirement.quote).has(fact)
    and must_stay(fact)
    and not is_said(fact, requirement.number, passages)
}

spec fn is_made_up(fact: Fact, passage: Passage, requirements: [Requirement]) -> Bool {
  facts_in(passage.text).has(fact)
    and needs_source(fact)
    and not is_asked(fact, passage.covers, requirements)
}

pub spec fn is_signed(passage: Passage, signed: SignOffs) -> Bool {
  not passage.covers.is_empty() and every number in passage.covers { signed.has(number) }
}

// A requirement and a passage, once their texts have been read.
data Asked { number: Int, facts: Facts, hints: Set<Text> }
data Said { covers: List<Int>, facts: Facts, hints: Set<Text> }

fn Asked.new(requirement: Requirement) -> Asked {
  reading = Reading(requirement.quote)
  Asked { number: requirement.number, facts: reading.facts(), hints: hints_in(reading) }
}

fn Said.new(passage: Passage) -> Said {
  reading = Reading(passage.text)
  Said { covers: passage.covers, facts: reading.facts(), hints: hints_in(reading) }
}

fn Asked.is_kept(self, fact: Fact, all_said: [Said]) -> Bool {
  all_said.any(said => said.covers.has(@number) and said.facts.has(fact))
}

fn Said.has_source(self, fact: Fact, all_asked: [Asked]) -> Bool {
  all_asked.any(asked => @covers.has(asked.number) and asked.facts.has(fact))
}

// These include the ones that sign-offs accept.
pub fn problems(requirements: [Requirement], passages: [Passage]) -> List<Finding<Problem>> {
  claim result.is_empty()
    == (covers_all(requirements, passages)
      and loses_nothing(requirements, passages)
      and makes_nothing_up(requirements, passages))
  claim every signed: SignOffs {
    if are_accepted(result, signed) {
      covers_all(requirements, passages)
        and differs_within_bounds(requirements, passages, signed)
        and differs_only_where_signed(requirements, passages, signed)
    }
  }

  Differences { lost, made_up } = Differences(requirements, passages)
  prove every at, it in requirements { lost[at].is_empty() == survives(it, passages) }
  prove every at, it in passages { made_up[at].is_empty() == is_faithful(it, requirements) }
  found = uncovered(requirements, passages)
  prove every signed: SignOffs {
    if are_accepted(found, signed) { found.is_empty() }
  } by {
    prove if not found.is_empty() { not found[0].is_accepted(signed) }
  }

  if lost.all(it => it.is_empty()) and made_up.all(it => it.is_empty()) {
    prove every signed: SignOffs {
      every it in requirements { loses_within_bounds(it, passages, signed) }
    }

    prove every signed: SignOffs {
      every it in passages { adds_within_bounds(it, requirements, signed) }
    }

    return found
  }

  signable = Signable(requirements, passages)
  losses = lost_findings(requirements, lost, signable.lost)
  gains = made_up_findings(passages, made_up, signable.made_up)
  prove every signed: SignOffs {
    every at, it in requirements {
      if are_accepted(losses, signed) {
        loses_within_bounds(it, passages, signed)
          and (signed.has(it.number) or survives(it, passages))
      }
    }
  } by {
    prove if are_accepted(losses, signed) {
      every fact, _ in lost[at] { signable.lost[at].has(fact) and signed.has(it.number) }
    }

    unfold loses_within_bounds(it, passages, signed)
  }

  prove every signed: SignOffs {
    every at, it in passages {
      if are_accepted(gains, signed) {
        adds_within_bounds(it, requirements, signed)
          and (is_signed(it, signed) or is_faithful(it, requirements))
      }
    }
  } by {
    prove if are_accepted(gains, signed) {
      every fact, _ in made_up[at] { signable.made_up[at].has(fact) and is_signed(it, signed) }
    }

    unfold adds_within_bounds(it, requirements, signed)
  }

  prove every signed: SignOffs {
    are_accepted(found + losses + gains, signed)
      == (are_accepted(found, signed)
        and are_accepted(losses, signed)
        and are_accepted(gains, signed))
  }

  found + losses + gains
}

pub spec fn are_accepted(found: [Finding<Problem>], signed: SignOffs) -> Bool {
  every it in found { it.is_accepted(signed) }
}

fn uncovered(requirements: [Requirement], passages: [Passage]) -> List<Finding<Problem>> {
  claim result.is_empty() == covers_all(requirements, passages)
  claim every it in result { not it.can_sign_off() }

  requirements
    .filter(it => not passages.any(passage => passage.covers.has(it.number)))
    .map(it => Finding {
      kind: Problem.not_covered,
      place: :requirement(it.number),
      words: it.quote,
    })
}

// By each requirement's position, and by each passage's.
data Differences { lost: List<Facts>, made_up: List<Facts> }

fn Differences.new(requirements: [Requirement], passages: [Passage]) -> Differences {
  claim result.lost.size == requirements.size and result.made_up.size == passages.size
  claim every it in requirements { facts_in(it.quote) returns _ }
  claim every it in passages { facts_in(it.text) returns _ }
  claim every at, requirement in requirements {
    every fact: Fact {
      result.lost[at].has(fact) == is_lost(fact, requirement, passages)
    }
  }

  claim every at, passage in passages {
    every fact: Fact {
      result.made_up[at].has(fact) == is_made_up(fact, passage, requirements)
    }
  }

  all_asked = requirements.map(it => Asked(it))
  prove every i in 0..requirements.size { facts_in(requirements[i].quote) returns _ }
  prove every i in 0..requirements.size {
    all_asked[i].number == requirements[i].number
      and identical(all_asked[i].facts, facts_in(requirements[i].quote))
  }

  all_said = passages.map(it => Said(it))
  prove every i in 0..passages.size { facts_in(passages[i].text) returns _ }
  prove every i in 0..passages.size {
    all_said[i].covers == passages[i].covers
      and identical(all_said[i].facts, facts_in(passages[i].text))
  }

  Differences {
    lost: all_asked.map(asked => asked.lost_facts(all_said)),
    made_up: all_said.map(said => said.made_up_facts(all_asked)),
  }
}

fn lost_findings(
  requirements: [Requirement],
  lost: [Facts],
  signable: [Set<Fact>],
) -> List<Finding<Problem>> {
  require lost.size == requirements.size and signable.size == requirements.size
  claim result.is_empty() == every it in lost { it.is_empty() }
  claim every signed: SignOffs {
    are_accepted(result, signed) == every at, requirement in requirements {
      every fact, _ in lost[at] { signable[at].has(fact) and signed.has(requirement.number) }
    }
  }

  var found = List<Finding<Problem>>()
  for at, Requirement { number, .. } in requirements {
    found += findings_at(:requirement(number), :lost, lost[at], signable[at], [number])
  }

  found
}

fn made_up_findings(
  passages: [Passage],
  made_up: [Facts],
  signable: [Set<Fact>],
) -> List<Finding<Problem>> {
  require made_up.size == passages.size and signable.size == passages.size
  claim result.is_empty() == every it in made_up { it.is_empty() }
  claim every signed: SignOffs {
    are_accepted(result, signed) == every at, passage in passages {
      every fact, _ in made_up[at] { signable[at].has(fact) and is_signed(passage, signed) }
    }
  }

  var found = List<Finding<Problem>>()
  for at, passage in passages {
    found += findings_at(:passage(at + 1), :made_up, made_up[at], signable[at], passage.covers)
  }

  found
}

fn findings_at(
  place: Place,
  kind: Problem,
  found: Facts,
  signable: Set<Fact>,
  signers: [Int],
) -> List<Finding<Problem>> {
  claim every signed: SignOffs {
    are_accepted(result, signed) == every fact, _ in found {
      signable.has(fact)
        and not signers.is_empty()
        and every number in signers { signed.has(number) }
    }
  }

  found.map((fact, usage) => Finding {
    kind,
    place,
    words: usage.words,
    signers: if signable.has(fact) { signers } else { [] },
  })
}

fn Asked.lost_facts(self, all_said: [Said]) -> Facts {
  @facts.filter((fact, _) => must_stay(fact) and not @is_kept(fact, all_said))
}

fn Said.made_up_facts(self, all_asked: [Asked]) -> Facts {
  @facts.filter((fact, _) => needs_source(fact) and not @has_source(fact, all_asked))
}

// The differences that are often harmless.
pub fn warnings(requirements: [Requirement], passages: [Passage]) -> List<Finding<Warning>> {
  (all_asked, all_said) = (requirements.map(it => Asked(it)), passages.map(it => Said(it)))
  var found = List<Finding<Warning>>()
  for asked in all_asked {
    for fact, Usage { words, .. } in asked.facts {
      if not must_stay(fact) and not asked.is_kept(fact, all_said) {
        found.push(Finding { kind: :word_dropped, place: :requirement(asked.number), words })
      }
    }

    covering = all_said.filter(said => said.covers.has(asked.number))
    for words in asked.said_less(covering) {
      found.push(Finding { kind: :said_less, place: :requirement(asked.number), words })
    }

    for words in asked.hints {
      if covering.any(said => said.hints.has(words)) { continue }
      found.push(Finding { kind: :unread_limit, place: :requirement(asked.number), words })
    }

    if first_swap(asked.facts, covering.flat_map(said => said.facts.keys())) is some(words) {
      found.push(Finding { kind: :reordered, place: :requirement(asked.number), words })
    }
  }

  for at, said in all_said {
    for fact, Usage { words, .. } in said.facts {
      if not needs_source(fact) and not said.has_source(fact, all_asked) {
        found.push(Finding { kind: :word_added, place: :passage(at + 1), words })
      }
    }

    covered = all_asked.filter(asked => said.covers.has(asked.number))
    for words in said.hints {
      if covered.any(asked => asked.hints.has(words)) { continue }
      found.push(Finding { kind: :unread_limit, place: :passage(at + 1), words })
    }

    // A passage could also swap one requirement's value with another's.
    if covered.size > 1
        and first_swap(said.facts, covered.flat_map(asked => asked.facts.keys())) is some(words) {
      found.push(Finding { kind: :reordered, place: :passage(at + 1), words })
    }
  }

  found
}

// The words of each value, "both", "not" or "unless" that these passages have, but less often. The
// two ends of a range share their words, which are listed once.
fn Asked.said_less(self, covering: [Said]) -> Set<Text> {
  var found = Set<Text>()
  for fact, usage in @facts {
    if usage.times == 1 or fact is not :value(_, _) | :word(:both | :negation | :exception) {
      continue
    }

    times_said = covering.sum(said => said.facts.get(fact)?.times else 0)
    if 0 < times_said < usage.times { found.add(usage.words) }
  }

  found
}

// The service can't tell which of two dates is the draft's and which the essay's, but it can see
// that they've changed places. This returns the first two values that have.
fn first_swap(listed: Facts, others: [Fact]) -> Text? {
  order = Set.of(others)
  var last: (Int, Text)? = none
  for fact, Usage { words, .. } in listed {
    if fact is :word(_) { continue }
    position = order.position(fact) else continue
    if last is some((last_position, last_words)) and position < last_position {
      return "{last_words}; {words}"
    }

    last = (position, words)
  }

  none
}
