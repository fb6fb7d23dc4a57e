// Finds what passages lose from the marked requirements, or make up.
part comparison_proof

import ./assignment { Passage, Requirement, SignOffs }
import ./comparison_rules {
  adds_within_bounds, are_accepted, covers_all, differs_only_where_signed, differs_within_bounds,
  has_sources, is_lost, is_made_up, is_signed, loses_nothing, loses_within_bounds, makes_nothing_up,
  must_stay, needs_source, survives,
}
import ./findings { Finding, Place, Problem }
import ./readings { Asked, Said }
import ./rewording { Signable, may_be_lost, may_be_made_up }
import ./text/facts { Fact, Facts, facts_in }

// These include the ones that sign-offs accept.
pub fn problems(requirements: [Requirement], passages: [Passage]) -> List<Finding<Problem>> {
  claim result.is_empty()
    == (covers_all(requirements, passages)
      and loses_nothing(requirements, passages)
      and makes_nothing_up(requirements, passages))
  claim every signed: SignOffs {
    if are_accepted(result, signed) {
      covers_all(requirements, passages)
        and differs_within_bounds(requirements, passages, signed)
        and differs_only_where_signed(requirements, passages, signed)
    }
  }

  Differences { lost, made_up } = Differences(requirements, passages)
  prove every at, it in requirements { lost[at].is_empty() == survives(it, passages) }
  prove every at, it in passages { made_up[at].is_empty() == has_sources(it, requirements) }
  found = uncovered(requirements, passages)
  proof none_is_accepted(found)
  if lost.all(it => it.is_empty()) and made_up.all(it => it.is_empty()) {
    proof no_difference_is_bounded(requirements, passages, lost, made_up)
    return found
  }

  signable = Signable(requirements, passages)
  losses = lost_findings(requirements, lost, signable.lost)
  gains = made_up_findings(passages, made_up, signable.made_up)
  proof accepted_losses_are_bounded(requirements, passages, lost, signable.lost, losses)
  proof accepted_gains_are_bounded(requirements, passages, made_up, signable.made_up, gains)
  proof each_part_is_accepted(found, losses, gains)
  found + losses + gains
}

fn uncovered(requirements: [Requirement], passages: [Passage]) -> List<Finding<Problem>> {
  claim result.is_empty() == covers_all(requirements, passages)
  claim every it in result { not it.can_sign_off() }

  requirements
    .filter(it => not passages.any(passage => passage.covers.has(it.number)))
    .map(it => Finding {
      kind: Problem.not_covered,
      place: :requirement(it.number),
      words: it.quote,
    })
}

// By each requirement's position, and by each passage's.
data Differences { lost: List<Facts>, made_up: List<Facts> }

fn Differences.new(requirements: [Requirement], passages: [Passage]) -> Differences {
  claim result.lost.size == requirements.size and result.made_up.size == passages.size
  claim every it in requirements { facts_in(it.quote) returns _ }
  claim every it in passages { facts_in(it.text) returns _ }
  claim every at, requirement in requirements {
    every fact: Fact {
      result.lost[at].has(fact) == is_lost(fact, requirement, passages)
    }
  }

  claim every at, passage in passages {
    every fact: Fact {
      result.made_up[at].has(fact) == is_made_up(fact, passage, requirements)
    }
  }

  all_asked = requirements.map(it => Asked(it))
  prove every i in 0..requirements.size { facts_in(requirements[i].quote) returns _ }
  prove every i in 0..requirements.size {
    all_asked[i].number == requirements[i].number
      and identical(all_asked[i].facts, facts_in(requirements[i].quote))
  }

  all_said = passages.map(it => Said(it))
  prove every i in 0..passages.size { facts_in(passages[i].text) returns _ }
  prove every i in 0..passages.size {
    all_said[i].covers == passages[i].covers
      and identical(all_said[i].facts, facts_in(passages[i].text))
  }

  Differences {
    lost: all_asked.map(asked => lost_facts(asked, all_said)),
    made_up: all_said.map(said => made_up_facts(said, all_asked)),
  }
}

fn lost_findings(
  requirements: [Requirement],
  lost: [Facts],
  signable: [Set<Fact>],
) -> List<Finding<Problem>> {
  require lost.size == requirements.size and signable.size == requirements.size
  claim result.is_empty() == every it in lost { it.is_empty() }
  claim every signed: SignOffs {
    are_accepted(result, signed) == every at, requirement in requirements {
      every fact, _ in lost[at] { signable[at].has(fact) and signed.has(requirement.number) }
    }
  }

  var found = List<Finding<Problem>>()
  for at, Requirement { number, .. } in requirements {
    found += findings_at(:requirement(number), :lost, lost[at], signable[at], [number])
  }

  found
}

fn made_up_findings(
  passages: [Passage],
  made_up: [Facts],
  signable: [Set<Fact>],
) -> List<Finding<Problem>> {
  require made_up.size == passages.size and signable.size == passages.size
  claim result.is_empty() == every it in made_up { it.is_empty() }
  claim every signed: SignOffs {
    are_accepted(result, signed) == every at, passage in passages {
      every fact, _ in made_up[at] { signable[at].has(fact) and is_signed(passage, signed) }
    }
  }

  var found = List<Finding<Problem>>()
  for at, passage in passages {
    found += findings_at(:passage(at + 1), :made_up, made_up[at], signable[at], passage.covers)
  }

  found
}

fn findings_at(
  place: Place,
  kind: Problem,
  found: Facts,
  signable: Set<Fact>,
  signers: [Int],
) -> List<Finding<Problem>> {
  claim every signed: SignOffs {
    are_accepted(result, signed) == every fact, _ in found {
      signable.has(fact)
        and not signers.is_empty()
        and every number in signers { signed.has(number) }
    }
  }

  found.map((fact, usage) => Finding {
    kind,
    place,
    words: usage.words,
    signers: if signable.has(fact) { signers } else { [] },
  })
}

fn lost_facts(asked: Asked, all_said: [Said]) -> Facts {
  asked.facts.filter((fact, _) => must_stay(fact) and not asked.is_kept(fact, all_said))
}

fn made_up_facts(said: Said, all_asked: [Asked]) -> Facts {
  said.facts.filter((fact, _) => needs_source(fact) and not said.has_source(fact, all_asked))
}
