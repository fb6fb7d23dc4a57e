// What passages owe to the requirements that they replace. comparison.stet is proved to find a
// problem just where one of these rules is broken.
import ./assignment { Passage, Requirement, SignOffs }
import ./findings { Finding, Problem }
import ./rewording { may_be_lost, may_be_made_up }
import ./text/facts { Fact, facts_in }

// Plain English says "Write" for "You must write", so some words may go.
pub fn must_stay(fact: Fact) -> Bool {
  claim result == (changes_the_work(fact) or fact is :word(:condition | :both))

  fact is not :word(:obligation | :advice | :choice | :each | :all_of | :deadline)
}

// It also says "If you're late" for "Late submissions", and "both poems" for "the poems".
pub fn needs_source(fact: Fact) -> Bool {
  claim result == changes_the_work(fact)

  must_stay(fact) and fact is not :word(:condition | :both)
}

// What a student would be misled by, if it were lost or added.
spec fn changes_the_work(fact: Fact) -> Bool {
  match fact {
    :value(_, _) => true
    :word(word) => word.is_limit
      or word is :exception | :negation | :only | :permission
      or word is :next | :last | :start_of | :middle_of | :end_of
  }
}

pub spec fn covers_all(requirements: [Requirement], passages: [Passage]) -> Bool {
  every requirement in requirements {
    any passage in passages { passage.covers.has(requirement.number) }
  }
}

pub spec fn loses_nothing(requirements: [Requirement], passages: [Passage]) -> Bool {
  every requirement in requirements { survives(requirement, passages) }
}

pub spec fn survives(requirement: Requirement, passages: [Passage]) -> Bool {
  every fact, _ in facts_in(requirement.quote) {
    if must_stay(fact) { is_said(fact, requirement.number, passages) }
  }
}

spec fn is_said(fact: Fact, number: Int, passages: [Passage]) -> Bool {
  any passage in passages {
    passage.covers.has(number) and facts_in(passage.text).has(fact)
  }
}

pub spec fn makes_nothing_up(requirements: [Requirement], passages: [Passage]) -> Bool {
  every passage in passages { has_sources(passage, requirements) }
}

pub spec fn has_sources(passage: Passage, requirements: [Requirement]) -> Bool {
  every fact, _ in facts_in(passage.text) {
    if needs_source(fact) { is_asked(fact, passage.covers, requirements) }
  }
}

spec fn is_asked(fact: Fact, numbers: [Int], requirements: [Requirement]) -> Bool {
  any requirement in requirements {
    numbers.has(requirement.number) and facts_in(requirement.quote).has(fact)
  }
}

// A sign-off makes no difference to other requirements, nor to a passage that has one of those too.
pub spec fn differs_only_where_signed(
  requirements: [Requirement],
  passages: [Passage],
  signed: SignOffs,
) -> Bool {
  (every it in requirements { signed.has(it.number) or survives(it, passages) })
    and every it in passages { is_signed(it, signed) or has_sources(it, requirements) }
}

// Whatever is lost or made up is signed off, and is no more than a sign-off may let go.
pub spec fn differs_within_bounds(
  requirements: [Requirement],
  passages: [Passage],
  signed: SignOffs,
) -> Bool {
  (every it in requirements { loses_within_bounds(it, passages, signed) })
    and every it in passages { adds_within_bounds(it, requirements, signed) }
}

pub spec fn loses_within_bounds(
  requirement: Requirement,
  passages: [Passage],
  signed: SignOffs,
) -> Bool {
  opaque
  every fact: Fact {
    if is_lost(fact, requirement, passages) {
      signed.has(requirement.number) and may_be_lost(fact, requirement, passages)
    }
  }
}

pub spec fn adds_within_bounds(
  passage: Passage,
  requirements: [Requirement],
  signed: SignOffs,
) -> Bool {
  opaque
  every fact: Fact {
    if is_made_up(fact, passage, requirements) {
      is_signed(passage, signed) and may_be_made_up(fact, passage, requirements)
    }
  }
}

pub spec fn is_lost(fact: Fact, requirement: Requirement, passages: [Passage]) -> Bool {
  facts_in(requirement.quote).has(fact)
    and must_stay(fact)
    and not is_said(fact, requirement.number, passages)
}

pub spec fn is_made_up(fact: Fact, passage: Passage, requirements: [Requirement]) -> Bool {
  facts_in(passage.text).has(fact)
    and needs_source(fact)
    and not is_asked(fact, passage.covers, requirements)
}

pub spec fn is_signed(passage: Passage, signed: SignOffs) -> Bool {
  not passage.covers.is_empty() and every number in passage.covers { signed.has(number) }
}

pub spec fn are_accepted(found: [Finding<Problem>], signed: SignOffs) -> Bool {
  every it in found { it.is_accepted(signed) }
}
