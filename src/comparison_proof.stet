// Why a draft keeps to the rules for sign-offs, if they accept all that `problems` finds in it.
part of comparison

spec fn lists_losses(lost: [Facts], requirements: [Requirement], passages: [Passage]) -> Bool {
  lost.size == requirements.size and every at, requirement in requirements {
    every fact: Fact { lost[at].has(fact) == is_lost(fact, requirement, passages) }
  }
}

spec fn lists_gains(made_up: [Facts], requirements: [Requirement], passages: [Passage]) -> Bool {
  made_up.size == passages.size and every at, passage in passages {
    every fact: Fact {
      made_up[at].has(fact) == is_made_up(fact, passage, requirements)
    }
  }
}

proof fn none_is_accepted(found: [Finding<Problem>]) {
  require every it in found { not it.can_sign_off() }
  claim every signed: SignOffs {
    if are_accepted(found, signed) { found.is_empty() }
  }
}

proof fn no_difference_is_bounded(
  requirements: [Requirement],
  passages: [Passage],
  lost: [Facts],
  made_up: [Facts],
) {
  require lists_losses(lost, requirements, passages), every it in lost { it.is_empty() }
  require lists_gains(made_up, requirements, passages), every it in made_up { it.is_empty() }
  claim every signed: SignOffs {
    every it in requirements { loses_within_bounds(it, passages, signed) }
  }

  claim every signed: SignOffs {
    every it in passages { adds_within_bounds(it, requirements, signed) }
  }
}

proof fn accepted_losses_are_bounded(
  requirements: [Requirement],
  passages: [Passage],
  lost: [Facts],
  signable: [Set<Fact>],
  found: [Finding<Problem>],
) {
  require lists_losses(lost, requirements, passages), signable.size == requirements.size
  require every at, it in requirements { lost[at].is_empty() == survives(it, passages) }
  require every at, it in requirements {
    every fact in signable[at] { may_be_lost(fact, it, passages) }
  }

  require every signed: SignOffs {
    are_accepted(found, signed) == every at, it in requirements {
      every fact, _ in lost[at] { signable[at].has(fact) and signed.has(it.number) }
    }
  }

  claim every signed: SignOffs {
    every at, it in requirements {
      if are_accepted(found, signed) {
        loses_within_bounds(it, passages, signed)
          and (signed.has(it.number) or survives(it, passages))
      }
    }
  } by {
    prove if are_accepted(found, signed) {
      every fact, _ in lost[at] { signable[at].has(fact) and signed.has(it.number) }
    }

    unfold loses_within_bounds(it, passages, signed)
  }
}

proof fn accepted_gains_are_bounded(
  requirements: [Requirement],
  passages: [Passage],
  made_up: [Facts],
  signable: [Set<Fact>],
  found: [Finding<Problem>],
) {
  require lists_gains(made_up, requirements, passages), signable.size == passages.size
  require every at, it in passages { made_up[at].is_empty() == has_sources(it, requirements) }
  require every at, it in passages {
    every fact in signable[at] { may_be_made_up(fact, it, requirements) }
  }

  require every signed: SignOffs {
    are_accepted(found, signed) == every at, it in passages {
      every fact, _ in made_up[at] { signable[at].has(fact) and is_signed(it, signed) }
    }
  }

  claim every signed: SignOffs {
    every at, it in passages {
      if are_accepted(found, signed) {
        adds_within_bounds(it, requirements, signed)
          and (is_signed(it, signed) or has_sources(it, requirements))
      }
    }
  } by {
    prove if are_accepted(found, signed) {
      every fact, _ in made_up[at] { signable[at].has(fact) and is_signed(it, signed) }
    }

    unfold adds_within_bounds(it, requirements, signed)
  }
}

proof fn each_part_is_accepted(
  first: List<Finding<Problem>>,
  second: List<Finding<Problem>>,
  third: List<Finding<Problem>>,
) {
  claim every signed: SignOffs {
    are_accepted(first + second + third, signed)
      == (are_accepted(first, signed)
        and are_accepted(second, signed)
        and are_accepted(third, signed))
  }
}
