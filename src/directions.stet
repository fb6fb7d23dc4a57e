// Checks that "2 days before" doesn't become "2 days after". No sign-off accepts that.
import ./assignment { Passage, Requirement }
import ./findings { Finding, Problem }
import ./text/gaps { Gap, gaps_in }

pub spec fn keeps_directions(requirements: [Requirement], passages: [Passage]) -> Bool {
  every it in requirements { keep_sides(gaps_in(it.quote), it.number, passages) }
}

spec fn keep_sides(gaps: [Gap], number: Int, passages: [Passage]) -> Bool {
  every gap in gaps { keeps_side(gap, number, passages) }
}

// If a linked passage has that length of time on the other side, one has it on the same side too.
// Where both wordings are doubtful, as "early" and "late" are, that's left to a warning.
spec fn keeps_side(gap: Gap, number: Int, passages: [Passage]) -> Bool {
  (any passage in passages {
    passage.covers.has(number) and any said in gaps_in(passage.text) {
      said.length == gap.length and said.is_before == gap.is_before
    }
  })
    or every passage in passages {
      not passage.covers.has(number) or every said in gaps_in(passage.text) {
        said.length != gap.length or not (said.is_certain or gap.is_certain)
      }
    }
}

// A passage, with the gaps that were found in it.
data PassageGaps { covers: List<Int>, gaps: List<Gap> }

pub fn problems(requirements: [Requirement], passages: [Passage]) -> List<Finding<Problem>> {
  claim result.is_empty() == keeps_directions(requirements, passages)

  all_asked = requirements.map(it => gaps_in(it.quote))
  if all_asked.all(it => it.is_empty()) { return [] }

  all_said = passages.map(it => PassageGaps { covers: it.covers, gaps: gaps_in(it.text) })
  var found = List<Finding<Problem>>()
  for at, Requirement { number, .. } in requirements {
    invariant found.is_empty() == every done in 0..at {
      keep_sides(all_asked[done], requirements[done].number, passages)
    }

    found += turned(all_asked[at], number, all_said)
  }

  found
}

spec fn describes(all_said: [PassageGaps], passages: [Passage]) -> Bool {
  all_said.size == passages.size and every at in 0..passages.size {
    all_said[at].covers == passages[at].covers
      and identical(all_said[at].gaps, gaps_in(passages[at].text))
  }
}

fn turned(asked: [Gap], number: Int, all_said: [PassageGaps]) -> List<Finding<Problem>> {
  claim every passages: List<Passage> {
    if describes(all_said, passages) { result.is_empty() == keep_sides(asked, number, passages) }
  }

  asked
    .filter(gap => is_turned(gap, number, all_said))
    .map(gap => Finding { kind: Problem.lost, place: :requirement(number), words: gap.words })
}

fn is_turned(gap: Gap, number: Int, all_said: [PassageGaps]) -> Bool {
  claim every passages: List<Passage> {
    if describes(all_said, passages) { result == not keeps_side(gap, number, passages) }
  }

  not all_said.any(said => said.covers.has(number) and said.gaps.any(it => is_same(it, gap)))
    and all_said.any(said => said.covers.has(number) and said.gaps.any(it => is_rival(it, gap)))
}

fn is_same(one: Gap, other: Gap) -> Bool {
  one.is_before == other.is_before and one.length == other.length
}

fn is_rival(one: Gap, other: Gap) -> Bool {
  (one.is_certain or other.is_certain) and one.length == other.length
}
