// The explanations that an approved edition gives for one requirement, as its terms change.
// rule_tests/ has the tests of what may be approved.
import ./assignment { Draft, Passage }
import ./verdicts { set_as }

// Its second requirement uses a term that's explained at the first, where only a form of it stands.
fn cited(second: Text) -> Assignment {
  var assignment = set_as("Add citations. Check them.")
  for quote in ["Add citations.", "Check them."] { assignment.mark(quote) }
  assignment.list_term(Term { name: "cite", explanation: "To name a book.", forms: ["citation"] })
  assignment.rewrite(Draft {
    passages: [
      Passage { text: "Add citations.", covers: [1] },
      Passage { text: second, covers: [2] },
    ],
  })

  assignment
}

fn published(assignment: Assignment, keeps_terms: Bool) -> Edition {
  edition = approve(assignment, Moment.epoch()) else panic("it was held back")
  if keeps_terms { edition } else { Edition { ..edition, terms: none } }
}

fn explanations(edition: Edition, number: Int, now: Assignment) -> List<Text> {
  expect edition.stands_for(now)
  blocks = edition.excerpt(number, now.terms) else panic("there's no such requirement")
  blocks.filter_map(block => if block is :explanation(it) { it.text } else { none })
}

test "one requirement gets its explanations as they were approved, by a term's name or a form" {
  var assignment = cited(each("Check what you cite.", "Check the citations."))
  edition = published(assignment, keeps_terms: each(true, false))
  expect explanations(edition, 2, assignment) == ["To name a book."]
  expect edition.excerpt(each(-1, 0, 3), assignment.terms) is none

  assignment.list_term(Term { name: "Cite", explanation: "Not approved." })
  expect explanations(edition, 2, assignment) == ["To name a book."]
}

test "one requirement keeps an explanation whose term is unlisted" {
  (second, keeps_terms) = each(
    ("Check the citations.", true),
    ("Check what you cite.", true),
    ("Check what you cite.", false),
  )
  var assignment = cited(second)
  edition = published(assignment, keeps_terms)
  assignment.unlist_term("cite")
  expect explanations(edition, each(1, 2), assignment) == ["To name a book."]
}

test "a form that's listed after the approval is explained first in one requirement too" {
  var assignment = cited("Check the references.")
  edition = published(assignment, keeps_terms: each(true, false))
  expect explanations(edition, 2, assignment) == []

  assignment.list_term(Term { name: "cite", forms: ["reference"] })
  expect explanations(edition, 2, assignment) == ["To name a book."]
}
