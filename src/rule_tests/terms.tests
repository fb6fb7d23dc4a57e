// A listed term is explained before it's used, however it's spelled there.
import ../assignment { Assignment, Term }
import ../edition { approve }
import ../review { Review }
import ../verdicts { findings_in, reworded }

test "an ending or a hyphen doesn't hide a term" {
  var assignment = reworded("Present it neatly.", "Check the formatting with your coauthor.")
  for name in ["format", "co-author"] { assignment.list_term(Term { name }) }
  expect findings_in(assignment) == ["no_explanation: format", "no_explanation: co author"]
  expect approve(assignment, Moment.epoch()) is none

  assignment.list_term(Term { name: "format", explanation: "How it looks." })
  assignment.list_term(Term { name: "co-author", explanation: "Who writes with you." })
  expect approve(assignment, Moment.epoch()) is some(edition)
    and edition.blocks.map(block => block.wording()) == [
      "Essay",
      "format: How it looks.",
      "co-author: Who writes with you.",
      "Check the formatting with your coauthor.",
    ]
}

fn with_terms(original: Text, passage: Text, names: [Text]) -> Assignment {
  var assignment = reworded(original, passage)
  for name in names { assignment.list_term(Term { name, explanation: "Hard." }) }
  assignment
}

// What a student reads after the title, or none if it's held back.
fn edition_of(assignment: Assignment) -> List<Text>? {
  (try approve(assignment, Moment.epoch())).blocks[1..].map(block => block.wording())
}

test "an accent or a final full stop doesn't hide a term" {
  (name, original, passage) = each(
    ("et al.", "Use et al. for long lists of names.", "Write et al for the other names."),
    ("précis", "Write a précis.", "Write a precis."),
    ("precis", "Write a précis.", "Write a précis."),
  )
  var assignment = with_terms(original, passage, [name])
  expect edition_of(assignment) is some(read) and read == ["{name}: Hard.", "{passage}"]

  assignment.terms[0].explanation = none
  expect edition_of(assignment) is none
  expect Review(assignment).problems.map(it => it.kind) == [:no_explanation]
}

test "a term with a short form in brackets is found by either part" {
  (original, name) = ("Report the standard deviation (SD).", "standard deviation (SD)")
  passage = each("Give the standard deviation.", "Give the SD.")
  expect edition_of(with_terms(original, passage, [name])) is some(read)
    and read == ["{name}: Hard.", "{passage}"]
  expect edition_of(with_terms(original, "Give the SD.", [name, "SD"])) is some(short)
    and short == ["SD: Hard.", "Give the SD."]
}
