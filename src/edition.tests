// What may be published, when the original is one requirement that's marked whole.
import error
import ./assignment { Draft, Passage }

fn set_as(original: Text) -> Assignment {
  Assignment { original: Original { title: "Essay", text: original } }
}

fn drafted(original: Text, texts: [Text]) -> Assignment {
  var assignment = set_as(original)
  assignment.mark(original)
  assignment.rewrite(Draft { passages: texts.map(text => Passage { text, covers: [1] }) })
  assignment
}

fn is_published(original: Text, passage: Text) -> Bool {
  approve(drafted(original, [passage]), Moment.epoch()) is not none
}

test "a limit after a quantity stays with it" {
  (slides, articles) = ("Use 10 slides or fewer.", "Cite 8 journal articles or more.")
  expect not is_published(slides, each("Use 10 slides or more.", "Use 10 slides."))
  expect is_published(slides, each("Use at most 10 slides.", "Use 10 slides maximum."))
  expect set_as(slides).mark("Use 10 slides") fails error.Error { status: 409, .. }

  expect is_published(articles, "Cite at least eight journal articles.")
  expect not is_published(articles, "Cite 8 journal articles or fewer.")
  expect not is_published("Cite 8 academic sources or more.", "Cite 8 academic sources or fewer.")
  expect is_published("Score 40% or over.", "Score at least 40%.")
  expect not is_published("Score 40% or over.", "Score 40% or under.")
}
