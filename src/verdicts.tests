// What comes of a rewording, when the original is one requirement that's marked whole.
import error
import ./assignment { Assignment, Draft, Original, Passage }
import ./edition { approve }
import ./review
import ./text/bounds
import ./text/facts { Fact, Reading }
import ./text/hints { hints_in }

// `needs_sign_off` is held back until it's signed off, and `refused` is held back even then.
pub type Verdict = clean | warned | needs_sign_off | refused

pub fn drafted(original: Text, passage: Text) -> Assignment {
  var assignment = Assignment { original: Original { title: "Essay", text: original } }
  assignment.mark(original)
  assignment.rewrite(Draft { passages: linked(passage) })
  assignment
}

pub fn verdict(original: Text, passage: Text) -> Verdict {
  var assignment = drafted(original, passage)
  if approve(assignment, Moment.epoch()) is some(published) {
    return if review.warnings(assignment, published.blocks).is_empty() { :clean } else { :warned }
  }

  assignment.sign_off(1, assignment.revision, "It means the same.")
  if approve(assignment, Moment.epoch()) is none { :refused } else { :needs_sign_off }
}

pub fn can_quote(original: Text, quote: Text) -> Bool {
  var assignment = Assignment { original: Original { title: "Essay", text: original } }
  assignment.mark(quote) catch error.Error { status: 409, .. } { return false }
  true
}

// All that a review or a sign-off goes by.
pub data Meaning { facts: List<Fact>, hints: Set<Text>, for_sign_offs: Map<Fact, Set<Fact>> }

pub fn meaning(text: Str) -> Meaning {
  reading = Reading(text)
  Meaning {
    facts: reading.mentions.map(it => it.fact),
    hints: hints_in(reading),
    for_sign_offs: bounds.meanings(reading),
  }
}

// The only passage of a draft, which is linked to requirement 1.
pub fn linked(text: Text) -> List<Passage> { [Passage { text, covers: [1] }] }
