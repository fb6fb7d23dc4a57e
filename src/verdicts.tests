// The helpers for tests that draft an assignment and review it, with no server. college.tests has
// those for scenes.
import error
import ./assignment { Assignment, Draft, Original, Passage, Requirement }
import ./edition { approve }
import ./review { Review }
import ./text/bounds
import ./text/facts { Fact, Reading }
import ./text/hints { hints_in }

pub fn set_as(text: Text, title: Text = "Essay") -> Assignment {
  Assignment { original: Original { title, text } }
}

// An assignment that has just these requirements.
pub fn drafted(quotes: [Text], passages: List<Passage>) -> Assignment {
  var assignment = set_as(quotes.join(" "))
  for quote in quotes { assignment.mark(quote) }
  assignment.rewrite(Draft { passages })
  assignment
}

// One passage, which is linked to requirement 1.
pub fn linked(text: Text) -> List<Passage> { [Passage { text, covers: [1] }] }

// An assignment whose original is one requirement that's marked whole, with one passage for it.
pub fn reworded(original: Text, passage: Text) -> Assignment {
  drafted([original], linked(passage))
}

pub fn can_approve(assignment: Assignment) -> Bool {
  approve(assignment, Moment.epoch()) is not none
}

pub fn can_publish(original: Text, passage: Text) -> Bool {
  can_approve(reworded(original, passage))
}

pub fn can_quote(original: Text, quote: Text) -> Bool {
  var assignment = set_as(original)
  assignment.mark(quote) catch error.Error { status: 409, .. } { return false }
  true
}

// `needs_sign_off` is held back until it's signed off, and `refused` is held back even then.
pub type Verdict = clean | warned | needs_sign_off | refused

pub fn verdict(original: Text, passage: Text) -> Verdict {
  var assignment = reworded(original, passage)
  if approve(assignment, Moment.epoch()) is some(published) {
    return if review.warnings(assignment, published.blocks).is_empty() { :clean } else { :warned }
  }

  assignment.sign_off(1, assignment.revision, "It means the same.")
  if can_approve(assignment) { :needs_sign_off } else { :refused }
}

// Every test writes a problem as "lost: 3 May", and a warning as "unmarked? 3 May".
pub fn finding_line(kind: Str, words: Str, is_warning: Bool) -> Text {
  "{kind}{if is_warning { "?" } else { ":" }} {words}"
}

// The problems, and then the warnings. With `shows_places`, one reads "lost at title: 3 May".
pub fn findings_in(assignment: Assignment, shows_places: Bool = false) -> List<Text> {
  Review { blocks, problems, .. } = Review(assignment)
  found = problems.map(it => (it.kind.name, it.place, it.words, false))
    + review.warnings(assignment, blocks).map(it => (it.kind.name, it.place, it.words, true))
  found.map(((kind, place, words, is_warning)) => {
    finding_line(if shows_places { "{kind} at {place}" } else { "{kind}" }, words, is_warning)
  })
}

pub fn findings_for(original: Text, passage: Text) -> List<Text> {
  findings_in(reworded(original, passage))
}

// All that a review or a sign-off goes by.
pub data Meaning { facts: List<Fact>, hints: Set<Text>, for_sign_offs: Map<Fact, Set<Fact>> }

pub fn meaning(text: Str) -> Meaning {
  reading = Reading(text)
  Meaning {
    facts: reading.mentions.map(it => it.fact),
    hints: hints_in(reading),
    for_sign_offs: bounds.meanings(reading),
  }
}

// Each of `meanings` lists ways to say one thing. Any wording may replace another from its own
// list, and none from a different list. Returns the first pair for which that isn't so.
pub fn first_mistake(meanings: [List<Text>]) -> Text? {
  for asked, originals in meanings {
    for said, passages in meanings {
      for original in originals {
        passage =
          passages.first_where(it => can_publish(original, it) != (asked == said)) else continue
        return "{original} is {if asked == said { "held back" } else { "published" }} as {passage}"
      }
    }
  }

  none
}

// Puts each of `parts` in place of the _ in `frame`.
pub fn fill(frame: Str, parts: [Str]) -> List<Text> { parts.map(part => frame.replace("_", part)) }

// Requirements with these quotes, numbered from 1.
pub fn marked(quotes: [Text]) -> List<Requirement> {
  List.filled_by(quotes.size, at => Requirement { number: at + 1, quote: quotes[at] })
}
