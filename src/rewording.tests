// What sign-offs accept, as a review and an approval show it.
import ./assignment { Assignment, Draft, Original, Term }
import ./edition { approve }
import ./review { Review }

fn drafted(quotes: [Text], passages: List<Passage>) -> Assignment {
  var assignment = Assignment { original: Original { title: "Essay", text: quotes.join(" ") } }
  for quote in quotes { assignment.mark(quote) }
  assignment.rewrite(Draft { passages })
  assignment
}

fn signed(assignment: Assignment, numbers: [Int]) -> Assignment {
  var changed = copy assignment
  for number in numbers {
    changed.sign_off(number, changed.revision, "It means the same.")
  }

  changed
}

fn is_ready(assignment: Assignment) -> Bool { approve(assignment, Moment.epoch()) is not none }

// The words of each problem, and whether it can be signed off.
fn problems_of(assignment: Assignment) -> List<(Text, Bool)> {
  Review(assignment).problems.map(it => (it.words, it.can_sign_off()))
}

data Outcome { accepted: List<Text>, is_ready: Bool }

// What comes of signing off all of a draft that's held back.
fn once_signed(quotes: [Text], passages: List<Passage>) -> Outcome {
  unsigned = drafted(quotes, passages)
  assignment = signed(unsigned, unsigned.original.requirements.map(it => it.number))
  (before, after) = (Review(unsigned), Review(assignment))
  expect not is_ready(unsigned) and before.accepted.is_empty()
  expect after.accepted == before.problems.filter(it => it.can_sign_off())
  expect after.problems == before.problems.filter(it => not it.can_sign_off())
  expect review.warnings(assignment, after.blocks) == review.warnings(unsigned, before.blocks)
  Outcome { accepted: after.accepted.map(it => it.words), is_ready: is_ready(assignment) }
}

fn reworded(quote: Text, text: Text) -> Outcome {
  once_signed([quote], [Passage { text, covers: [1] }])
}

fn ready(accepted: List<Text>) -> Outcome { Outcome { accepted, is_ready: true } }

fn held_back(accepted: List<Text>) -> Outcome { Outcome { accepted, is_ready: false } }

expect reworded("Work must be anonymous.", "Do not put your name on it.") == ready(["not"])

expect reworded(
  "Discuss both the strengths and the weaknesses.",
  "Say what is good. Say what is bad.",
) == ready(["both"])

test "a sign-off accepts a small word that's lost or made up" {
  word = each("not", "never", "unless", "except", "only", "solely", "may", "can")
  expect reworded("Note: {word} art.", "Note: art.") == ready([word])
  expect reworded("Note: art.", "Note: {word} art.") == ready([word])
  expect reworded("Come if ill.", "Ill students come.") == ready(["if"])
}

test "no sign-off accepts another word, or a value" {
  (asked, said) = each(
    ("Submit it next Monday.", "Hand it in on Monday."),
    ("Submit at the end of March.", "Hand it in during March."),
    ("Submit in early March.", "Hand it in mid March."),
    ("Submit on the last Friday.", "Hand it in on Friday."),
    ("Get at least a merit.", "Get a merit."),
    ("Answer Section A.", "Answer Section B."),
    ("Submit on 3 May.", "Hand it in on 4 May."),
    ("Write 5 pages.", "Write 5 words."),
    ("Write 5 pages.", "Write."),
  )
  expect reworded(asked, said) == held_back([]) and reworded(said, asked) == held_back([])
}

test "what a passage makes up needs all of its requirements signed off" {
  var assignment = drafted(
    ["Work must be anonymous.", "Submit a PDF."],
    [Passage { text: "Send a PDF. Do not put your name on it.", covers: [1, 2] }],
  )

  half = signed(assignment, [each(1, 2)])
  expect not is_ready(half) and problems_of(half) == [("not", true)]
  assignment = signed(assignment, [1, 2])
  expect is_ready(assignment)

  before = copy assignment
  assignment.draft.passages.push(Passage { text: "Do not worry." })
  assignment.end_changed_sign_offs(before)
  expect assignment.sign_offs.size == 2
  expect not is_ready(assignment) and problems_of(assignment) == [("not", false)]
}

test "no sign-off reaches the title, an explanation or a requirement that has no passage" {
  var assignment = signed(
    drafted(["Do not copy.", "Only read."], [Passage { text: "Write it afresh.", covers: [1] }]),
    [1],
  )
  assignment.draft.title = "Do not worry"
  assignment.list_term(Term { name: "afresh", explanation: "Again, on Monday." })
  expect problems_of(assignment)
    == [("Only read.", false), ("Only", false), ("not", false), ("Monday", false)]
}

type Number = Int where 1 <= it <= 3
type Word = Int where 0 <= it < 3
type Words = List<Word> where it.size <= 2
type Numbers = List<Number> where it.size <= 3
type Drawn = List<(Words, Numbers)> where it.size <= 3

fn sentence(words: [Word]) -> Text {
  "Note: {words.map(at => ["not", "only", "art"][at]).join(", ")}."
}

test "an edition is thanks to just the sign-offs that it couldn't do without" (
  asked: [Words; 3],
  drawn: Drawn,
) {
  var passages = drawn.map(((words, numbers)) => Passage {
    text: sentence(words),
    covers: numbers.map(it => Int(it)),
  })

  passages.retain(it => not it.covers.is_empty())
  passages.push(Passage { text: "Go.", covers: [1, 2, 3] })
  unsigned = drafted(asked.map(words => sentence(words)), passages)
  published = approve(signed(unsigned, [1, 2, 3]), Moment.epoch()) else panic("it was held back")
  for number in 1..=3 {
    expect published.thanks_to.has(number)
      == not is_ready(signed(unsigned, [1, 2, 3].filter(it => it != number)))
  }
}
