// What sign-offs accept, as a review and an approval show it.
import ./assignment { Assignment, Term }
import ./edition { approve }
import ./review { Review }
import ./verdicts { can_approve, drafted, linked }

fn signed(assignment: Assignment, numbers: [Int]) -> Assignment {
  var changed = copy assignment
  for number in numbers {
    changed.sign_off(number, changed.revision, "It means the same.")
  }

  changed
}

// The words of each problem, and whether it can be signed off.
fn problems_of(assignment: Assignment) -> List<(Text, Bool)> {
  Review(assignment).problems.map(it => (it.words, it.can_sign_off()))
}

data Outcome { accepted: List<Text>, is_ready: Bool }

// What comes of signing off all of a draft that's held back.
fn once_signed(quotes: [Text], passages: List<Passage>) -> Outcome {
  unsigned = drafted(quotes, passages)
  assignment = signed(unsigned, unsigned.original.requirements.map(it => it.number))
  (before, after) = (Review(unsigned), Review(assignment))
  expect not can_approve(unsigned) and before.accepted.is_empty()
  expect after.accepted == before.problems.filter(it => it.can_sign_off())
  expect after.problems == before.problems.filter(it => not it.can_sign_off())
  expect review.warnings(assignment, after.blocks) == review.warnings(unsigned, before.blocks)
  Outcome { accepted: after.accepted.map(it => it.words), is_ready: can_approve(assignment) }
}

fn signed_as(quote: Text, text: Text) -> Outcome { once_signed([quote], linked(text)) }

fn ready(accepted: List<Text>) -> Outcome { Outcome { accepted, is_ready: true } }

fn held_back(accepted: List<Text>) -> Outcome { Outcome { accepted, is_ready: false } }

expect signed_as("Work must be anonymous.", "Do not put your name on it.") == ready(["not"])

expect signed_as(
  "Discuss both the strengths and the weaknesses.",
  "Say what is good. Say what is bad.",
) == ready(["both"])

test "a sign-off accepts a small word that's lost or made up" {
  word = each("not", "never", "unless", "except", "only", "solely", "may", "can")
  expect signed_as("Note: {word} art.", "Note: art.") == ready([word])
  expect signed_as("Note: art.", "Note: {word} art.") == ready([word])
  expect signed_as("Come if ill.", "Ill students come.") == ready(["if"])
}

test "no sign-off accepts another word, or a value" {
  (asked, said) = each(
    ("Submit it next Monday.", "Hand it in on Monday."),
    ("Submit at the end of March.", "Hand it in during March."),
    ("Submit in early March.", "Hand it in mid March."),
    ("Submit on the last Friday.", "Hand it in on Friday."),
    ("Get at least a merit.", "Get a merit."),
    ("Answer Section A.", "Answer Section B."),
    ("Submit on 3 May.", "Hand it in on 4 May."),
    ("Write 5 pages.", "Write 5 words."),
    ("Write 5 pages.", "Write."),
  )
  expect signed_as(asked, said) == held_back([]) and signed_as(said, asked) == held_back([])
}

expect signed_as(
  "Obtain ethics approval prior to data collection.",
  "Get ethics approval first. Then collect data.",
) == ready(["prior to"])

expect signed_as("Use the readings from week 3.", "Use the week 3 readings.").is_ready

test "a word limit may be turned around, but only with a \"not\" and the same value" {
  asked = "Essays must not exceed 2,000 words."
  expect signed_as(asked, "Do not write more than 2,000 words.")
    == ready(["not exceed 2,000 words", "not", "more than 2,000 words"])
  expect signed_as(
    asked,
    each(
      "Do not write more than 2,500 words.",
      "Do not write more than 2,000 pages.",
      "Do not write too much.",
    ),
  ) == held_back(["not"])
  expect signed_as(asked, "Write more than 2,000 words.") == held_back([])
}

test "a sign-off only replaces a limit with its opposite and a \"not\"" {
  expect signed_as(
    "Cite at least 5 sources.",
    each(
      "Use up to 5 sources.",
      "Use more than 5 sources.",
      "Use at least 5 books.",
      "Use 5 books.",
    ),
  ) == held_back([])
  expect signed_as("Submit by 3 May.", each("Hand it in after 3 May.", "Hand it in before 3 May."))
    == held_back([])
  expect signed_as("Submit by 3 May.", "Do not hand it in after 3 May.").is_ready
  expect signed_as("It is due before 3 May.", "Do not hand it in from 3 May.").is_ready
}

// The first of `limits` is none, and the next four are two pairs of opposites.
fn check_limits(limits: [Str], value: Str) {
  (asked, said) = (each(0..limits.size), each(0..limits.size))
  (asks_not, says_not) = (each(false, true), each(false, true))
  pair = (min(asked, said), max(asked, said))
  is_opposite = pair is (1, 2) | (3, 4)
  is_fair = asked == said or asked == 0 or said == 0 or (is_opposite and asks_not != says_not)
  assignment = drafted(
    ["{if asks_not { "Never go" } else { "Go" }} {limits[asked]} {value}."],
    [
      Passage {
        text: "{if says_not { "Don't work" } else { "Work" }} {limits[said]} {value}.",
        covers: [1],
      },
    ],
  )
  expect can_approve(signed(assignment, [1])) == is_fair
}

test "a sign-off lets a limit on a quantity come, go, or turn around with a \"not\"" {
  check_limits(
    ["", "at most", "more than", "at least", "fewer than", "about"],
    each("5 pages", "5"),
  )
}

const time_limits: List<Str> = ["during", "by", "after", "from", "before"]

test "a sign-off lets a limit on a time come, go, or turn around with a \"not\"" {
  time = each(
    "3 May",
    "5pm on Friday",
    "week 3",
    "next Monday",
    "this Friday",
    "tomorrow",
    "2030",
    "the end of March",
  )
  check_limits(time_limits, time)
}

test "a sign-off treats a limit on a time that has no date as it does one on a date" {
  check_limits(time_limits, each("the end of term", "the start of the week", "the weekend"))
}

test "a deadline is a limit, however it's worded" {
  asked = each(
    "Submit no later than 3 May.",
    "Submit on or before 3 May.",
    "You have until 3 May.",
    "Submit on 3 May or earlier.",
    "Submit on 3 May at the latest.",
    "It is due on 3 May.",
    "The deadline for the essay is 3 May.",
    "3 May is the deadline.",
  )
  expect signed_as(asked, "Do not hand it in after 3 May.").is_ready
  expect signed_as(asked, "Hand it in {each("after", "before", "from")} 3 May.") == held_back([])
}

test "\"by\" limits just its own date or time" {
  expect signed_as(
    "Submit by 3 May and meet on 9 May.",
    "Send it by 3 May. Meet after 9 May.",
  ).is_ready
  expect signed_as("It is due soon. Meet on 9 May.", "It is due soon. Meet after 9 May.").is_ready
  expect signed_as("Cut it by 10% on 9 May.", "Cut at least 10% after 9 May.").is_ready
  time = each("the end of chapter 3", "the second Monday", "lecture 3")
  expect signed_as("Submit by {time}.", "Hand it in after {time}.") == held_back([])
}

test "a limit can't be changed by also giving its value without one" {
  expect not signed_as("Cite at least 5 sources.", "Use 5 sources. Use up to 5 sources.").is_ready
  expect signed_as(
    "Read 5 sources. Cite at least 5 sources.",
    "Read 5 sources. Use up to 5 sources.",
  ) == held_back([])
  expect signed_as("Plan on 3 May. Submit after 3 May.", "Hand it in after 3 May.") == held_back([])
  expect signed_as("Submit by 3 May.", "Hand it in by 3 May, never after 3 May.")
    == held_back(["never"])
}

test "a \"not\" only turns a limit around in its own requirement or passage" {
  (limit, flipped) = ("Write at most 500 words.", "Write more than 500 words.")
  expect once_signed(
    [limit],
    [Passage { text: flipped, covers: [1] }, Passage { text: "Do not copy.", covers: [1] }],
  ) == held_back(["not"])
  expect once_signed([limit, "Do not copy."], [Passage { text: flipped, covers: [1, 2] }])
    == held_back(["not"])
  expect signed_as("Do not copy. {limit}", "Do not copy. {flipped}") == held_back([])
}

test "a bare number may gain what it counts or measures" {
  expect signed_as("Work in groups of four.", "Work in a group of 4 people.")
    == ready(["four", "4 people"])
  (asked, said) = each(
    ("Work in groups of at least four.", "Work with 4 people or more."),
    ("Work in groups of 3 to 5.", "Work with 3 to 5 students."),
    ("The word limit is 2000.", "Use up to 2,000 words."),
    ("Comment on four.", "Discuss 4 poems."),
    ("Get a mark of 40.", "Get 40%."),
    ("The hours needed are four.", "It takes 4 hours."),
    ("The hours needed are 1 to 60.", "It takes 1 to 60 hours."),
    ("Pay a fee of five.", "Pay £5."),
    ("Work in groups of four.", "Find 4 people. Work with those 4 people."),
    ("Work in groups of four. Answer any four.", "Work with 4 people. Do 4 questions."),
  )
  expect signed_as(asked, said).is_ready
}

test "a bare number keeps its number, its sign and its limit, and no unit is lost or changed" {
  (asked, said) = each(
    ("Work in groups of four.", "Work in a group of 5 people."),
    ("Work in groups of four.", "Work in a group of up to 4 people."),
    ("Work in groups of at least four.", "Work in a group of up to 4 people."),
    ("Work in groups of four.", "Read chapter 4."),
    ("Work in groups of four.", "Meet on 4 May."),
    ("Set it to four.", "Set it to -4 degrees."),
    ("Work in a group of 4 people.", "Work in groups of four."),
    ("The time allowed is 60.", "It is allowed 1 minute."),
    ("The time allowed is 60.", "It is allowed a minute."),
    ("The time allowed is 1.", "It is allowed 1 hour 30 minutes."),
    ("The time allowed is 4.", "It is allowed 240 minutes."),
    ("The time allowed is 4.", "It is allowed 4 hours. Read for 240 minutes."),
    ("The time allowed is 4.", "It is allowed 240 minutes. Read for 4 hours."),
    ("Pay a fee of five.", "Pay £5k."),
  )
  expect signed_as(asked, said) == held_back([])
}

test "a part, a date or a measure isn't a bare number, even if it's read as one" {
  (asked, said) = each(
    ("Read Act 2.", "Read 2 acts."),
    ("Read Act II.", "Read 2 acts."),
    ("Read Section 1 or 2.", "Read Section 1 or 2 pages."),
    ("Read Act 1 or 2.", "Read Act 1 or 2 pages."),
    ("Come on 3 or 4 May.", "Come for 3 days, or on 4 May."),
    ("Cite work published in 2015.", "Cite 2015 works."),
    ("Leave a margin of 2 in.", "Leave 2 cm."),
    ("Leave a 2in margin.", "Leave 2 cm."),
    ("Leave a 2\" margin.", "Leave 2 cm."),
    ("Set the current to 5 A.", "Set it to 5 mA."),
  )
  expect signed_as(asked, said) == held_back([])
}

test "counting a bare number can't lose another, or make one up" {
  (asked, said) = each(
    ("Work in groups of four and cite 4 sources.", "Work in a group. Use 4 sources."),
    ("Work in groups of four.", "Work in a group of 4 people. Write 4 pages."),
    ("Work in groups of four.", "Work in groups of four. Write 4 pages."),
    ("Work in groups of four. Answer any four.", "Work in a group of 4 people."),
  )
  expect signed_as(asked, said) == held_back([])
  expect not signed_as(
    "Work in groups of four and cite at least 4 sources.",
    "Use 4 sources.",
  ).is_ready
}

test "counting a bare number can't lose or make one up across requirements or passages" {
  (groups, people) = ("Work in groups of four.", "Work with 4 people.")
  expect once_signed(
    [groups, each("Interview 4 people.", "Answer any four.")],
    [Passage { text: people, covers: [1, 2] }],
  ) == held_back([])
  expect once_signed(
    [groups],
    [Passage { text: people, covers: [1] }, Passage { text: "Write 4 pages.", covers: [1] }],
  ) == held_back([])
  expect once_signed(
    [groups, "Answer any four."],
    [Passage { text: "{people} Do 4 questions.", covers: [1, 2] }],
  ).is_ready
  expect once_signed(
    [groups, "Answer any four."],
    [Passage { text: people, covers: [1] }, Passage { text: "Do 4 questions.", covers: [2] }],
  ).is_ready
}

test "what a passage makes up needs all of its requirements signed off" {
  var assignment = drafted(
    ["Work must be anonymous.", "Submit a PDF."],
    [Passage { text: "Send a PDF. Do not put your name on it.", covers: [1, 2] }],
  )

  half = signed(assignment, [each(1, 2)])
  expect not can_approve(half) and problems_of(half) == [("not", true)]
  assignment = signed(assignment, [1, 2])
  expect can_approve(assignment)

  before = copy assignment
  assignment.draft.passages.push(Passage { text: "Do not worry." })
  expect before.sign_offs_for(assignment.original, assignment.draft).size == 2
  expect not can_approve(assignment) and problems_of(assignment) == [("not", false)]
}

test "no sign-off reaches the title, an explanation or a requirement that has no passage" {
  var assignment = signed(
    drafted(["Do not copy.", "Only read."], [Passage { text: "Write it afresh.", covers: [1] }]),
    [1],
  )
  assignment.draft.title = "Do not worry"
  assignment.list_term(Term { name: "afresh", explanation: "Again, on Monday." })
  expect problems_of(assignment)
    == [("Only read.", false), ("Only", false), ("not", false), ("Monday", false)]
}

type Number = Int where 1 <= it <= 3
type Word = Int where 0 <= it < 3
type Words = List<Word> where it.size <= 2
type Numbers = List<Number> where it.size <= 3
type Drawn = List<(Words, Numbers)> where it.size <= 3

fn sentence(words: [Word]) -> Text {
  "Note: {words.map(at => ["not", "only", "art"][at]).join(", ")}."
}

test "an edition is thanks to just the sign-offs that it couldn't do without" (
  asked: [Words; 3],
  drawn: Drawn,
) {
  var passages = drawn.map(((words, numbers)) => Passage {
    text: sentence(words),
    covers: numbers.map(it => Int(it)),
  })

  passages.retain(it => not it.covers.is_empty())
  passages.push(Passage { text: "Go.", covers: [1, 2, 3] })
  unsigned = drafted(asked.map(words => sentence(words)), passages)
  published = approve(signed(unsigned, [1, 2, 3]), Moment.epoch()) else panic("it was held back")
  for number in 1..=3 {
    expect published.thanks_to.has(number)
      == not can_approve(signed(unsigned, [1, 2, 3].filter(it => it != number)))
  }
}

// Each value's number or name, and its unit.
const things: List<(Str, Str)> = [
  ("4", ""),
  ("4", "people"),
  ("4", "hours"),
  ("240", "minutes"),
  ("60", ""),
  ("3 May", ""),
  ("Part B", ""),
]

const lead_ins: List<Str> = ["", "", "not", "at most", "more than", "by", "after"]

type Pick = Int where 0 <= it < 7
type Phrases = List<(Pick, Pick)> where it.size <= 3

fn phrased(phrases: Phrases) -> Text {
  "Note; {phrases.map(((lead, at)) => "{lead_ins[lead]} {things[at].0} {things[at].1}").join("; ")}."
}

// Whether `said` is `asked`, or says what that counts. 240 minutes are 4 hours.
fn stands_for(said: Pick, asked: Pick) -> Bool {
  said == asked or (said, asked) is (2, 3) | (3, 2) | (1, 0) | (2, 0)
}

test "however limits and small words change, what's published has the same values" (
  asked: Phrases,
  kept: Phrases,
  leads: [Pick; 3],
) {
  // Most of the requirement's values are said again, or hardly any draft would be ready.
  said = List.filled_by(asked.size, at => (leads[at], asked[at].1))
  for passage in [said, kept, said.last_items(2) + kept.first_items(1)] {
    assignment = drafted([phrased(asked)], [Passage { text: phrased(passage), covers: [1] }])
    if not can_approve(signed(assignment, [1])) { continue }
    expect asked.all(((_, value)) => passage.any(it => stands_for(it.1, value)))
    expect passage.all(((_, value)) => asked.any(it => stands_for(value, it.1)))
  }
}
