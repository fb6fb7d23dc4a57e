import ./verdicts { drafted, findings_for, findings_in, linked, marked }

expect findings_for("Plan: 3 May. Essay: 9 May.", "Plan: 9 May. Essay: 3 May.")
  == ["reordered? 3 May; 9 May"]

test "a word that may be a limit is a warning, unless both texts have it" {
  expect findings_for("Write nearly 500 words.", "Write 500 words.") == ["unread_limit? nearly"]
  expect findings_for("Write 500 words.", "Write 500 words, tops.") == ["unread_limit? tops"]
  expect findings_in(
    drafted(["Write nearly 500 words."], linked("Write it.") + linked("Use nearly 500 words."))
  ) == []
  expect findings_for("Get above a grade B.", "Get below a grade B.")
    == ["unread_limit? above", "unread_limit? below"]

  passages = [Passage { text: "Work till 3 May.", covers: [2] }]
  expect warnings(marked(["Work till 3 May.", "Work on 3 May."]), passages)
      .filter(it => it.kind is :unread_limit)
      .map(it => it.place)
    == [:requirement(1), :passage(1)]
}

test "a swap between two requirements in one passage gets a warning" {
  requirements = marked(["Plan: 3 May.", "Essay: 9 May."])
  passage = Passage { text: "Plan: 9 May. Essay: 3 May.", covers: [1, 2] }
  expect warnings(requirements, [passage]).map(it => it.kind) == [:reordered]
}

// Each is one thing that's counted, in two wordings.
const repeatable: List<(Text, Text)> = [
  ("not", "never"),
  ("unless", "except"),
  ("500 words", "five hundred words"),
  ("3 to 5 pages", "between 3 and 5 pages"),
  ("from 3 May onwards", "since May 3"),
]

type Pick = Int where 0 <= it < 5
type Picks = List<Pick> where it.size <= 6

test "a warning says what the passages together have less often, if they have it at all" (
  asked: Picks,
  first: Picks,
  second: Picks,
  unlinked: Picks,
) {
  // Only its first mention has the first wording, and "must" isn't counted.
  mentions = List.filled_by(asked.size, at => {
    if asked[..at].has(asked[at]) { repeatable[asked[at]].1 } else { repeatable[asked[at]].0 }
  })

  requirements = marked(["You must, must note: {mentions.join("; ")}"])
  var passages = [(first, 1), (second, 1), (unlinked, 2)].map(((picks, number)) => Passage {
    text: "Note: {picks.map(pick => repeatable[pick].1).join("; ")}",
    covers: [number, number],
  })

  passages.push(Passage { text: "You must.", covers: [1] })
  said = first + second
  expected = Set.of(asked)
    .keys()
    .filter(pick => 0 < said.count(it => it == pick) < asked.count(it => it == pick))
    .map(pick => (Place.requirement(1), repeatable[pick].0))
  found = warnings(requirements, passages).filter(it => it.kind is :said_less)
  expect found.map(it => (it.place, it.words)) == expected
}

test "a change to the word that says how a value applies is a warning" {
  expect findings_for("Keep it shy of 500 words.", "Write 500 words.") == ["unread_limit? shy"]
  expect findings_for("Send it 2 days early.", "Send it 2 days late.")
    == ["unread_limit? early", "unread_limit? late"]
  expect findings_for("Write 500 words per question.", "Write 500 words per essay.")
    == ["unread_limit? per question", "unread_limit? per essay"]
}
