import ./verdicts { drafted, findings_for, findings_in, linked }

fn marked(quotes: [Text]) -> List<Requirement> {
  List.filled_by(quotes.size, at => Requirement { number: at + 1, quote: quotes[at] })
}

expect findings_in(
  drafted(
    ["Submit two thousand words on the first of May."],
    linked("Write 2,000 words.") + linked("Hand in on May 1."),
  )
) == []

expect findings_in(drafted(["Discuss Hamlet."], [])) == ["not_covered: Discuss Hamlet."]

expect findings_for("Write 2000 words.", "Write 200 words.")
  == ["lost: 2000 words", "made_up: 200 words"]

expect findings_in(
  drafted(["Submit on 3 May."], linked("Submit on 3 May.") + linked("4 May is fine."))
) == ["made_up: 4 May"]

expect findings_for("Attend unless ill.", "Come if ill.") == ["lost: unless", "word_added? if"]
expect findings_for("Use Wikipedia.", "Don't use Wikipedia.") == ["made_up: Don't"]
expect findings_for("You must attend.", "You may come.") == ["made_up: may", "word_dropped? must"]
expect findings_for("Late work loses 5%.", "If you are late, you lose 5%.") == ["word_added? If"]

expect findings_for("Plan: 3 May. Essay: 9 May.", "Plan: 9 May. Essay: 3 May.")
  == ["reordered? 3 May; 9 May"]

test "a word that may be a limit is a warning, unless both texts have it" {
  expect findings_for("Write nearly 500 words.", "Write 500 words.") == ["unread_limit? nearly"]
  expect findings_for("Write 500 words.", "Write 500 words, tops.") == ["unread_limit? tops"]
  expect findings_in(
    drafted(["Write nearly 500 words."], linked("Write it.") + linked("Use nearly 500 words."))
  ) == []
  expect findings_for("Get above a grade B.", "Get below a grade B.")
    == ["unread_limit? above", "unread_limit? below"]

  passages = [Passage { text: "Work till 3 May.", covers: [2] }]
  expect warnings(marked(["Work till 3 May.", "Work on 3 May."]), passages)
      .filter(it => it.kind is :unread_limit)
      .map(it => it.place)
    == [:requirement(1), :passage(1)]
}

test "a value only counts in a passage that's linked to its requirement" {
  requirements = marked(["Plan: 3 May.", "Essay: 9 May."])
  passages = [
    Passage { text: "Plan: 9 May.", covers: [1] },
    Passage { text: "Essay: 3 May.", covers: [2] },
  ]
  expect problems(requirements, passages).map(it => it.place)
    == [:requirement(1), :requirement(2), :passage(1), :passage(2)]
  expect problems([], [Passage { text: "Plan: 3 May." }]).size == 1
}

test "a swap between two requirements in one passage gets a warning" {
  requirements = marked(["Plan: 3 May.", "Essay: 9 May."])
  passage = Passage { text: "Plan: 9 May. Essay: 3 May.", covers: [1, 2] }
  expect warnings(requirements, [passage]).map(it => it.kind) == [:reordered]
}

// Each pair is one value, as a lecturer and as support staff might write it.
const spellings: List<(Text, Text)> = [
  ("the third of May", "May 3"),
  ("the ninth of May", "9 May"),
  ("an hour and a half", "90 minutes"),
  ("ninety pages", "90 pages"),
  ("a minimum of ninety pages", "90 pages or more"),
]

type Pick = Int where 0 <= it < 5
type Picks = List<Pick> where it.size <= 6

test "a passage passes just when it has the requirement's values" (
  asked: Picks,
  extra: Picks,
  dropped: Picks,
) {
  said = (extra + asked).filter(pick => not dropped.has(pick))
  requirements = marked(["Note: {asked.map(pick => spellings[pick].0).join("; ")}"])
  passage = Passage { text: "Note: {said.map(pick => spellings[pick].1).join(". ")}", covers: [1] }
  expect problems(requirements, [passage]).is_empty() == (Set.of(asked) == Set.of(said))
}

// Each is one thing that's counted, in two wordings.
const repeatable: List<(Text, Text)> = [
  ("not", "never"),
  ("unless", "except"),
  ("500 words", "five hundred words"),
  ("3 to 5 pages", "between 3 and 5 pages"),
  ("from 3 May onwards", "since May 3"),
]

test "a warning says what the passages together have less often, if they have it at all" (
  asked: Picks,
  first: Picks,
  second: Picks,
  unlinked: Picks,
) {
  // Only its first mention has the first wording, and "must" isn't counted.
  mentions = List.filled_by(asked.size, at => {
    if asked[..at].has(asked[at]) { repeatable[asked[at]].1 } else { repeatable[asked[at]].0 }
  })

  requirements = marked(["You must, must note: {mentions.join("; ")}"])
  var passages = [(first, 1), (second, 1), (unlinked, 2)].map(((picks, number)) => Passage {
    text: "Note: {picks.map(pick => repeatable[pick].1).join("; ")}",
    covers: [number, number],
  })

  passages.push(Passage { text: "You must.", covers: [1] })
  said = first + second
  expected = Set.of(asked)
    .keys()
    .filter(pick => 0 < said.count(it => it == pick) < asked.count(it => it == pick))
    .map(pick => (Place.requirement(1), repeatable[pick].0))
  found = warnings(requirements, passages).filter(it => it.kind is :said_less)
  expect found.map(it => (it.place, it.words)) == expected
}

test "a change to the word that says how a value applies is a warning" {
  expect findings_for("Keep it shy of 500 words.", "Write 500 words.") == ["unread_limit? shy"]
  expect findings_for("Send it 2 days early.", "Send it 2 days late.")
    == ["unread_limit? early", "unread_limit? late"]
  expect findings_for("Write 500 words per question.", "Write 500 words per essay.")
    == ["unread_limit? per question", "unread_limit? per essay"]
}
