import ./verdicts { drafted, findings_for, findings_in, linked, marked }

expect findings_in(
  drafted(
    ["Submit two thousand words on the first of May."],
    linked("Write 2,000 words.") + linked("Hand in on May 1."),
  )
) == []

expect findings_in(drafted(["Discuss Hamlet."], [])) == ["not_covered: Discuss Hamlet."]

expect findings_for("Write 2000 words.", "Write 200 words.")
  == ["lost: 2000 words", "made_up: 200 words"]

expect findings_in(
  drafted(["Submit on 3 May."], linked("Submit on 3 May.") + linked("4 May is fine."))
) == ["made_up: 4 May"]

expect findings_for("Attend unless ill.", "Come if ill.") == ["lost: unless", "word_added? if"]
expect findings_for("Use Wikipedia.", "Don't use Wikipedia.") == ["made_up: Don't"]
expect findings_for("You must attend.", "You may come.") == ["made_up: may", "word_dropped? must"]
expect findings_for("Late work loses 5%.", "If you are late, you lose 5%.") == ["word_added? If"]

test "a value only counts in a passage that's linked to its requirement" {
  requirements = marked(["Plan: 3 May.", "Essay: 9 May."])
  passages = [
    Passage { text: "Plan: 9 May.", covers: [1] },
    Passage { text: "Essay: 3 May.", covers: [2] },
  ]
  expect problems(requirements, passages).map(it => it.place)
    == [:requirement(1), :requirement(2), :passage(1), :passage(2)]
  expect problems([], [Passage { text: "Plan: 3 May." }]).size == 1
}

// Each pair is one value, as a lecturer and as support staff might write it.
const spellings: List<(Text, Text)> = [
  ("the third of May", "May 3"),
  ("the ninth of May", "9 May"),
  ("an hour and a half", "90 minutes"),
  ("ninety pages", "90 pages"),
  ("a minimum of ninety pages", "90 pages or more"),
]

type Pick = Int where 0 <= it < 5
type Picks = List<Pick> where it.size <= 6

test "a passage passes just when it has the requirement's values" (
  asked: Picks,
  extra: Picks,
  dropped: Picks,
) {
  said = (extra + asked).filter(pick => not dropped.has(pick))
  requirements = marked(["Note: {asked.map(pick => spellings[pick].0).join("; ")}"])
  passage = Passage { text: "Note: {said.map(pick => spellings[pick].1).join(". ")}", covers: [1] }
  expect problems(requirements, [passage]).is_empty() == (Set.of(asked) == Set.of(said))
}
