import ./assignment { Passage, Term }
import ./layout { finder_for, lay_out }

const glossary: List<Term> = [
  Term { name: "cite", explanation: "To name a source.", forms: ["citation"] },
  Term { name: "source", explanation: "A book or a site." },
  Term { name: "viva", explanation: "A spoken exam." },
]

const report: List<Passage> = [
  Passage { text: "Add a citation for the viva.", covers: [1] },
  Passage { text: "Read it through.", covers: [2, 3] },
  Passage { text: "Check each citation.", covers: [2, 2] },
]

fn wordings(number: Int, listed: [Term]) -> List<Text> {
  pick(lay_out("Report", report, glossary), number, [finder_for(listed)]).map(it => it.wording())
}

test "a term that was explained at another requirement is explained again, just before its use" {
  expect wordings(2, glossary) == [
    "Report",
    "Read it through.",
    "source: A book or a site.",
    "cite: To name a source.",
    "Check each citation.",
  ]
  expect wordings(3, glossary) == ["Report", "Read it through."]
}

test "a passage keeps the explanations just before it, even if no term is found in it" {
  expect wordings(1, []) == [
    "Report",
    "source: A book or a site.",
    "cite: To name a source.",
    "viva: A spoken exam.",
    "Add a citation for the viva.",
  ]
}

type Word = alpha | beta | gamma | delta
type Number = Int where 1 <= it <= 3
type Numbers = List<Number> where it.size <= 5

fn sentence(words: [Word]) -> Text { "See {Set.of(words).map(word => word.name).join(", ")}." }

test "one requirement reads as an edition of just its passages would" (
  entries: [(Word, List<Word>)],
  drafted: [(List<Word>, Numbers)],
  number: Number,
) {
  // A word is only explained by earlier ones, since an edition with a circle is held back.
  needs = Map.of(entries, ((word, others)) => (word, others.filter(it => Int(it) < Int(word))))
  listed = Word.all.map(word => Term {
    name: "{word.name} term",
    explanation: sentence(needs.get(word) else []),
    forms: [word.name],
  })

  passages = drafted.map(((words, links)) => Passage {
    text: sentence(words),
    covers: links.map(link => Int(link)),
  })

  expect pick(lay_out("Essay", passages, listed), number, [finder_for(listed)])
    == lay_out("Essay", passages.filter(it => it.covers.has(number)), listed)
}
