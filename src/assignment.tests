fn essay() -> Assignment {
  Assignment {
    original: Original { title: "Essay", text: "Write 1,500 words. Cite five sources." },
  }
}

test "a requirement has to be quoted from the original" {
  var assignment = essay()
  expect assignment.mark("500 words") fails error.Error { status: 409, .. }
  assignment.mark("Write 1,500 words.")
  expect assignment.requote(1, "Write 500 words.") fails error.Error { status: 409, .. }
  expect assignment.requote(2, "Cite five sources.") fails error.Error { status: 404, .. }
  assignment.requote(1, "1,500 words")
  expect assignment.original.requirements == [Requirement { number: 1, quote: "1,500 words" }]
}

test "a requirement's number is never given to another" {
  var assignment = essay()
  assignment.mark("Write 1,500 words.")
  assignment.unmark(1)
  assignment.mark("Cite five sources.")
  expect assignment.original.requirements.map(it => it.number) == [2]
}

test "an assignment has at most 100 requirements" {
  var assignment = essay()
  for _ in 0..100 { assignment.mark("Write") }
  expect assignment.mark("Write") fails error.Error { status: 409, .. }
}

test "a passage only links to requirements that are marked" {
  var assignment = essay()
  draft = Draft { passages: [Passage { text: "Write 1500 words.", covers: [1] }] }
  expect assignment.rewrite(draft) fails error.Error { status: 409, .. }
  assignment.mark("Write 1,500 words.")
  assignment.rewrite(draft)
  assignment.unmark(1)
  expect assignment.draft.passages == [Passage { text: "Write 1500 words.", covers: [] }]
}

test "a term is listed once, however it's typed" {
  var assignment = essay()
  assignment.list_term(Term { name: "Peer-Review" })
  assignment.list_term(Term { name: "peer review", explanation: "A check by experts." })
  expect assignment.terms == [Term { name: "peer review", explanation: "A check by experts." }]
  assignment.unlist_term("PEER REVIEW")
  expect assignment.terms.is_empty()
}

test "an assignment has at most 100 terms, which can still be explained" {
  var assignment = essay()
  for number in 0..100 { assignment.list_term(Term { name: "term {number}" }) }
  expect assignment.list_term(Term { name: "cite" }) fails error.Error { status: 409, .. }
  assignment.list_term(Term { name: "term 0", explanation: "The first." })
}

test "listing a term again loses nothing" {
  var assignment = essay()
  assignment.list_term(Term { name: "cite", forms: ["citation"] })
  assignment.list_term(Term { name: "cite", explanation: "Name a source." })
  assignment.list_term(Term { name: "cite", forms: ["citation", "citable"] })
  expect assignment.terms
    == [Term { name: "cite", explanation: "Name a source.", forms: ["citation", "citable"] }]
  expect assignment.list_term(Term {
    name: "cite",
    forms: ["a", "b", "c", "d"],
  }) fails error.Error { status: 409, .. }
}

test "each limit is in characters, and allows just what NOTES.md says" {
  (extra, fits) = each((0, true), (1, false))
  expect (Title.of("é".repeat(120 + extra)) is not none) == fits
  expect (Wording.of("é".repeat(30_000 + extra)) is not none) == fits
  expect (Quote.of("é".repeat(1_000 + extra)) is not none) == fits
  expect (Short.of("é".repeat(500 + extra)) is not none) == fits
  expect (TermName.of("é".repeat(60 + extra)) is not none) == fits
  expect (TermName.of("a ".repeat(6 + extra)) is not none) == fits
  expect (Links.of(List.filled(5 + extra, 1)) is not none) == fits
  expect (Passages.of(List.filled(200 + extra, Passage { text: "Go." })) is not none) == fits
}
