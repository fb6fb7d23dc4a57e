fn essay() -> Assignment {
  Assignment {
    original: Original { title: "Essay", text: "Write 1,500 words. Cite five sources." },
  }
}

test "a requirement has to be quoted from the original" {
  var assignment = essay()
  expect assignment.mark("500 words") fails error.Error { status: 409, .. }
  assignment.mark("Write 1,500 words.")
  expect assignment.requote(1, "Write 500 words.") fails error.Error { status: 409, .. }
  expect assignment.requote(2, "Cite five sources.") fails error.Error { status: 404, .. }
  assignment.requote(1, "1,500 words")
  expect assignment.original.requirements == [Requirement { number: 1, quote: "1,500 words" }]
}

test "a requirement's number is never given to another" {
  var assignment = essay()
  assignment.mark("Write 1,500 words.")
  assignment.unmark(1)
  assignment.mark("Cite five sources.")
  expect assignment.original.requirements.map(it => it.number) == [2]
}

test "an assignment has at most 100 requirements" {
  var assignment = essay()
  for _ in 0..100 { assignment.mark("Write") }
  expect assignment.mark("Write") fails error.Error { status: 409, .. }
}
