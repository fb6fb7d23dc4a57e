fn found(terms: [Str], text: Str) -> List<Text> {
  var finder = Finder()
  for term in terms { finder.add(term, term) }
  finder.terms_in(text)
}

expect key(" Peer‑Review ") == "peer review"

expect found(["review", "cite", "peer review"], "Cite a peer review. Cite it.")
  == ["cite", "peer review", "review"]

test "a term is found however it's written" {
  (term, text) = each(
    ("citation", "Add CITATIONS."),
    ("citations", "Add a citation."),
    ("citation", "Check the citation’s date."),
    ("citation", "Add a cita\u{200b}tion."),
    ("cite", "Say what you cited."),
    ("cite", "Take care when citing."),
    ("bibliography", "Read their bibliographies."),
    ("hypothesis", "Test both hypotheses."),
    ("criterion", "Meet the criteria."),
    ("peer review", "Use peer-reviewed work."),
    ("Harvard style", "Use Harvard\nStyle."),
    ("model", "Show your modelling."),
    ("submit", "Say what you submitted."),
    ("co-author", "Name your coauthor."),
    ("coursework", "Do the course-work."),
    ("C++", "Write it in C++."),
  )
  expect found([term], text) == [term]
}

test "part of a word or a phrase isn't the term" {
  (term, text) = each(
    ("cite", "Recite it."),
    ("thesis", "Read these."),
    ("peer review", "Ask a peer. Review it."),
    ("C++", "Aim for a C."),
    ("R", "Use a red pen."),
  )
  expect found([term], text).is_empty()
}
