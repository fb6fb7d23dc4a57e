fn found(terms: [Str], text: Str) -> List<Text> {
  var finder = Finder()
  for term in terms { finder.add(term, term) }
  finder.terms_in(text)
}

expect key(" Peer‑Review ") == "peer review"

expect found(["review", "cite", "peer review"], "Cite a peer review. Cite it.")
  == ["cite", "peer review", "review"]

test "a term is found however it's written" {
  (term, text) = each(
    ("citation", "Add CITATIONS."),
    ("citations", "Add a citation."),
    ("citation", "Check the citation’s date."),
    ("citation", "Add a cita\u{200b}tion."),
    ("cite", "Say what you cited."),
    ("cite", "Take care when citing."),
    ("bibliography", "Read their bibliographies."),
    ("hypothesis", "Test both hypotheses."),
    ("criterion", "Meet the criteria."),
    ("peer review", "Use peer-reviewed work."),
    ("Harvard style", "Use Harvard\nStyle."),
    ("model", "Show your modelling."),
    ("submit", "Say what you submitted."),
    ("co-author", "Name your coauthor."),
    ("coursework", "Do the course-work."),
    ("underli-e", "Find the underlying cause."),
    ("coauthor", "Name your co--author."),
    ("C++", "Write it in C++."),
    ("x \u{301}a", "See x \u{301}a."),
  )
  expect found([term], text) == [term]
}

test "part of a word or a phrase isn't the term" {
  (term, text) = each(
    ("cite", "Recite it."),
    ("thesis", "Read these."),
    ("peer review", "Ask a peer. Review it."),
    ("C++", "Aim for a C."),
    ("R", "Use a red pen."),
    ("atypical", "Pick a typical case."),
    ("atypical", "Pick a -- typical -- case."),
    ("mat", "Explain what matters."),
    ("hope", "Stop hopping."),
  )
  expect found([term], text).is_empty()
}

// A term, and then the forms that English's rules of spelling give it.
const inflections: List<Str> = [
  "draft, drafts, drafted, drafting",
  "cite, cites, cited, citing",
  "agree, agrees, agreed, agreeing",
  "underlie, underlies, underlying",
  "justify, justifies, justified, justifying",
  "survey, surveys, surveyed, surveying",
  "format, formats, formatted, formatting",
  "model, models, modeled, modelled, modelling",
  "equip, equips, equipped, equipping",
  "quiz, quizzes, quizzed, quizzing",
  "focus, focuses, focussed, focusing",
  "mimic, mimics, mimicked, mimicking",
  "co-author, co-authors, co-authored, co-authoring",
  "peer review, peer reviews, peer reviewed",
  "conflict of interest, conflicts of interest",
  "sum up, sums up, summed up, summing up",
]

// Turns some spaces into hyphens, and then puts a hyphen between some of the letters.
fn hyphenated(phrase: Str, choices: u32) -> Text {
  var text = ""
  for at, c in phrase.char_list() {
    is_chosen = (choices >> at) & 1 == 1
    if c is ' ' | '-' {
      text.add(if is_chosen { "-" } else if c == ' ' { " " } else { "" })
    } else {
      text.add(if is_chosen and at > 0 and text.bytes.last() != ' ' { "-{c}" } else { "{c}" })
    }
  }

  text
}

test "a term is found with any regular ending, wherever it or its use has hyphens" (
  pick: u8,
  in_term: u32,
  in_use: u32,
) {
  forms = inflections[pick % inflections.size].split_text(", ").list()
  term = hyphenated(forms[0], in_term)
  for form in forms {
    expect found([term], "See {hyphenated(form, in_use)}.") == [term]
  }
}

const scraps: List<Str> = ["a", "é", "e\u{301}", "\u{301}", "SD", " ", "-", ".", "(", ")", "[", "]"]

// That's more than the six words or signs that a listed term may have.
type Picks = List<u8> where it.size <= 15

test "a term is found as it's listed, whatever signs and accents it has" (picks: Picks) {
  term = "x" + picks.map(pick => scraps[pick % scraps.size]).join("")
  expect found([term], "See {term}: it's hard.") == [term]
}
