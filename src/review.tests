import ./assignment { Draft, Passage }
import ./verdicts { findings_in, set_as }

// An assignment that's ready to be published.
fn report() -> Assignment {
  var assignment = Assignment {
    original: Original { title: "Report 1", text: "Include a 150-word abstract." },
  }

  assignment.mark("Include a 150-word abstract.")
  assignment.list_term(Term { name: "abstract", explanation: "A short summary." })
  assignment.rewrite(Draft {
    passages: [Passage { text: "Add an abstract of 150 words.", covers: [1] }],
  })

  assignment
}

fn findings_after(change: fn(edit Assignment)) -> List<Text> {
  var assignment = report()
  change(edit assignment)
  findings_in(assignment)
}

expect findings_after(_ => {}) == []

test "the marks have to fit the original" {
  expect findings_after(it => it.unmark(1))
    == ["nothing_marked: ", "made_up: 150 words", "unmarked? 150-word"]
  expect findings_after(it => it.original.text = "Include a 250-word abstract.")
    == ["outdated_quote: Include a 150-word abstract.", "unmarked? 250-word"]
  expect findings_after(it => it.original.text = "{it.original.text} It must be in on 3 May.")
    == ["unmarked? must", "unmarked? 3 May"]
}

test "a title can't change a value, or use a difficult term" {
  expect findings_after(it => it.draft.title = "Your report 1") == []
  expect findings_after(it => it.draft.title = "Your report") == ["unmarked? 1"]
  expect findings_after(it => it.draft.title = "Report 2") == ["made_up: 2", "unmarked? 1"]
  expect findings_after(it => it.original.title = "Abstracts") == ["term_in_title: abstract"]
}

test "an explanation can't bring in a date or a length" {
  expect findings_after(it => it.terms[0].explanation = "The main points, in 150 words.") == []
  expect findings_after(it => it.terms[0].explanation = "The main points, in 200 words.")
    == ["made_up: 200 words"]
  expect findings_after(it => it.terms[0].explanation = "What you send on Monday.")
    == ["made_up: Monday"]
  measure = each("5 mg/ml", "5 square metres")
  expect findings_after(it => it.terms[0].explanation = "Use {measure}.") == ["made_up: {measure}"]
  expect findings_after(it => it.terms[0].explanation = "It has two jobs.") == ["word_added? two"]
}

test "an explanation can't bring in a time, however it's written" {
  time = each("tomorrow", "next week", "week 9", "5:30", "9/6/27", "9.6.27", "31/02/2027", "1,5 h")
  expect findings_after(it => it.terms[0].explanation = "Send it: {time}.") == ["made_up: {time}"]
  expect findings_after(it => it.terms[0].explanation = "Send it at 5 o'clock.") == ["made_up: 5"]
  number = each("2015", "2:1", "A4", "3rd")
  expect findings_after(it => it.terms[0].explanation = "As in {number}.")
    == ["word_added? {number}"]
}

test "a term's name can't bring in a date, since it's shown with its explanation" {
  expect findings_after(it => it.terms[0] = Term {
    ..it.terms[0],
    name: "9 June",
    forms: ["abstract"],
  }) == ["made_up: 9 June"]
}

test "a new limit on one of the original's values is a warning in an explanation" {
  expect findings_after(it => it.terms[0].explanation = "It has at least 150 words.")
    == ["word_added? at least 150 words"]
}

test "only a term that's used needs an explanation, even if it's used in another" {
  expect findings_after(it => it.list_term(Term { name: "viva" })) == ["term_not_found? viva"]
  expect findings_after(it => it.list_term(Term { name: "summary" })) == ["no_explanation: summary"]
  expect findings_after(it => it.list_term(Term { name: "summary", explanation: "An abstract." }))
    == ["circular: abstract"]
}

test "a listed term is a warning just if it's in neither the original nor the preview" {
  place = each(0..7)
  found = findings_after(it => {
    it.list_term(Term { name: "Viva", explanation: "A spoken exam.", forms: ["oral"] })
    it.draft.title = "Report"
    match place {
      0 => it.original.title = "Viva"
      1 => it.original.text = "{it.original.text} Come to orals."
      2 => it.draft.title = "Viva"
      3 => it.draft.passages.push(Passage { text: "Come to the viva." })
      4 => it.terms[0].explanation = "A summary for the viva."

      // This term is in the original, but its explanation isn't in the preview.
      5 => it.list_term(Term { name: "include", explanation: "Put in the viva." })
      else => {}
    }
  })

  expect found.filter(it => it.starts_with("term_not_found"))
    == if place < 5 { [] } else { ["term_not_found? Viva"] }
}

test "a hard sentence is a warning" {
  hard = "Incorporate a comprehensive introductory abstract comprising 150 words."
  expect findings_after(it => it.draft.passages[0].text = hard) == ["hard_sentence? {hard}"]
  expect findings_after(it => it.terms[0].explanation = hard) == ["hard_sentence? {hard}"]
}

test "an explanation can't bring in a measurement, whatever its unit" {
  measure = each("5 teaching weeks", "5 miles", "5 nautical miles", "5 mM", "5 MPa", "5 Mb", "¥5")
  expect findings_after(it => it.terms[0].explanation = "Use {measure}.")
    .any(it => it.starts_with("made_up"))
}

fn unmarked_in(text: Text, all_quotes: [Text]) -> List<Text> {
  var assignment = set_as(text)
  for quote in all_quotes { assignment.mark(quote) }
  unmarked(assignment.original, assignment.title()).map(it => it.words)
}

test "a \"not\" that's left unmarked is a warning, even if another requirement has one" {
  expect unmarked_in("Do not use Wikipedia. Do not use AI.", ["use Wikipedia.", "Do not use AI."])
    == ["not"]
  expect unmarked_in("You must cite it. You must sign it.", ["You must cite it."]) == ["must"]
}

type Sign = Int where 0 <= it < 5
type Sentences = List<(Sign, Bool)> where it.size <= 6

test "a warning lists just what's in the sentences that aren't marked" (drawn: Sentences) {
  signs = ["not", "unless", "must", "500 words", "3 May"]
  topics = ["art", "law", "war", "tea", "oil", "ice"]
  var text = "Read this.", marked = List<Text>(), expected = Set<Text>()
  for at, (pick, is_marked_here) in drawn {
    sentence = "For {topics[at]}: {signs[pick]}."
    text.add(" {sentence}")
    if is_marked_here { marked.push(sentence) } else { expected.add(signs[pick]) }
  }

  expect unmarked_in(text, marked) == expected.keys()
}

test "a review says which passage has a hidden mark" {
  var assignment = report()
  assignment.draft.passages.push(Passage { text: "Keep it \u{202e}short." })
  expect Review(assignment).problems.map(it => (it.kind, it.place)) == [(:hidden_mark, :passage(2))]
}
