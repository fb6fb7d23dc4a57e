// What the original's title asks for doesn't vanish under a draft's title.
import error
import server/scenarios { TestClient }
import ../assignment { Assignment, Draft, Original, Passage, Term }
import ../college {
  approve, brief, findings_at, is_held_back, member, publish, quote, revision, set_assignment,
  sign_off, write_passages,
}
import ../main { with_server }
import ../verdicts { findings_in, linked, set_as }

const essay = "Write an essay."
const long_title = "Essay (2,000 words, due 3 May)"

fn set_titled(lecturer: TestClient, title: Str) -> Text {
  set_assignment(lecturer, brief(essay, title), [essay])
}

// Drafts the essay, with any passage for requirement 2, and returns the review's findings.
fn review_of(support: TestClient, id: Str, title: Text?, second: Text? = none) -> List<Text> {
  var passages = linked(essay)
  if second is some(text) { passages.push(Passage { text, covers: [2] }) }
  write_passages(support, id, passages, title)
  findings_at(support, id)
}

test "what a draft's title leaves out is a warning" with scenarios {
  with_server(() => {
    (lee, sue) = (member("lee", "lecturer"), member("sue", "support"))
    id = set_titled(lee, long_title)
    expect review_of(sue, id, none) == []
    expect review_of(sue, id, "Essay: 2000 words, due May 3") == []
    expect review_of(sue, id, "Essay") == ["unmarked? 2,000 words", "unmarked? 3 May"]
    expect approve(lee, id, revision(lee, id)).status() == 204

    ban = set_titled(lee, "Essay: do not use AI")
    expect review_of(sue, ban, "Essay: use AI") == ["unmarked? not"]
  })
}

test "a quote from the title is a requirement" with scenarios {
  with_server(() => {
    (lee, sue) = (member("lee", "lecturer"), member("sue", "support"))
    id = set_titled(lee, long_title)
    expect lee.post("/assignments/{id}/requirements", quote("due 3 May")).status() == 200

    expect review_of(sue, id, "Essay").has("not_covered: due 3 May")
    expect approve(lee, id, revision(lee, id)).status() == 409
    expect review_of(sue, id, "Essay", "It is due 9 May.").has("lost: 3 May")
    expect approve(lee, id, revision(lee, id)).status() == 409
    expect review_of(sue, id, "Essay", "It is due 3 May.") == ["unmarked? 2,000 words"]
    expect approve(lee, id, revision(lee, id)).status() == 204
    expect member("ann").get("/editions/{id}?requirement=2").contains("It is due 3 May.")
  })
}

test "a date that's in both the title and the text gets one warning, until it's quoted"
    with scenarios {
  with_server(() => {
    (lee, sue) = (member("lee", "lecturer"), member("sue", "support"))
    id = set_assignment(lee, brief("{essay} Send it on 3 May.", "Essay for 3 May"), [essay])
    expect review_of(sue, id, "Essay") == ["unmarked? 3 May"]

    expect lee.post("/assignments/{id}/requirements", quote("3 May")).status() == 200
    expect findings_at(sue, id) == ["not_covered: 3 May", "lost: 3 May"]
  })
}

test "a title's requirement can be signed off, and is outdated once the title changes"
    with scenarios {
  with_server(() => {
    (ann, lee, sue) = (member("ann"), member("lee", "lecturer"), member("sue", "support"))
    id = set_assignment(lee, brief(essay, "Essay (anonymous)"), [essay, "anonymous"])
    expect review_of(sue, id, "Essay", "Do not put your name on it.") == ["made_up: not"]
    expect is_held_back(lee, id)
    sign_off(lee, id, 2)
    publish(lee, id)

    expect lee.put("/assignments/{id}", brief(essay, "Essay")).status() == 200
    expect ann.get("/editions/{id}").status() == 404
    expect findings_at(lee, id) == ["outdated_quote: anonymous"]
    expect is_held_back(lee, id)
  })
}

const phrases: List<Str> = [
  "not", "unless", "must", "both", "500 words", "up to 9 pages", "3 May", "late Oct", "Part B",
  "art",
]

type Phrase = Int where 0 <= it < 10
type Fate = dropped | marked | kept
type Drawn = List<(Phrase, Fate)> where it.size <= 5

test "a title is marked and warned of as a text is, apart from what the edition's keeps" (
  drawn: Drawn,
) {
  // No phrase comes twice, so each has one fate.
  fates = Map.of(drawn, ((pick, fate)) => (Int(pick), fate))
  all = fates.map((pick, _) => phrases[pick])
  kept = fates.filter((_, fate) => fate is :kept).map((pick, _) => phrases[pick])
  rest = all.filter(it => not kept.has(it))
  var in_title = Assignment {
    original: Original { title: "Essay; {all.join("; ")}", text: essay },
    draft: Draft { title: "Task; {kept.join("; ")}" },
  }

  var in_text = Assignment {
    original: Original { title: "Essay", text: "{essay} Note; {rest.join("; ")}" },
  }

  for pick, fate in fates {
    if fate is not :marked { continue }
    in_title.mark(phrases[pick])
    in_text.mark(phrases[pick])
  }

  expect findings_in(in_title, shows_places: true) == findings_in(in_text, shows_places: true)
}

fn titled(title: Text) -> Assignment {
  var assignment = set_as(essay, title)
  assignment.mark(essay)
  assignment.rewrite(Draft { title: "Essay", passages: linked(essay) })
  assignment
}

test "a title doesn't keep a thing by saying it less often" {
  var assignment = titled("Do not copy, and do not use AI, in up to 9 pages")
  assignment.draft.title = "Do not copy, and use AI"
  expect findings_in(assignment, shows_places: true)
    == ["unmarked at original? not", "unmarked at original? up to 9 pages"]
}

test "no quote cuts a title's value short, or runs on into the text" {
  words = each("9 pages", "by 3", "3 May Write", "3 May\nWrite", "3 May\n\nWrite")
  expect titled("Up to 9 pages by 3 May").mark(words) fails error.Error { status: 409, .. }
}

test "a title's requirement is like any other" {
  var assignment = titled("Essay, due 3 May")
  assignment.list_term(Term { name: "essay", explanation: "The work for 3 May." })
  assignment.draft.title = "Task"
  expect findings_in(assignment, shows_places: true).has("made_up at term(\"essay\"): 3 May")

  assignment.mark("Essay")
  assignment.requote(2, "due 3 May")
  assignment.draft.passages.push(Passage { text: "It is due 3 May.", covers: [2] })
  expect findings_in(assignment, shows_places: true) == []

  assignment.original.title = "Essay"
  expect findings_in(assignment, shows_places: true)
    .has("outdated_quote at requirement(2): due 3 May")
}
