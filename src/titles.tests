// What the original's title asks for doesn't vanish under a draft's title.
import json
import server/scenarios { TestClient }
import ./assignment { Passage }
import ./college { approve, member, quote, revision }
import ./main { with_server }

const essay = "Write an essay."
const long_title = "Essay (2,000 words, due 3 May)"

fn set_titled(lecturer: TestClient, title: Str) -> Text {
  brief = json.object().put("title", title).put("text", essay).finish()
  id = lecturer.post("/assignments", brief).text_at("id")
  expect lecturer.post("/assignments/{id}/requirements", quote(essay)).status() == 200
  id
}

// Drafts the essay, with any passage for requirement 2, and returns the review's findings.
fn review_of(support: TestClient, id: Str, title: Text?, second: Text? = none) -> List<Text> {
  var passages: List<Passage> = [Passage { text: essay, covers: [1] }]
  if second is some(text) { passages.push(Passage { text, covers: [2] }) }
  body = json.object().put("revision", revision(support, id)).put("title", title)
  expect support.put("/assignments/{id}/draft", body.put("passages", passages).finish()).status()
    == 200

  reply = support.get("/assignments/{id}/review")
  ["problems", "warnings"].flat_map(list => List.filled_by(reply.int_at("{list}.size"), at => {
    "{reply.text_at("{list}.{at}.kind")}: {reply.text_at("{list}.{at}.words")}"
  }))
}

test "what a draft's title leaves out is a warning" with scenarios {
  with_server(() => {
    (lee, sue) = (member("lee", "lecturer"), member("sue", "support"))
    id = set_titled(lee, long_title)
    expect review_of(sue, id, none) == []
    expect review_of(sue, id, "Essay: 2000 words, due May 3") == []
    expect review_of(sue, id, "Essay") == ["unmarked: 2,000 words", "unmarked: 3 May"]
    expect approve(lee, id, revision(lee, id)).status() == 204

    ban = set_titled(lee, "Essay: do not use AI")
    expect review_of(sue, ban, "Essay: use AI") == ["unmarked: not"]
  })
}

test "a quote from the title is a requirement" with scenarios {
  with_server(() => {
    (lee, sue) = (member("lee", "lecturer"), member("sue", "support"))
    id = set_titled(lee, long_title)
    expect lee.post("/assignments/{id}/requirements", quote("due 3 May")).status() == 200

    expect review_of(sue, id, "Essay").has("not_covered: due 3 May")
    expect approve(lee, id, revision(lee, id)).status() == 409
    expect review_of(sue, id, "Essay", "It is due 9 May.").has("lost: 3 May")
    expect approve(lee, id, revision(lee, id)).status() == 409
    expect review_of(sue, id, "Essay", "It is due 3 May.") == ["unmarked: 2,000 words"]
    expect approve(lee, id, revision(lee, id)).status() == 204
    expect member("ann").get("/editions/{id}?requirement=2").contains("It is due 3 May.")
  })
}
