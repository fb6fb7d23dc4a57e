// Reading one requirement at a time, through the real server.
import tasks
import server/scenarios { TestClient, anonymous, kill, start }
import ../assignment { Passage }
import ../college { explain, member, publish, set_reworded, write_passages }
import ../main { with_server }

const story = "The story, told in short."
const hand_in = Passage { text: "Hand in a PDF by 3 May.", covers: [2, 3] }
const by_may = Passage { text: "Hand it in by 3 May.", covers: [2] }
const send_pdf = Passage { text: "Send a PDF.", covers: [3] }

fn essay_with(middle: List<Passage>) -> List<Passage> {
  [Passage { text: "Your essay" }, Passage { text: "Write a synopsis.", covers: [1] }]
    + middle
    + [Passage { text: "Use 200 words.", covers: [1] }]
}

// Gives the scene a student, the lecturer, a member of support and the published essay's id.
fn with_essay(scene: fn(TestClient, TestClient, TestClient, Str)) {
  with_server(() => {
    (lee, sue) = (member("lee", "lecturer"), member("sue", "support"))
    quotes: List<Text> = ["Write a synopsis of 200 words.", "Submit by 3 May.", "Submit a PDF."]
    id = set_reworded(lee, sue, quotes, essay_with([hand_in]))
    explain(sue, id, "synopsis", story)
    publish(lee, id)
    scene(member("ann"), lee, sue, id)
  })
}

// The text of each part, in brackets if it's tucked away.
fn texts(reader: TestClient, id: Str, query: Str) -> List<Text> {
  edition = reader.get("/editions/{id}{query}")
  List.filled_by(edition.int_at("parts.size"), at => {
    text = edition.text_at("parts.{at}.block.text")
    if edition.json_at("parts.{at}.is_tucked_away") == "true" { "({text})" } else { text }
  })
}

// All that the page shows.
fn page_body(reader: TestClient, id: Str, query: Str) -> Text {
  body = reader.get("/editions/{id}/page{query}").body
  body.cut_text("<main>").1?.strip_suffix("</main></html>") else panic("it isn't a page")
}

fn statuses(reader: TestClient, id: Str, query: Str) -> [Int; 2] {
  [reader.get("/editions/{id}{query}").status(), reader.get("/editions/{id}/page{query}").status()]
}

fn synopsis_page(opening: Str) -> Text {
  "<h1>Essay</h1>{opening}<summary>synopsis</summary><p>{story}</p></details>"
    + "<p>Write a synopsis.</p><p>Use 200 words.</p>"
}

test "a requirement comes with just its own passages, and their explanations" with scenarios {
  with_essay((ann, _, _, id) => {
    expect texts(ann, id, "?requirement=1")
      == ["Essay", story, "Write a synopsis.", "Use 200 words."]
    expect page_body(ann, id, "?requirement=1") == synopsis_page(`<details open="">`)
    expect texts(ann, id, "")
      == ["Essay", "Your essay", story, "Write a synopsis.", hand_in.text, "Use 200 words."]

    (whole, one) = (ann.get("/editions/{id}"), ann.get("/editions/{id}?requirement=1"))
    for field in ["title", "approved_at", "parts.0"] {
      expect one.json_at(field) == whole.json_at(field)
    }
  })
}

test "a passage that's linked to several requirements is shown whole for each" with scenarios {
  with_essay((ann, _, _, id) => {
    for query in ["?requirement=2", "?requirement=3", "?requirement=03"] {
      expect texts(ann, id, query) == ["Essay", hand_in.text]
      expect ann.get("/editions/{id}{query}").json_at("parts.1.block.covers") == "[2,3]"
      expect page_body(ann, id, query) == "<h1>Essay</h1><p>{hand_in.text}</p>"
    }
  })
}

test "a known word's explanation is tucked away in one requirement too" with scenarios {
  with_essay((ann, _, _, id) => {
    expect ann.put("/known-words/synopsis", "").status() == 204
    expect texts(ann, id, "?requirement=1")
      == ["Essay", "({story})", "Write a synopsis.", "Use 200 words."]
    expect page_body(ann, id, "?requirement=1") == synopsis_page("<details >")
    expect texts(member("bo"), id, "?requirement=1")
      == ["Essay", story, "Write a synopsis.", "Use 200 words."]
  })
}

test "a number that isn't a requirement gets 404, and anything else 400" with scenarios {
  with_essay((ann, lee, _, id) => {
    for number in ["4", "0", "-1", "9223372036854775807", "9".repeat(5_000)] {
      expect statuses(ann, id, "?requirement={number}") == [404, 404]
    }

    for other in ["two", "1.5", "1.0", "1e0", "", "-", "--1", "%201", "%FF", "1&requirement=2"] {
      expect (other, statuses(ann, id, "?requirement={other}")) == (other, [400, 400])
    }

    expect statuses(anonymous(), id, "?requirement=1") == [401, 401]
    expect statuses(ann, "nothing", "?requirement=1") == [404, 404]
    expect lee.delete("/assignments/{id}/approval").status() == 204
    expect statuses(ann, id, "?requirement=1") == [404, 404]
    expect statuses(ann, id, "?requirement=two") == [400, 400]
  })
}

test "a query that names no requirement gets the whole edition" with scenarios {
  with_essay((ann, _, _, id) => {
    for query in ["?", "?requirements=1", "?a=1&a=2", "?a", "?a=%FF", "?%FF=1", "?a=%", "?%=1"] {
      expect (query, texts(ann, id, query)) == (query, texts(ann, id, ""))
      expect page_body(ann, id, query) == page_body(ann, id, "")
    }
  })
}

test "a requirement goes by the published edition, and keeps its number" with scenarios {
  with_essay((ann, lee, sue, id) => {
    write_passages(sue, id, essay_with([by_may, send_pdf]))
    expect texts(ann, id, "?requirement=3") == ["Essay", hand_in.text]
    kill()
    start([])
    expect texts(ann, id, "?requirement=3") == ["Essay", hand_in.text]
    publish(lee, id)
    expect texts(ann, id, "?requirement=3") == ["Essay", send_pdf.text]

    expect lee.delete("/assignments/{id}/requirements/2").status() == 200
    write_passages(sue, id, essay_with([send_pdf]))
    publish(lee, id)
    expect statuses(ann, id, "?requirement=2") == [404, 404]
    expect texts(ann, id, "?requirement=3") == ["Essay", send_pdf.text]
  })
}

test "a term is explained first in each requirement, whatever becomes of the list" with scenarios {
  with_essay((ann, lee, sue, id) => {
    outline = Passage { text: "Send the outline as a PDF.", covers: [3] }
    write_passages(sue, id, essay_with([by_may, outline]))
    publish(lee, id)
    expect texts(ann, id, "?requirement=3") == ["Essay", outline.text]

    term = "/assignments/{id}/terms/synopsis"
    expect sue.put(term, `{"forms":["outline"]}`).status() == 200
    expect texts(ann, id, "?requirement=3") == ["Essay", story, outline.text]

    publish(lee, id)
    explain(sue, id, "synopsis", "Not approved.")
    expect texts(ann, id, "?requirement=3") == ["Essay", story, outline.text]
    expect lee.delete(term).status() == 200
    kill()
    start([])
    expect texts(ann, id, "?requirement=3") == ["Essay", story, outline.text]
  })
}

test "a requirement that's read while its assignment is deleted is whole or gone" with scenarios {
  with_essay((ann, lee, _, id) => {
    path = "/editions/{id}?requirement=1"
    before = ann.get(path).body
    replies = simulate(only: [], () => tasks.map_index(2, i => {
      if i == 0 { ann.get(path) } else { lee.delete("/assignments/{id}") }
    }))

    expect replies[1].status() == 204
    expect replies[0].status() == 404 or replies[0].body == before
  })
}
