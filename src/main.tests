import tasks
import server/access_test { Customer }
import server/request_search
import server/scenarios { Reply, anonymous }
import server/two_worlds
import ./college {
  admin_settings, approve, brief, draft, essay_passages, essay_requirements, explain, is_published,
  log_in, member, prepare_essay, publish_essay, quote, revision, set_essay, set_reworded, sign_off,
  signature, write_draft, write_passages,
}
import ./verdicts { linked }

pub fn with_server(scene: fn()) { scenarios.run(main, settings: admin_settings, scene) }

test "the health check needs no token" with scenarios {
  with_server(() => { expect anonymous().get("/healthz").status() == 200 })
}

test "only a lecturer sets an assignment" with scenarios {
  with_server(() => {
    essay = `{"title":"Essay","text":"Write 500 words."}`
    expect member("lee", "lecturer").post("/assignments", essay).status() == 201
    expect member("sue", "support").post("/assignments", essay).status() == 403
    expect member("ann").post("/assignments", essay).status() == 403
    expect anonymous().post("/assignments", essay).status() == 401
  })
}

test "support staff see an assignment, but only its lecturer rewords it" with scenarios {
  with_server(() => {
    (lee, mo, sue) = (member("lee", "lecturer"), member("mo", "lecturer"), member("sue", "support"))
    id = lee.post("/assignments", `{"title":"Essay","text":"Write 500 words."}`).text_at("id")
    (path, longer) = ("/assignments/{id}", `{"title":"Essay","text":"Write 900 words."}`)

    expect sue.get("/assignments").text_at("items.0.id") == id
    expect mo.get("/assignments").int_at("items.size") == 0
    expect member("ann").get(path).status() == 403
    expect sue.put(path, longer).status() == 403 and sue.delete(path).status() == 403
    expect mo.put(path, longer).status() == 404

    expect lee.put(path, longer).int_at("revision") == 2
    expect sue.get(path).text_at("text") == "Write 900 words."
    expect log_in("admin").delete(path).status() == 204
    expect lee.get(path).status() == 404
  })
}

test "only its lecturer marks an assignment's requirements" with scenarios {
  with_server(() => {
    (lee, sue) = (member("lee", "lecturer"), member("sue", "support"))
    path = "/assignments/{set_essay(lee)}/requirements"
    expect sue.post(path, quote("Candidates")).status() == 403
    expect sue.put("{path}/1", quote("Candidates")).status() == 403
    expect sue.delete("{path}/1").status() == 403
    expect lee.post(path, quote("thousand words, or so")).text_at("error") == "not_a_quote"
    expect lee.delete("{path}/1").int_at("requirements.0.number") == 2
  })
}

test "each route for staff lets in just the roles that README.md lists" with scenarios {
  with_server(() => {
    (lee, sue) = (member("lee", "lecturer"), member("sue", "support"))
    callers = [
      ("lecturer", lee),
      ("support", sue),
      ("admin", log_in("admin")),
      ("student", member("ann")),
    ]
    routes: List<(Str, Str, Text, Str, Int)> = [
      ("GET", "", "", "lecturer support admin", 200),
      ("PUT", "", brief("Write."), "lecturer", 200),
      ("DELETE", "", "", "lecturer admin", 204),
      ("POST", "/requirements", quote("critical"), "lecturer", 200),
      ("PUT", "/requirements/1", quote("critical"), "lecturer", 200),
      ("DELETE", "/requirements/1", "", "lecturer", 200),
      ("PUT", "/requirements/1/sign-off", signature(6), "lecturer", 200),
      ("DELETE", "/requirements/1/sign-off", "", "lecturer", 200),
      ("PUT", "/terms/viva", `{}`, "lecturer support", 200),
      ("DELETE", "/terms/extension", "", "lecturer", 200),
      ("PUT", "/draft", draft(6, essay_passages()), "support", 200),
      ("PUT", "/draft", `{"revision":6,"title":null,"passages":[]}`, "support", 200),
      ("GET", "/review", "", "lecturer support admin", 200),
      ("PUT", "/approval", `{"revision":6}`, "lecturer", 204),
      ("DELETE", "/approval", "", "lecturer admin", 204),
    ]

    for (method, path, body, allowed, success) in routes {
      for (role, caller) in callers {
        status = caller.call(method, "/assignments/{publish_essay(lee, sue)}{path}", body).status()
        expect (role, method, path, status)
          == (role, method, path, if allowed.contains(role) { success } else { 403 })
      }
    }
  })
}

test "when two writers save over the same revision, one is told" with scenarios {
  with_server(() => {
    (lee, writers) =
      (member("lee", "lecturer"), [member("sue", "support"), member("sam", "support")])
    id = set_essay(lee)
    seen = revision(lee, id)
    statuses = simulate(only: [], () => tasks.map_index(2, i => {
      body = draft(seen, essay_passages("By writer {i}."))
      writers[i].put("/assignments/{id}/draft", body).status()
    }))

    expect statuses.sorted() == [200, 409]
    winner = if statuses[0] == 200 { 0 } else { 1 }
    expect lee.get("/assignments/{id}").text_at("draft.passages.1.text") == "By writer {winner}."
  })
}

test "support staff explain a term, but only the lecturer unlists it" with scenarios {
  with_server(() => {
    (lee, sue) = (member("lee", "lecturer"), member("sue", "support"))
    path = "/assignments/{set_essay(lee)}/terms/I%2FO"
    expect lee.put(path, `{}`).text_at("terms.0.name") == "I/O"
    expect sue.put(path, `{"explanation":" \u200b- "}`).status() == 400
    expect sue.put(path, `{"explanation":"In and out."}`).int_at("terms.size") == 1
    expect sue.delete(path).status() == 403
    expect lee.delete(path).int_at("terms.size") == 0
  })
}

test "a review says what's wrong with a draft, until it's mended" with scenarios {
  with_server(() => {
    (lee, sue) = (member("lee", "lecturer"), member("sue", "support"))
    id = set_essay(lee)
    explain(sue, id, "extension", "More time.")
    write_draft(sue, id, "Hand it in by 5pm on 21 March 2027.")

    wrong = sue.get("/assignments/{id}/review")
    expect wrong.json_at("is_ready") == "false" and wrong.int_at("problems.size") == 3
    expect [0, 1, 2].map(i => wrong.text_at("problems.{i}.words"))
      == ["twelfth of March 2027", "unless", "21 March 2027"]
    expect wrong.json_at("problems.0.place") == `{"requirement":2}`

    write_draft(sue, id)
    mended = lee.get("/assignments/{id}/review")
    expect mended.json_at("is_ready") == "true"
    expect mended.int_at("difficulty.draft_grade") < mended.int_at("difficulty.original_grade")
    expect mended.json_at("preview.2")
      == `{"kind":"explanation","term":"extension","text":"More time."}`
  })
}

test "only its lecturer approves a draft, and only one that's ready" with scenarios {
  with_server(() => {
    (lee, sue) = (member("lee", "lecturer"), member("sue", "support"))
    id = prepare_essay(lee, sue)
    seen = revision(lee, id)
    for other in [sue, log_in("admin"), member("ann")] {
      expect approve(other, id, seen).status() == 403
    }

    expect approve(member("mo", "lecturer"), id, seen).status() == 404

    expect lee.put("/assignments/{id}/terms/hand", `{}`).status() == 200
    expect approve(lee, id, seen).text_at("error") == "stale"
    expect approve(lee, id, seen + 1).text_at("error") == "held_back"
    expect not is_published(lee, id)

    explain(sue, id, "hand", "To give.")
    expect approve(lee, id, seen + 2).status() == 204
    expect lee.get("/assignments/{id}").int_at("published_revision") == seen + 2
  })
}

test "a reversed limit is held back, and a thing said less often is a warning" with scenarios {
  with_server(() => {
    (ann, lee, sue) = (member("ann"), member("lee", "lecturer"), member("sue", "support"))
    original = "Use 10 slides or fewer. Do not use Wikipedia and do not use AI tools."
    id = lee.post("/assignments", brief(original)).text_at("id")
    path = "/assignments/{id}"
    expect lee.post("{path}/requirements", quote("Use 10 slides")).text_at("error") == "not_a_quote"
    expect lee.post("{path}/requirements", quote(original)).status() == 200

    for (limit, is_faithful) in [("or more", false), ("maximum", true)] {
      write_passages(sue, id, linked("Use 10 slides {limit}. Do not use Wikipedia. Use AI tools."))

      review = lee.get("{path}/review")
      expect (review.int_at("problems.size") == 0) == is_faithful
      expect review.int_at("warnings.size") == 1
      expect ["kind", "place", "words"].map(field => review.json_at("warnings.0.{field}"))
        == [`"said_less"`, `{"requirement":1}`, `"not"`]

      reply = approve(lee, id, revision(lee, id))
      expect if is_faithful { reply.status() == 204 } else { reply.text_at("error") == "held_back" }
      expect ann.get("/editions/{id}").status() == if is_faithful { 200 } else { 404 }
    }
  })
}

test "a student meets a term's explanation first, and staff are told if it wasn't found"
    with scenarios {
  with_server(() => {
    (ann, lee, sue) = (member("ann"), member("lee", "lecturer"), member("sue", "support"))
    id = set_reworded(lee, sue, ["Write a synopsis."], linked("Tell the story in short."))
    path = "/assignments/{id}"

    expect sue.put("{path}/terms/synopsis", `{}`).status() == 200
    explain(sue, id, "narrative (story)".percent_encode(), "What takes place.")
    expect lee.get("{path}/review").json_at("warnings") == "[]"

    expect sue.put("{path}/terms/synopsys", `{}`).status() == 200
    review = lee.get("{path}/review")
    expect review.int_at("warnings.size") == 1
    expect ["kind", "place"].map(field => review.json_at("warnings.0.{field}"))
      == [`"term_not_found"`, `{"term":"synopsys"}`]

    expect approve(lee, id, revision(lee, id)).status() == 204
    expect ann.get("/editions/{id}").text_at("parts.1.block.term") == "narrative (story)"
  })
}

type Upset = reword | mark | requote | unmark | list_used_term | withdraw

test "an edition is withdrawn when it no longer stands for its assignment" with scenarios {
  upset = each(Upset.all)
  with_server(() => {
    (lee, sue) = (member("lee", "lecturer"), member("sue", "support"))
    id = publish_essay(lee, sue)
    path = "/assignments/{id}"
    explain(sue, id, "viva", "A spoken exam.")
    write_draft(sue, id, "Not finished yet.")
    expect sue.delete("{path}/approval").status() == 403
    expect is_published(lee, id)

    _ = match upset {
      :reword => lee.put(path, brief("{essay_requirements.join(" ")} Add a graph."))
      :mark => lee.post("{path}/requirements", quote("critical"))
      :requote => lee.put("{path}/requirements/1", quote("critical"))
      :unmark => lee.delete("{path}/requirements/1")
      :list_used_term => sue.put("{path}/terms/hand", `{"explanation":"To give."}`)
      :withdraw => lee.delete("{path}/approval")
    }

    expect not is_published(lee, id)
  })
}

fn tucked_away(edition: Reply) -> List<Text> {
  List
    .filled_by(edition.int_at("parts.size"), at => "parts.{at}")
    .filter(part => edition.json_at("{part}.is_tucked_away") == "true")
    .map(part => edition.text_at("{part}.block.text"))
}

test "a student gets just what was approved, with the words that they know tucked away"
    with scenarios {
  with_server(() => {
    (ann, lee, sue) = (member("ann"), member("lee", "lecturer"), member("sue", "support"))
    id = prepare_essay(lee, sue)
    path = "/editions/{id}"
    expect ann.get(path).status() == 404 and ann.get("/editions").int_at("items.size") == 0

    expect approve(lee, id, revision(lee, id)).status() == 204
    write_draft(sue, id, "Not finished yet.")
    expect ann.get("/editions").text_at("items.0.title") == "Essay"
    expect ann.get(path).text_at("parts.4.block.text") == college.plain_deadline
    expect anonymous().get(path).status() == 401

    for word in ["Extension", "essay", "write"] { _ = ann.put("/known-words/{word}", "") }
    expect tucked_away(ann.get(path)) == ["More time."]
    expect ann.get("{path}/page").body.contains("<details ><summary>extension")
    expect tucked_away(member("bo").get(path)) == []

    expect lee.delete("/assignments/{id}").status() == 204
    expect ann.get(path).status() == 404
  })
}

test "edits that race with an approval never reach a student" with scenarios {
  with_server(() => {
    (ann, lee, sue) = (member("ann"), member("lee", "lecturer"), member("sue", "support"))
    id = prepare_essay(lee, sue)
    seen = revision(lee, id)
    unseen = draft(seen, essay_passages("{college.plain_deadline} Bring cake."))
    statuses = simulate(only: [], () => tasks.map_index(2, i => {
      if i == 0 { return approve(lee, id, seen).status() }
      sue.put("/assignments/{id}/draft", unseen).status()
    }))

    edition = ann.get("/editions/{id}")
    expect (statuses[0], statuses[1], edition.status()) is (204, 200, 200) | (409, 200, 404)
    expect not edition.contains("cake")
  })
}

test "a deadline that moves during an approval leaves no edition up" with scenarios {
  with_server(() => {
    (lee, devices) = (member("lee", "lecturer"), [log_in("lee"), log_in("lee")])
    id = prepare_essay(lee, member("sue", "support"))
    seen = revision(lee, id)
    moved = brief(essay_requirements.join(" ").replace("twelfth", "fifth"))
    statuses = simulate(only: [], () => tasks.map_index(2, i => {
      if i == 0 { return approve(devices[i], id, seen).status() }
      devices[i].put("/assignments/{id}", moved).status()
    }))

    expect statuses is [204 | 409, 200]
    expect lee.get("/editions/{id}").status() == 404
  })
}

// This runs many times, each with a different crash, power loss or fault of the disk.
test "whatever fails, a moved deadline and the old edition are never saved together"
    with scenarios {
  with_server(() => {
    lee = member("lee", "lecturer")
    id = publish_essay(lee, member("sue", "support"))
    moved = brief(essay_requirements.join(" ").replace("twelfth", "fifth"))
    reply = simulate(() => lee.put("/assignments/{id}", moved))

    is_moved = lee.get("/assignments/{id}").text_at("text").contains("fifth")
    if reply.end is :status(200) { expect is_moved }
    expect lee.get("/editions/{id}").status() == if is_moved { 404 } else { 200 }
  })
}

test "a student marks and unmarks words, from two devices at once" with scenarios {
  with_server(() => {
    (devices, words) = ([member("ann"), log_in("ann")], ["Peer-Review", "cite"])
    _ = simulate(
      only: [],
      () => tasks.map_index(2, i => devices[i].put("/known-words/{words[i]}", "")),
    )
    expect devices[0].get("/known-words").json_at("words") == `["cite","peer review"]`
    expect devices[0].delete("/known-words/peer%20review").status() == 204
    expect devices[1].get("/known-words").json_at("words") == `["cite"]`
  })
}

test "a student has at most 2,000 known words" with scenarios {
  set_time_limit(120s)
  with_server(() => {
    ann = member("ann")
    for number in 0..2_000 { expect ann.put("/known-words/{number}", "").status() == 204 }
    expect ann.put("/known-words/cite", "").text_at("error") == "too_many"
    expect ann.get("/known-words").int_at("words.size") == 2_000
  })
}

test "a short request can't store a long known word" with scenarios {
  with_server(() => {
    // Each of these characters is saved as a phrase of 33 bytes.
    ann = member("ann")
    expect ann.put("/known-words/{"%EF%B7%BA".repeat(60)}", "").status() == 400

    // These have 4 bytes, which is the most that any has.
    expect ann.put("/known-words/{"%F0%A0%80%80".repeat(60)}", "").status() == 204
  })
}

test "a known word can be unmarked as it's listed, or as it was typed" with scenarios {
  with_server(() => {
    ann = member("ann")
    for typed in ["Peer-Review", "C++", "5\u{2103}", "and\u{2026}so", "boss's's", "E=mc²"] {
      for is_as_listed in [true, false] {
        expect ann.put("/known-words/{typed.percent_encode()}", "").status() == 204
        word = if is_as_listed { ann.get("/known-words").text_at("words.0") } else { typed }
        expect ann.delete("/known-words/{word.percent_encode()}").status() == 204
        expect ann.get("/known-words").json_at("words") == "[]"
      }
    }
  })
}

// Ann marks a word in only one of two worlds. Then the others try every route, and the test fails
// if they're sent anything different.
test "nobody else can tell which words Ann knows" with scenarios {
  two_worlds.run(with_server, worlds => {
    (ann, lee, sue) = (member("ann"), member("lee", "lecturer"), member("sue", "support"))
    _ = publish_essay(lee, sue)
    _ = worlds.secretly(
      owner: ann,
      outsiders: [member("bo"), lee, sue, log_in("admin"), anonymous()],
      () => ann.put("/known-words/appraisal", ""),
    )
  })
}

// The customers that this server keeps apart are its lecturers.
fn set_up_customer(name: Str) -> Customer {
  (lecturer, spare) = (member(name, "lecturer"), log_in(name))
  (id, support) = (set_essay(lecturer), member("{name}-support", "support"))
  expect lecturer.put("/assignments/{id}/requirements/1", quote(essay_requirements[0])).status()
    == 200
  explain(lecturer, id, "extension", "More time, from {name}.")
  expect lecturer.put("/known-words/{name}", "").status() == 204
  write_draft(support, id)
  sign_off(lecturer, id)
  expect approve(lecturer, id, revision(lecturer, id)).status() == 204
  Customer {
    people: [lecturer],
    staff: [log_in("admin"), support],
    staff_only: ["/members/*", "/assignments/:id/draft"],
    leavers: [(spare, spare.new_request("POST", "/logout", ""))],
  }
}

test "each route keeps lecturers apart" with scenarios {
  set_time_limit(5m)
  access_test.run(with_server, set_up_customer, [:shared("/editions/*")])
}

// This sends thousands of generated requests, and fails if one breaks a rule in state.stet, causes
// a panic or gets a 500.
test "no sequence of requests breaks a rule" (seed: request_search.Seed) with scenarios {
  request_search.run(with_server, seed, set_up_customer)
}
