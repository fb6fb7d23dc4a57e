// Signing off, through the real server.
import tasks
import server/scenarios { TestClient, kill, start }
import ../assignment { Passage }
import ../college {
  approve, brief, draft, is_held_back, is_ready, log_in, member, publish, quote, revision,
  set_reworded, sign_off_path, signature, write_passages,
}
import ../main { with_server }
import ../verdicts { linked }

const anonymous_work = "Work must be anonymous."
const no_name = "Do not put your name on it."

// As JSON.
fn reason(staff: TestClient, id: Str) -> Text {
  staff.get("/assignments/{id}/review").json_at("side_by_side.0.reason")
}

test "a lecturer signs off, gives another reason and takes it back" with scenarios {
  with_server(() => {
    (lee, sue) = (member("lee", "lecturer"), member("sue", "support"))
    id = set_reworded(lee, sue, ["Submit a PDF."], linked("Send a PDF."))
    (path, seen) = (sign_off_path(id), revision(lee, id))
    expect reason(sue, id) == "null"

    signed = lee.put(path, signature(seen))
    expect signed.int_at("revision") == seen + 1
    expect signed.body == lee.get("/assignments/{id}").body
    expect lee.put(path, signature(seen + 1, "é".repeat(500))).int_at("revision") == seen + 2

    kill()
    start([])
    expect reason(sue, id) == "\"{"é".repeat(500)}\""
    for later in 3..=4 {
      expect lee.delete(path).int_at("revision") == seen + later
      expect reason(sue, id) == "null"
    }
  })
}

test "a refused sign-off changes nothing" with scenarios {
  with_server(() => {
    (lee, sue) = (member("lee", "lecturer"), member("sue", "support"))
    id = set_reworded(lee, sue, [anonymous_work], [Passage { text: no_name }])
    (path, seen) = (sign_off_path(id), revision(lee, id))
    for (caller, target, status) in [
      (sue, path, 403),
      (member("ann"), path, 403),
      (log_in("admin"), path, 403),
      (member("mo", "lecturer"), path, 404),
      (lee, sign_off_path(id, 7), 404),
    ] {
      expect caller.put(target, signature(seen)).status() == status
      expect caller.delete(target).status() == status
    }

    for (claimed, code) in [(seen - 1, "stale"), (seen, "not_covered")] {
      reply = lee.put(path, signature(claimed))
      expect reply.status() == 409 and reply.text_at("error") == code
    }

    for words in ["", " - ", "a".repeat(501)] {
      expect lee.put(path, signature(seen, words)).status() == 400
    }

    expect revision(lee, id) == seen and reason(lee, id) == "null"
  })
}

test "a review has each requirement beside its passages" with scenarios {
  with_server(() => {
    (lee, sue) = (member("lee", "lecturer"), member("sue", "support"))
    id = set_reworded(
      lee,
      sue,
      ["Read.", "Write.", "Rest."],
      [
        Passage { text: "Pen it.", covers: [2, 2] },
        Passage { text: "Your essay" },
        Passage { text: "Look, then pen.", covers: [2, 1] },
      ],
    )
    college.sign_off(lee, id, 2)
    expect sue.get("/assignments/{id}/review").json_at("side_by_side")
      == `[{"number":1,"quote":"Read.","passages":["Look, then pen."],"reason":null},`
        + `{"number":2,"quote":"Write.","passages":["Pen it.","Look, then pen."],`
        + `"reason":"It means the same."},`
        + `{"number":3,"quote":"Rest.","passages":[],"reason":null}]`
  })
}

test "a sign-off ends for good just when its passages change" with scenarios {
  (first, second, other) = (
    Passage { text: "Look.", covers: [1] },
    Passage { text: "Look, then pen.", covers: [1, 2] },
    Passage { text: "Pen it.", covers: [2] },
  )
  edits: List<(List<Passage>, Bool)> = [
    ([first, second, other], true),
    ([Passage { text: "Your essay" }, first, second, other], true),
    ([first, other, second], true),
    ([first, second], true),
    ([first, Passage { ..second, covers: [2, 1, 2] }, other], true),
    ([Passage { ..first, text: "look." }, second, other], false),
    ([first, Passage { ..second, covers: [1] }, other], false),
    ([Passage { ..first, covers: [1, 2] }, second, other], false),
    ([first, second, Passage { ..other, covers: [1, 2] }], false),
    ([first, second, second, other], false),
    ([second, other], false),
    ([second, first, other], false),
  ]
  with_server(() => {
    (lee, sue) = (member("lee", "lecturer"), member("sue", "support"))
    for (passages, stays) in edits {
      id = set_reworded(lee, sue, ["Read.", "Write."], [first, second, other])
      college.sign_off(lee, id)
      write_passages(sue, id, passages)
      expect (passages, reason(lee, id) != "null") == (passages, stays)
      write_passages(sue, id, [first, second, other])
      expect (passages, reason(lee, id) != "null") == (passages, stays)
    }
  })
}

test "a sign-off ends for good just when its quote or its links change" with scenarios {
  edits: List<(Str, Str, Text, Bool)> = [
    ("PUT", "/requirements/1", quote("Read it."), true),
    ("PUT", "/requirements/2", quote("Write"), true),
    ("POST", "/requirements", quote("Rest"), true),
    ("DELETE", "/requirements/3", "", true),
    ("DELETE", "/requirements/2/sign-off", "", true),
    ("PUT", "", brief("Read it. Sleep."), true),
    ("PUT", "/terms/pen", `{}`, true),
    ("PUT", "/requirements/1", quote("Read"), false),
    ("DELETE", "/requirements/2", "", false),
  ]
  with_server(() => {
    (lee, sue) = (member("lee", "lecturer"), member("sue", "support"))
    passages: List<Passage> = [Passage { text: "Look, then pen.", covers: [1, 2] }]
    for (method, path, body, stays) in edits {
      id = set_reworded(lee, sue, ["Read it.", "Write it.", "Rest."], passages)
      college.sign_off(lee, id)
      expect lee.call(method, "/assignments/{id}{path}", body).status() == 200
      expect lee.put("/assignments/{id}/requirements/1", quote("Read it.")).status() == 200
      expect (path, body, reason(lee, id) != "null") == (path, body, stays)
    }

    id = set_reworded(lee, sue, ["Read it."], linked("Look."))
    college.sign_off(lee, id)
    expect lee.delete("/assignments/{id}/requirements/1").status() == 200
    expect lee.post("/assignments/{id}/requirements", quote("Read it.")).status() == 200
    write_passages(sue, id, [Passage { text: "Look.", covers: [2] }])
    expect reason(lee, id) == "null"
  })
}

test "a passage that's changed during a sign-off is never signed" with scenarios {
  with_server(() => {
    (lee, sue) = (member("lee", "lecturer"), member("sue", "support"))
    id = set_reworded(lee, sue, [anonymous_work], linked(no_name))
    seen = revision(lee, id)
    unseen = draft(seen, linked("Do not work."))
    statuses = simulate(only: [], () => tasks.map_index(2, i => {
      if i == 0 { return lee.put(sign_off_path(id), signature(seen)).status() }
      sue.put("/assignments/{id}/draft", unseen).status()
    }))

    shown = lee.get("/assignments/{id}/review").text_at("side_by_side.0.passages.0")
    expect (statuses[0], statuses[1], shown, reason(lee, id))
      == if statuses[0] == 200 {
        (200, 409, no_name, `"It means the same."`)
      } else {
        (409, 200, "Do not work.", "null")
      }
  })
}

// Returns the id of an edition that's up thanks to a sign-off.
fn publish_signed(lecturer: TestClient, support: TestClient) -> Text {
  id = set_reworded(lecturer, support, [anonymous_work], linked(no_name))
  college.sign_off(lecturer, id)
  publish(lecturer, id)
  id
}

test "a sign-off lets a fair rewording through, and students see nothing of it" with scenarios {
  with_server(() => {
    (ann, lee, sue) = (member("ann"), member("lee", "lecturer"), member("sue", "support"))
    id = set_reworded(lee, sue, [anonymous_work], linked(no_name))
    held = sue.get("/assignments/{id}/review")
    expect is_held_back(lee, id) and held.int_at("problems.size") == 1
    expect ["kind", "words", "can_sign_off"].map(field => held.json_at("problems.0.{field}"))
      == [`"made_up"`, `"not"`, "true"]
    expect held.json_at("accepted") == "[]" and reason(sue, id) == "null"

    college.sign_off(lee, id)
    signed = sue.get("/assignments/{id}/review")
    expect signed.int_at("revision") == held.int_at("revision") + 1
    expect signed.json_at("accepted") == held.json_at("problems")
    expect signed.json_at("warnings") == held.json_at("warnings")
    expect ["kind", "words"].map(it => signed.text_at("warnings.0.{it}"))
      == ["word_dropped", "must"]
    expect signed.json_at("side_by_side")
      == `[{"number":1,"quote":"Work must be anonymous.",`
        + `"passages":["Do not put your name on it."],"reason":"It means the same."}]`

    publish(lee, id)
    for shown in [ann.get("/editions/{id}"), ann.get("/editions/{id}/page")] {
      expect shown.contains(no_name)
      expect not ["the same", "sign_off", "thanks"].any(it => shown.contains(it))
    }
  })
}

test "a sign-off accepts the words of a length of time that changes sides, but not the change"
    with scenarios {
  with_server(() => {
    (lee, sue) = (member("lee", "lecturer"), member("sue", "support"))
    turned = linked("Hand it in 48 hours after the exam.")
    id = set_reworded(lee, sue, ["Submit 2 days before the exam."], turned)
    college.sign_off(lee, id)

    review = lee.get("/assignments/{id}/review")
    expect List.filled_by(
      review.int_at("accepted.size"),
      at => review.text_at("accepted.{at}.words"),
    ) == ["before", "after"]
    expect review.int_at("problems.size") == 1
    expect ["kind", "words", "can_sign_off"].map(field => review.json_at("problems.0.{field}"))
      == [`"lost"`, `"2 days before"`, "false"]
    expect is_held_back(lee, id)
  })
}

test "an edition outlasts the sign-off that it rests on, until that's taken back" with scenarios {
  with_server(() => {
    (ann, lee, sue) = (member("ann"), member("lee", "lecturer"), member("sue", "support"))
    id = publish_signed(lee, sue)
    edition = ann.get("/editions/{id}").body
    expect edition.contains(no_name)
    drafts: List<(List<Passage>, Bool)> = [
      (linked(no_name), true),
      ([Passage { text: "Your essay" }, Passage { text: no_name, covers: [1] }], true),
      (linked("Do not put your number on it."), false),
      (linked(no_name), false),
    ]

    for (passages, is_signed) in drafts {
      write_passages(sue, id, passages)
      expect if is_signed { is_ready(sue, id) } else { is_held_back(lee, id) }
      expect (reason(sue, id) != "null") == is_signed
      expect ann.get("/editions/{id}").body == edition
    }

    kill()
    start([])
    reply = lee.delete(sign_off_path(id))
    expect reply.status() == 200 and not reply.contains("published_revision")
    expect ann.get("/editions/{id}").status() == 404
  })
}

test "taking back a sign-off leaves an edition that didn't need it" with scenarios {
  with_server(() => {
    (ann, lee, sue) = (member("ann"), member("lee", "lecturer"), member("sue", "support"))
    id = set_reworded(lee, sue, ["Submit a PDF."], linked("Send a PDF."))
    college.sign_off(lee, id)
    publish(lee, id)
    for _ in 0..2 {
      expect lee.delete(sign_off_path(id)).status() == 200
      expect ann.get("/editions/{id}").status() == 200
    }

    college.sign_off(lee, id)
    kill()
    start([])
    expect reason(lee, id) == `"It means the same."`

    // Only the draft needs this one.
    write_passages(sue, id, linked("Send only a PDF."))
    college.sign_off(lee, id)
    expect lee.delete(sign_off_path(id)).status() == 200
    expect ann.get("/editions/{id}").status() == 200

    // And only an earlier edition needed this one.
    other = publish_signed(lee, sue)
    write_passages(sue, other, linked("Keep it anonymous."))
    publish(lee, other)
    expect lee.delete(sign_off_path(other)).status() == 200
    expect ann.get("/editions/{other}").status() == 200
  })
}

test "a sign-off that's taken back during an approval leaves no edition up" with scenarios {
  with_server(() => {
    (lee, devices) = (member("lee", "lecturer"), [log_in("lee"), log_in("lee")])
    id = set_reworded(lee, member("sue", "support"), [anonymous_work], linked(no_name))
    college.sign_off(lee, id)
    seen = revision(lee, id)
    statuses = simulate(only: [], () => tasks.map_index(2, i => {
      if i == 0 { return approve(devices[i], id, seen).status() }
      devices[i].delete(sign_off_path(id)).status()
    }))

    expect statuses is [204 | 409, 200]
    expect lee.get("/editions/{id}").status() == 404
  })
}

test "whatever fails, a sign-off and its edition go together" with scenarios {
  with_server(() => {
    lee = member("lee", "lecturer")
    id = publish_signed(lee, member("sue", "support"))
    reply = simulate(() => lee.delete(sign_off_path(id)))

    is_taken_back = reason(lee, id) == "null"
    if reply.end is :status(200) { expect is_taken_back }
    expect lee.get("/editions/{id}").status() == if is_taken_back { 404 } else { 200 }
  })
}
