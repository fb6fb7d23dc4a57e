// Signing off, through the real server.
import tasks
import server/scenarios { TestClient, kill, start }
import ../assignment { Passage }
import ../college {
  brief, log_in, member, quote, revision, set_reworded, sign_off_path, signature, write_passages,
}
import ../main { with_server }

const anonymous_work = "Work must be anonymous."
const no_name = "Do not put your name on it."

fn linked(text: Text) -> List<Passage> { [Passage { text, covers: [1] }] }

// As JSON.
fn reason(staff: TestClient, id: Str) -> Text {
  staff.get("/assignments/{id}/review").json_at("side_by_side.0.reason")
}

test "a lecturer signs off, gives another reason and takes it back" with scenarios {
  with_server(() => {
    (lee, sue) = (member("lee", "lecturer"), member("sue", "support"))
    id = set_reworded(lee, sue, ["Submit a PDF."], linked("Send a PDF."))
    (path, seen) = (sign_off_path(id), revision(lee, id))
    expect reason(sue, id) == "null"

    signed = lee.put(path, signature(seen))
    expect signed.int_at("revision") == seen + 1
    expect signed.body == lee.get("/assignments/{id}").body
    expect lee.put(path, signature(seen + 1, "é".repeat(500))).int_at("revision") == seen + 2

    kill()
    start([])
    expect reason(sue, id) == "\"{"é".repeat(500)}\""
    for later in 3..=4 {
      expect lee.delete(path).int_at("revision") == seen + later
      expect reason(sue, id) == "null"
    }
  })
}

test "a refused sign-off changes nothing" with scenarios {
  with_server(() => {
    (lee, sue) = (member("lee", "lecturer"), member("sue", "support"))
    id = set_reworded(lee, sue, [anonymous_work], [Passage { text: no_name }])
    (path, seen) = (sign_off_path(id), revision(lee, id))
    for (caller, target, status) in [
      (sue, path, 403),
      (member("ann"), path, 403),
      (log_in("admin"), path, 403),
      (member("mo", "lecturer"), path, 404),
      (lee, sign_off_path(id, 7), 404),
    ] {
      expect caller.put(target, signature(seen)).status() == status
      expect caller.delete(target).status() == status
    }

    for (claimed, code) in [(seen - 1, "stale"), (seen, "not_covered")] {
      reply = lee.put(path, signature(claimed))
      expect reply.status() == 409 and reply.text_at("error") == code
    }

    for words in ["", " - ", "a".repeat(501)] {
      expect lee.put(path, signature(seen, words)).status() == 400
    }

    expect revision(lee, id) == seen and reason(lee, id) == "null"
  })
}

test "a review has each requirement beside its passages" with scenarios {
  with_server(() => {
    (lee, sue) = (member("lee", "lecturer"), member("sue", "support"))
    id = set_reworded(
      lee,
      sue,
      ["Read.", "Write.", "Rest."],
      [
        Passage { text: "Pen it.", covers: [2, 2] },
        Passage { text: "Your essay" },
        Passage { text: "Look, then pen.", covers: [2, 1] },
      ],
    )
    college.sign_off(lee, id, 2)
    expect sue.get("/assignments/{id}/review").json_at("side_by_side")
      == `[{"number":1,"quote":"Read.","passages":["Look, then pen."],"reason":null},`
        + `{"number":2,"quote":"Write.","passages":["Pen it.","Look, then pen."],`
        + `"reason":"It means the same."},`
        + `{"number":3,"quote":"Rest.","passages":[],"reason":null}]`
  })
}

test "a sign-off ends for good just when its passages change" with scenarios {
  (first, second, other) = (
    Passage { text: "Look.", covers: [1] },
    Passage { text: "Look, then pen.", covers: [1, 2] },
    Passage { text: "Pen it.", covers: [2] },
  )
  edits: List<(List<Passage>, Bool)> = [
    ([first, second, other], true),
    ([Passage { text: "Your essay" }, first, second, other], true),
    ([first, other, second], true),
    ([first, second], true),
    ([first, Passage { ..second, covers: [2, 1, 2] }, other], true),
    ([Passage { ..first, text: "look." }, second, other], false),
    ([first, Passage { ..second, covers: [1] }, other], false),
    ([Passage { ..first, covers: [1, 2] }, second, other], false),
    ([first, second, Passage { ..other, covers: [1, 2] }], false),
    ([first, second, second, other], false),
    ([second, other], false),
    ([second, first, other], false),
  ]
  with_server(() => {
    (lee, sue) = (member("lee", "lecturer"), member("sue", "support"))
    for (passages, stays) in edits {
      id = set_reworded(lee, sue, ["Read.", "Write."], [first, second, other])
      college.sign_off(lee, id)
      write_passages(sue, id, passages)
      expect (passages, reason(lee, id) != "null") == (passages, stays)
      write_passages(sue, id, [first, second, other])
      expect (passages, reason(lee, id) != "null") == (passages, stays)
    }
  })
}

test "a sign-off ends for good just when its quote or its links change" with scenarios {
  edits: List<(Str, Str, Text, Bool)> = [
    ("PUT", "/requirements/1", quote("Read it."), true),
    ("PUT", "/requirements/2", quote("Write"), true),
    ("POST", "/requirements", quote("Rest"), true),
    ("DELETE", "/requirements/3", "", true),
    ("DELETE", "/requirements/2/sign-off", "", true),
    ("PUT", "", brief("Read it. Sleep."), true),
    ("PUT", "/terms/pen", `{}`, true),
    ("PUT", "/requirements/1", quote("Read"), false),
    ("DELETE", "/requirements/2", "", false),
  ]
  with_server(() => {
    (lee, sue) = (member("lee", "lecturer"), member("sue", "support"))
    passages: List<Passage> = [Passage { text: "Look, then pen.", covers: [1, 2] }]
    for (method, path, body, stays) in edits {
      id = set_reworded(lee, sue, ["Read it.", "Write it.", "Rest."], passages)
      college.sign_off(lee, id)
      expect lee.call(method, "/assignments/{id}{path}", body).status() == 200
      expect lee.put("/assignments/{id}/requirements/1", quote("Read it.")).status() == 200
      expect (path, body, reason(lee, id) != "null") == (path, body, stays)
    }

    id = set_reworded(lee, sue, ["Read it."], linked("Look."))
    college.sign_off(lee, id)
    expect lee.delete("/assignments/{id}/requirements/1").status() == 200
    expect lee.post("/assignments/{id}/requirements", quote("Read it.")).status() == 200
    write_passages(sue, id, [Passage { text: "Look.", covers: [2] }])
    expect reason(lee, id) == "null"
  })
}

test "a passage that's changed during a sign-off is never signed" with scenarios {
  with_server(() => {
    (lee, sue) = (member("lee", "lecturer"), member("sue", "support"))
    id = set_reworded(lee, sue, [anonymous_work], linked(no_name))
    seen = revision(lee, id)
    unseen = json.object().put("revision", seen).put("passages", linked("Do not work.")).finish()
    statuses = simulate(only: [], () => tasks.map_index(2, i => {
      if i == 0 { return lee.put(sign_off_path(id), signature(seen)).status() }
      sue.put("/assignments/{id}/draft", unseen).status()
    }))

    shown = lee.get("/assignments/{id}/review").text_at("side_by_side.0.passages.0")
    expect (statuses[0], statuses[1], shown, reason(lee, id))
      == if statuses[0] == 200 {
        (200, 409, no_name, `"It means the same."`)
      } else {
        (409, 200, "Do not work.", "null")
      }
  })
}
