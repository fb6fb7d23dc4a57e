// The people and steps that the scenes share. A scene runs the real server on a simulated network,
// disk and clock.
import json
import server/scenarios { Reply, TestClient, anonymous, as_user }
import ./assignment { Passage }
import ./verdicts { finding_line }

pub const admin_settings: List<Text> = ["ADMIN_NAME=admin", "ADMIN_PASSWORD=admin password"]

pub fn log_in(name: Str) -> TestClient {
  as_user(name)
    .with_login(anonymous().post("/login", "name={name}&password={name}+password", :form))
}

// Signs someone up, and has the admin give them their role.
pub fn member(name: Str, role: Str = "student") -> TestClient {
  joined = anonymous().post("/join", "name={name}&password={name}+password", :form)
  if role != "student" {
    expect set_role(log_in("admin"), joined.text_at("id"), role) == 204
  }

  as_user(name).with_login(joined)
}

pub fn set_role(caller: TestClient, member_id: Str, role: Str) -> Int {
  caller.put("/members/{member_id}/role", json.object().put("role", role).finish()).status()
}

pub const essay_requirements: List<Text> = [
  "Candidates must submit a critical appraisal not exceeding two thousand words.",
  "Submissions are due by 17:00 on the twelfth of March 2027 unless an extension has been granted.",
]

pub fn brief(text: Str, title: Str = "Essay") -> Text {
  json.object().put("title", title).put("text", text).finish()
}

pub fn quote(text: Str) -> Text { json.object().put("quote", text).finish() }

// Sets an assignment, marks these requirements and returns its id.
pub fn set_assignment(lecturer: TestClient, body: Str, quotes: [Text]) -> Text {
  id = lecturer.post("/assignments", body).text_at("id")
  for text in quotes {
    expect lecturer.post("/assignments/{id}/requirements", quote(text)).status() == 200
  }

  id
}

pub fn set_essay(lecturer: TestClient) -> Text {
  set_assignment(lecturer, brief(essay_requirements.join(" ")), essay_requirements)
}

pub const plain_length = "Write an appraisal. You must use no more than 2,000 words."

pub const plain_deadline =
  "Hand it in by 5pm on Friday 12 March 2027, unless you have an extension."

pub fn revision(staff: TestClient, id: Str) -> Int {
  staff.get("/assignments/{id}").int_at("revision")
}

pub fn draft(seen_revision: Int, passages: List<Passage>, title: Text? = none) -> Text {
  body = json.object().put("revision", seen_revision).put("passages", passages)
  if title is none { body.finish() } else { body.put("title", title).finish() }
}

// Replaces the draft.
pub fn write_passages(support: TestClient, id: Str, passages: List<Passage>, title: Text? = none) {
  body = draft(revision(support, id), passages, title)
  expect support.put("/assignments/{id}/draft", body).status() == 200
}

// The essay's passages, with `deadline` for its second requirement.
pub fn essay_passages(deadline: Str = plain_deadline) -> List<Passage> {
  [Passage { text: plain_length, covers: [1] }, Passage { text: deadline, covers: [2] }]
}

pub fn write_draft(support: TestClient, id: Str, deadline: Str = plain_deadline) {
  write_passages(support, id, essay_passages(deadline))
}

pub fn explain(staff: TestClient, id: Str, term: Str, explanation: Str) {
  body = json.object().put("explanation", explanation).finish()
  expect staff.put("/assignments/{id}/terms/{term}", body).status() == 200
}

pub fn approve(lecturer: TestClient, id: Str, seen_revision: Int) -> Reply {
  lecturer.put("/assignments/{id}/approval", json.object().put("revision", seen_revision).finish())
}

// The problems in an assignment's review, and then the warnings.
pub fn findings_at(staff: TestClient, id: Str) -> List<Text> {
  review = staff.get("/assignments/{id}/review")
  ["problems", "warnings"].flat_map(list => List.filled_by(review.int_at("{list}.size"), at => {
    (kind, words) = (review.text_at("{list}.{at}.kind"), review.text_at("{list}.{at}.words"))
    finding_line(kind, words, is_warning: list == "warnings")
  }))
}

pub fn is_ready(staff: TestClient, id: Str) -> Bool {
  review = staff.get("/assignments/{id}/review")
  review.json_at("problems") == "[]" and review.json_at("is_ready") == "true"
}

pub fn publish(lecturer: TestClient, id: Str) {
  expect is_ready(lecturer, id) and approve(lecturer, id, revision(lecturer, id)).status() == 204
}

pub fn is_held_back(lecturer: TestClient, id: Str) -> Bool {
  reply = approve(lecturer, id, revision(lecturer, id))
  reply.status() == 409 and reply.text_at("error") == "held_back"
}

// Takes an essay as far as a draft that's ready, and returns its id.
pub fn prepare_essay(lecturer: TestClient, support: TestClient) -> Text {
  id = set_essay(lecturer)
  explain(support, id, "appraisal", "Writing that says how good a thing is.")
  explain(support, id, "extension", "More time.")
  write_draft(support, id)
  id
}

pub fn publish_essay(lecturer: TestClient, support: TestClient) -> Text {
  id = prepare_essay(lecturer, support)
  publish(lecturer, id)
  id
}

pub fn is_published(staff: TestClient, id: Str) -> Bool {
  staff.get("/assignments/{id}").contains("published_revision")
}

// Sets an assignment that has just these requirements, drafts it and returns its id.
pub fn set_reworded(
  lecturer: TestClient,
  support: TestClient,
  quotes: [Text],
  passages: List<Passage>,
) -> Text {
  id = set_assignment(lecturer, brief(quotes.join(" ")), quotes)
  write_passages(support, id, passages)
  id
}

pub fn sign_off_path(id: Str, number: Int = 1) -> Text {
  "/assignments/{id}/requirements/{number}/sign-off"
}

pub fn signature(seen_revision: Int, reason: Str = "It means the same.") -> Text {
  json.object().put("revision", seen_revision).put("reason", reason).finish()
}

pub fn sign_off(lecturer: TestClient, id: Str, number: Int = 1) {
  expect lecturer.put(sign_off_path(id, number), signature(revision(lecturer, id))).status() == 200
}
