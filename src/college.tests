// The people and steps that the scenes share. A scene runs the real server on a simulated network,
// disk and clock.
import json
import server/scenarios { TestClient, anonymous, as_user }

pub const admin_settings: List<Text> = ["ADMIN_NAME=admin", "ADMIN_PASSWORD=admin password"]

pub fn log_in(name: Str) -> TestClient {
  as_user(name)
    .with_login(anonymous().post("/login", "name={name}&password={name}+password", :form))
}

// Signs someone up, and has the admin give them their role.
pub fn member(name: Str, role: Str = "student") -> TestClient {
  joined = anonymous().post("/join", "name={name}&password={name}+password", :form)
  if role != "student" {
    expect set_role(log_in("admin"), joined.text_at("id"), role) == 204
  }

  as_user(name).with_login(joined)
}

pub fn set_role(caller: TestClient, member_id: Str, role: Str) -> Int {
  caller.put("/members/{member_id}/role", json.object().put("role", role).finish()).status()
}

pub const essay_requirements: List<Text> = [
  "Candidates must submit a critical appraisal not exceeding two thousand words.",
  "Submissions are due by 17:00 on the twelfth of March 2027 unless an extension has been granted.",
]

pub fn brief(text: Str) -> Text {
  json.object().put("title", "Essay").put("text", text).finish()
}

pub fn quote(text: Str) -> Text { json.object().put("quote", text).finish() }

// Sets an essay, marks its two requirements and returns its id.
pub fn set_essay(lecturer: TestClient) -> Text {
  id = lecturer.post("/assignments", brief(essay_requirements.join(" "))).text_at("id")
  for text in essay_requirements {
    expect lecturer.post("/assignments/{id}/requirements", quote(text)).status() == 200
  }

  id
}
