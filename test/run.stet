// Takes the largest assignment that the limits allow through the built server, on real sockets and
// files. It runs in an empty folder, with the program's path in PROGRAM, a free port in PORT, and
// its address in URL.
import exec
import json { Json }
import random
import settings
import unix
import web

const password: Literal = "a long password"

data Member is Json { id: Text, token: Text }
data Assignment is Json { id: Text, revision: Int }
data Term { name: Text }
data Glossary is Json { terms: List<Term> }
data Passage is Json { text: Text, covers: List<Int> }
data Review is Json { is_ready: Bool }
data Part { is_tucked_away: Bool }
data Summary { id: Text }
data Editions is Json { items: List<Summary> }
data Edition is Json { parts: List<Part> }

// Starts the server, and waits until it says that it's ready.
fn start() -> exec.Child {
  program = settings.program("PROGRAM") else panic("PROGRAM isn't set")
  options = exec.Start {
    output: :pipe,
    error: :inherit,
    overrides: exec.any_environment(),
    settings: [
      exec.EnvVar { name: "ADMIN_NAME", value: "admin" },
      exec.EnvVar { name: "ADMIN_PASSWORD", value: "{password}" },
    ],
  }

  :started(server) = exec.start(program, options) else panic("the server didn't start")
  if Exec.stream(server, :output)?.next() is none { panic("the server didn't start") }
  server
}

// `door` is /join or /login. Returns the member's client and their id.
fn enter(door: Url, name: Str) -> (web.Client, Text) {
  url = settings.url("URL") else panic("URL isn't set")
  var api = web.Client { site: web.site(url) }
  login = json.object().put("name", name).put("password", password).finish()
  member = api.post_json<Member>(door, login)
  api.auth = web.bearer_from_secret(copy member.token, url)
  (api, member.id)
}

fn join(name: Str, role: Str) -> web.Client {
  (api, id) = enter("/join", name)
  put(enter("/login", "admin").0, "/members/{id}/role", json.object().put("role", role).finish())
  api
}

fn put(api: web.Client, path: Url, body: Str) {
  _ = api.request(path, web.Request { method: "PUT", body: :bytes("application/json", body) })
}

fn set_assignment(lecturer: web.Client, title: Str, text: Str, quotes: [Text]) -> Text {
  brief = json.object().put("title", title).put("text", text).finish()
  id = lecturer.post_json<Assignment>("/assignments", brief).id
  for quote in quotes {
    mark = json.object().put("quote", quote).finish()
    _ = lecturer.post_json<Assignment>("/assignments/{id}/requirements", mark)
  }

  id
}

fn revision(staff: web.Client, id: Str) -> Int {
  staff.get_json<Assignment>("/assignments/{id}").revision
}

fn write_passages(support: web.Client, id: Str, passages: List<Passage>) {
  draft = json.object().put("revision", revision(support, id)).put("passages", passages).finish()
  put(support, "/assignments/{id}/draft", draft)
}

// The links of the passage at `at`. With 200 passages, each of 100 requirements gets 10.
fn five_links(at: Int) -> List<Int> { List.filled_by(5, link => (at + 20 * link) % 100 + 1) }

// 500 characters, with 125 different values.
fn figures(first: Int) -> Text { List.filled_by(125, at => "{first + at};").join("") }

// Returns the id of an assignment that has as many requirements, terms and passages as it may, each
// as long as it may be. Each explanation needs the next.
fn prepare_largest(lecturer: web.Client, support: web.Client) -> Text {
  quote = figures(100) + figures(225)
  id = set_assignment(lecturer, "Sums", quote.repeat(30), List.filled(100, quote))
  for term in 100..200 {
    explanation = json.object().put("explanation", "{term + 1};{" a".repeat(248)}").finish()
    put(support, "/assignments/{id}/terms/{term}", explanation)
  }

  passages = List.filled_by(200, at => Passage {
    text: figures(if at < 100 { 100 } else { 225 }),
    covers: five_links(at),
  })

  write_passages(support, id, passages)
  id
}

// Returns the id of the largest assignment that's wrapped after every word, each in bold.
fn prepare_wrapped(lecturer: web.Client, support: web.Client) -> Text {
  passage = "**Go**\n**3**\n**days**\n**before**\n**late**\n**Oct.**\n\n".repeat(9)
  quote = passage.repeat(2)
  id = set_assignment(lecturer, "Due 3 May", quote.repeat(32), List.filled(100, quote))
  passages = List.filled_by(200, at => Passage { text: passage, covers: five_links(at) })

  write_passages(support, id, passages)
  id
}

// The same letter `size` times, with hyphens at up to `hyphens` places.
fn hyphenated(edit rng: random.Rng, size: Int, hyphens: Int) -> Text {
  var letters = List<Text>.filled(size, "a")
  for _ in 0..hyphens { letters[1 + rng.below(size - 1)] = "-a" }
  letters.join("")
}

// With parts and accents, a term has the most spellings. Each `number` gives a different one.
fn with_parts(number: Int) -> Text {
  parts = [number / 25, number % 25].map(at => "á{"a".repeat(at)}-{"a".repeat(25 - at)}")
  "{parts[0]} ({parts[1]})"
}

// Returns the id of an assignment whose terms and forms all have the same letters, as its passages
// do at every place. That's the most work for the finder, which runs while other writers wait.
fn prepare_lookalikes(lecturer: web.Client, support: web.Client, has_parts: Bool) -> Text {
  var rng = random.new(1)
  id = set_assignment(lecturer, "Letters", "Read.", ["Read."])
  for number in 0..100 {
    names = List.filled_by(6, at => {
      if has_parts { with_parts(6 * number + at) } else { hyphenated(edit rng, 30, 5) }
    })

    term = json.object().put("explanation", "Hard.").put("forms", names[..5]).finish()
    put(support, "/assignments/{id}/terms/{names[5]}", term)
  }

  passages = List.filled_by(200, _ => Passage { text: hyphenated(edit rng, 280, 220), covers: [1] })
  write_passages(support, id, passages)
  id
}

// Puts a limit on each value in the largest assignment's passages, and signs off every requirement.
fn reword_and_sign(lecturer: web.Client, support: web.Client, id: Str) {
  passages = List.filled_by(200, at => Passage {
    text: List.filled_by(100, step => ">{100 + (at / 20 * 25 + step) % 250};").join(""),
    covers: five_links(at),
  })

  write_passages(support, id, passages)
  if lecturer.get_json<Review>("/assignments/{id}/review").is_ready { panic("it needs sign-offs") }

  first = revision(lecturer, id)
  for number in 1..=100 {
    body = json.object().put("revision", first + number - 1).put("reason", "é".repeat(500)).finish()
    put(lecturer, "/assignments/{id}/requirements/{number}/sign-off", body)
  }
}

fn approve(lecturer: web.Client, id: Str) {
  body = json.object().put("revision", revision(lecturer, id)).finish()
  put(lecturer, "/assignments/{id}/approval", body)
}

// Its one requirement has every passage. Once its terms change, each is searched for both lists.
fn read_only_requirement(lecturer: web.Client, student: web.Client, id: Str) {
  term = lecturer.get_json<Glossary>("/assignments/{id}").terms[0].name
  put(lecturer, "/assignments/{id}/terms/{term}", `{"explanation": "Harder."}`)
  whole = student.get_json<Edition>("/editions/{id}").parts
  if student.get_json<Edition>("/editions/{id}?requirement=1").parts.size != whole.size {
    panic("the only requirement isn't the whole edition")
  }
}

fn main() {
  var server = start()
  (lecturer, support) = (join("lee", "lecturer"), join("sue", "support"))
  student = join("ann", "student")
  for has_parts in [false, true] {
    lookalikes = prepare_lookalikes(lecturer, support, has_parts)
    approve(lecturer, lookalikes)
    read_only_requirement(lecturer, student, lookalikes)
  }

  wrapped = prepare_wrapped(lecturer, support)
  _ = lecturer.get_json<Review>("/assignments/{wrapped}/review")
  approve(lecturer, wrapped)

  id = prepare_largest(lecturer, support)
  if not lecturer.get_json<Review>("/assignments/{id}/review").is_ready { panic("it's held back") }

  approve(lecturer, id)
  reword_and_sign(lecturer, support, id)
  approve(lecturer, id)
  put(student, "/known-words/150", "")

  // It's all really on the disk.
  _ = exec.stop(server, :kill, 0s)
  server = start()
  parts = student.get_json<Edition>("/editions/{id}").parts
  if parts.size != 1 + 100 + 200 { panic("the edition has lost a part") }
  if parts.count(part => part.is_tucked_away) != 1 { panic("the known word is lost") }
  _ = student.get("/editions/{id}/page")

  // Each requirement has 10 passages, and the first of them needs every explanation.
  if student.get_json<Edition>("/editions/{id}?requirement=1").parts.size != 1 + 100 + 10 {
    panic("a requirement has the wrong parts")
  }

  _ = student.get("/editions/{id}/page?requirement=100")
  if not lecturer.get_json<Review>("/assignments/{id}/review").is_ready {
    panic("a sign-off is lost")
  }

  _ = lecturer.request("/assignments/{id}/requirements/100/sign-off", web.Request {
    method: "DELETE",
  })

  if student.get_json<Editions>("/editions").items.any(it => it.id == id) {
    panic("the edition wasn't withdrawn")
  }

  // On Windows, :term is a kill.
  stopped = exec.stop(server, :term, 10s)
  if stopped is not :exited(0) and Process.system() is not :windows {
    panic("the server didn't stop cleanly")
  }
}
