// These tests break each rule in `State.rules` on purpose. The routes never do, so nothing else
// would notice if a rule were weakened or removed.
import ./assignment { Draft, Original, Passage, Term }

fn essay() -> Assignment {
  var assignment = Assignment { original: Original { title: "Essay", text: "Discuss irony." } }
  assignment.mark("Discuss irony.")
  assignment.rewrite(Draft { passages: [Passage { text: "Write about irony.", covers: [1] }] })
  assignment
}

fn approved(assignment: Assignment, now: Moment = Moment.epoch() + 1h) -> Edition {
  edition.approve(assignment, now) else panic("it was held back")
}

// Returns whether the rules let `user_id` make this edit, once Lee has published an essay.
fn is_allowed(user_id: Str, make_edit: fn(edit State), from: Assignment = essay()) -> Bool {
  var before = State {}
  before.assignments.put("essay", Private("lee", from))
  before.editions.put("essay", approved(essay(), Moment.epoch()))
  var after = copy before, tx = saved_state.fake_tx(user_id, Moment.epoch())
  make_edit(edit after)
  saved_state.run_rules(before, after, edit tx)
  tx.broken_rule is none
}

test "an assignment belongs to the lecturer who set it" {
  expect is_allowed("bo", state => state.assignments.put("report", Private("bo", essay())))
  expect not is_allowed("bo", state => state.assignments.put("report", Private("lee", essay())))
  expect not is_allowed("bo", state => state.assignments.put("essay", Private("bo", essay())))
}

test "only its lecturer publishes an assignment's edition" {
  expect is_allowed("lee", state => state.editions.put("essay", approved(essay())))
  expect not is_allowed("bo", state => state.editions.put("essay", approved(essay())))
}

test "a published edition stands for its assignment" {
  var reworded = essay(), harder = essay()
  reworded.original.text = "Discuss irony. Be brief."
  harder.list_term(Term { name: "irony" })
  for changed in [reworded, harder] {
    expect not is_allowed("lee", state => state.assignments.put("essay", Private("lee", changed)))
    expect is_allowed("lee", state => state.replace_assignment("essay", changed))
  }

  expect not is_allowed("lee", state => state.editions.put("essay", approved(reworded)))
  expect not is_allowed("lee", state => state.assignments.remove("essay"))
}

test "a sign-off is for the wording that its lecturer signed" {
  var signed = essay()
  signed.sign_off(1, signed.revision, "It means the same.")
  expect is_allowed("lee", state => state.replace_assignment("essay", signed))
  expect not is_allowed("sue", state => state.replace_assignment("essay", signed))
  expect not is_allowed("lee", state => state.assignments.put("report", Private("lee", signed)))

  var explained = copy signed, reasoned = copy signed
  explained.list_term(Term { name: "viva" })
  reasoned.sign_offs[1] = "Sue says so."
  expect is_allowed("sue", state => state.replace_assignment("essay", explained), from: signed)
  expect not is_allowed("sue", state => state.replace_assignment("essay", reasoned), from: signed)

  var requoted = copy signed, rewritten = copy signed
  requoted.requote(1, "irony")
  rewritten.draft.passages[0].text = "Write about wit."
  for changed in [requoted, rewritten] {
    expect not is_allowed("lee", state => state.replace_assignment("essay", changed), from: signed)
  }
}

fn set_essays(edit state: State, count: Int) {
  for number in 0..count { state.assignments.put("{number}", Private("bo", essay())) }
}

test "a lecturer has at most 1,000 assignments" {
  expect is_allowed("bo", state => set_essays(edit state, 1_000))
  expect not is_allowed("bo", state => set_essays(edit state, 1_001))
}

fn words_of(owner: Str) -> Private<Set<Text>> { Private(owner, Set<Text>.of(["irony"])) }

test "a member's known words are theirs alone" {
  expect is_allowed("ann", state => state.known_words.put("ann", words_of("ann")))
  expect not is_allowed("bo", state => state.known_words.put("ann", words_of("ann")))
  expect not is_allowed("ann", state => state.known_words.put("ann", words_of("bo")))
}

test "a removed member's known words are deleted, and nobody else's are" {
  var state = State {}, tx = saved_state.fake_tx("ann", Moment.epoch())
  for owner in ["ann", "bo"] { state.known_words.put(owner, words_of(owner)) }
  state.remove_member(edit tx, "ann")
  expect state.known_words.all().keys() == ["bo"]
}
