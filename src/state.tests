// These tests break each rule in `State.rules` on purpose. The routes never do, so nothing else
// would notice if a rule were weakened or removed.
import ./assignment { Original }

fn essay() -> Assignment {
  Assignment { original: Original { title: "Essay", text: "Write." } }
}

// Returns whether the rules let `user_id` make this edit, once Lee has set an essay.
fn is_allowed(user_id: Str, make_edit: fn(edit State)) -> Bool {
  var before = State {}
  before.assignments.put("essay", Private("lee", essay()))
  var after = copy before, tx = saved_state.fake_tx(user_id, Moment.epoch())
  make_edit(edit after)
  saved_state.run_rules(before, after, edit tx)
  tx.broken_rule is none
}

test "an assignment belongs to the lecturer who set it" {
  expect is_allowed("bo", state => state.assignments.put("report", Private("bo", essay())))
  expect not is_allowed("bo", state => state.assignments.put("report", Private("lee", essay())))
  expect not is_allowed("bo", state => state.assignments.put("essay", Private("bo", essay())))
}

fn set_essays(edit state: State, count: Int) {
  for number in 0..count { state.assignments.put("{number}", Private("bo", essay())) }
}

test "a lecturer has at most 1,000 assignments" {
  expect is_allowed("bo", state => set_essays(edit state, 1_000))
  expect not is_allowed("bo", state => set_essays(edit state, 1_001))
}
