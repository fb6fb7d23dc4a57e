// The stored data, and the rules that every change to it has to pass.
import server/private_rows { Private }
import server/saved_state { Tx }
import server/store
import ./assignment { Assignment }

pub data AssignmentIndexes { lecturer: store.Index<Text> }

pub AssignmentIndexes is store.Indexes<Text, Private<Assignment>> {
  fn add_keys(edit self, _id: Text, stored: Private<Assignment>) { @lecturer.add(stored.owner) }
}

pub type State {
  // By id. Each belongs to the lecturer who set it.
  pub assignments: store.Table<Text, Private<Assignment>, store.InMemory, AssignmentIndexes> =
    store.Table(),
}

pub State is store.Tables

pub const database = saved_state.Database<State>.new()

pub fn State.replace_assignment(edit self, id: Str, assignment: Assignment) {
  require @assignments.has(id)

  _ = @assignments.update(id, stored => { stored = Private(stored.owner, assignment) })
}

pub State is saved_state.Stored {
  keeps_members = true

  fn rules(before: State, after: State, edit tx: Tx) {
    // A new table won't compile until it's listed here.
    State { assignments } = after

    true_owner = assignments.all_changes(before.assignments, (_, old_row, new_row) => {
      new_row is none or new_row?.owner == (old_row?.owner else tx.user_id)
    })

    tx.guard_rule("an assignment belongs to the lecturer who set it", true_owner)

    tx.guard_rule(
      "a lecturer has at most 1,000 assignments",
      assignments.count_by(it => it.lecturer, tx.user_id) <= 1_000,
      message: "You have too many assignments.",
    )
  }
}
