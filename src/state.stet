// The stored data, and the rules that every change to it has to pass.
import server/private_rows { Private, Reader }
import server/saved_state { Tx }
import server/store
import ./assignment { Assignment }
import ./edition { Edition }
import ./layout { Block, explains_first, finder_for }

pub data AssignmentIndexes { lecturer: store.Index<Text> }

pub AssignmentIndexes is store.Indexes<Text, Private<Assignment>> {
  fn add_keys(edit self, _id: Text, stored: Private<Assignment>) { @lecturer.add(stored.owner) }
}

pub type State {
  // By id. Each belongs to the lecturer who set it.
  pub assignments: store.Table<Text, Private<Assignment>, store.InMemory, AssignmentIndexes> =
    store.Table(),

  // By their assignments' ids. Every member may read these.
  pub editions: store.Table<Text, Edition> = store.Table(),

  // By member. Each word is saved as its `terms.key`. The table is private, since even a count of
  // its rows would say something about who needs help.
  known_words: store.Table<Text, Private<Set<Text>>> = store.Table(),
}

pub State is store.Tables

pub const database = saved_state.Database<State>.new()

// Also withdraws its edition, if that no longer stands for it.
pub fn State.replace_assignment(edit self, id: Str, assignment: Assignment) {
  owner = @assignments.get(id)?.owner else panic("the caller has just found this assignment")
  @assignments.put(id, Private(owner, assignment))
  if @editions.get(id) is some(published) and not published.stands_for(assignment) {
    @editions.remove(id)
  }
}

pub fn State.has_no_stale_edition(self, id: Str) -> Bool {
  published = @editions.get(id) else return true
  stored = @assignments.get(id) else return false
  stored.read(private_rows.read_as(stored.owner)) is some(assignment)
    and published.stands_for(assignment)
}

// One requirement of a published edition. Every member may read this. The assignment is opened just
// for its terms, which help to choose among the edition's own blocks.
pub fn State.excerpt(self, id: Str, number: Int) -> List<Block>? {
  claim if result is some(blocks) {
    @editions.row(id) is some(published) and published.is_excerpt(blocks, number)
  }

  // No term that's listed today comes before its explanation.
  claim if result is some(blocks) and @has_no_stale_edition(id) {
    @assignments.row(id) is some(stored)
      and stored.read(private_rows.read_as(stored.owner)) is some(assignment)
      and explains_first(blocks, finder_for(assignment.terms))
  }

  published = try @editions.get(id)
  stored = @assignments.get(id) else panic("an edition is removed with its assignment")
  assignment = stored.read(private_rows.read_as(stored.owner)) else panic("its owner may read it")
  published.excerpt(number, assignment.terms)
}

// Whether each sign-off that a change leaves is for wording that it didn't touch, and is either as
// it was or written by the assignment's lecturer.
pub fn keeps_sign_offs_true(
  old_row: Private<Assignment>?,
  new_row: Private<Assignment>?,
  writer: Str,
) -> Bool {
  stored = new_row else return true
  after = stored.read(private_rows.read_as(stored.owner)) else return false
  earlier = old_row else return after.sign_offs.is_empty()
  before = earlier.read(private_rows.read_as(earlier.owner)) else return false
  after.sign_offs.all((number, reason) => {
    before.has_wording(after.original, after.draft, number)
      and (writer == stored.owner or before.sign_offs.get(number) == reason)
  })
}

pub fn State.known_words_of(self, reader: Reader) -> Set<Text> {
  stored = @known_words.get(reader.owner) else return Set()
  stored.read(reader) else panic("known words are saved under their owner")
}

// `State.rules` refuses to save this for anyone but that member.
pub fn State.set_known_words(edit self, member: Str, take words: Set<Text>?) {
  if take words is some(known) {
    @known_words.put(member, Private(member, known))
  } else {
    @known_words.remove(member)
  }
}

// The library calls this as the member who was removed. A lecturer's assignments stay, since
// students may still be working on them.
pub fn State.remove_member(edit self, edit tx: Tx, _member_id: Str) {
  // A new table won't compile until it's listed here.
  State { assignments: _, editions: _, known_words: _ } = self
  @set_known_words(tx.user_id, none)
}

pub State is saved_state.Stored {
  keeps_members = true

  fn rules(before: State, after: State, edit tx: Tx) {
    // A new table won't compile until it's listed here.
    State { assignments, editions, known_words } = after

    true_owner = assignments.all_changes(before.assignments, (_, old_row, new_row) => {
      new_row is none or new_row?.owner == (old_row?.owner else tx.user_id)
    })

    kept_true_owner = tx.keeps_rule("an assignment belongs to the lecturer who set it", true_owner)
    proved require kept_true_owner

    true_sign_offs = assignments.all_changes(before.assignments, (_, old_row, new_row) => {
      keeps_sign_offs_true(old_row, new_row, tx.user_id)
    })

    kept_true_sign_offs =
      tx.keeps_rule("a sign-off is for the wording that its lecturer signed", true_sign_offs)
    proved require kept_true_sign_offs

    approved_by_owner = editions.all_changes(before.editions, (id, _, new_edition) => {
      new_edition is none or assignments.get(id)?.owner == tx.user_id
    })

    kept_approved_by_owner =
      tx.keeps_rule("only its lecturer publishes an assignment's edition", approved_by_owner)
    proved require kept_approved_by_owner

    // A change to either table could break this.
    editions_fit =
      editions.all_changes(before.editions, (id, _, _) => after.has_no_stale_edition(id))
    assignments_fit =
      assignments.all_changes(before.assignments, (id, _, _) => after.has_no_stale_edition(id))
    kept_editions_fit = tx.keeps_rule(
      "a published edition stands for its assignment",
      editions_fit and assignments_fit,
    )
    proved require kept_editions_fit

    only_own_words = known_words.all_changes(before.known_words, (member, _, new_row) => {
      member == tx.user_id and (new_row is none or new_row?.owner == member)
    })

    kept_only_own_words = tx.keeps_rule("a member's known words are theirs alone", only_own_words)
    proved require kept_only_own_words

    tx.guard_rule(
      "a lecturer has at most 1,000 assignments",
      assignments.count_by(it => it.lecturer, tx.user_id) <= 1_000,
      message: "You have too many assignments.",
    )
  }
}
