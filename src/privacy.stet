// Proves that what one member knows makes no difference to another's requests. Nothing calls this.
// main.stet claims that no other code reads known words.
import error
import server/http { SignedIn }
import server/saved_state { Tx }
import ./access
import ./routes/editions { EditionView }
import ./routes/known_words { Change }
import ./state { State }

type Outcome<T> = replied(T) | refused(error.Error)

fn edition_for(
  state: State,
  caller: SignedIn<Text>,
  id: Str,
  requirement: Int?,
) -> Outcome<EditionView> {
  :replied(editions.view_for(state, caller, id, requirement) catch refusal {
    return :refused(refusal)
  })
}

// With `words` as none, it's as if the other member had never marked one.
pub fn reads_reveal_nothing(
  edit state: State,
  caller: SignedIn<Text>,
  id: Str,
  requirement: Int?,
  other: Str,
  words: Set<Text>?,
) -> ProofOnly<Bool> fails nothing {
  claim result

  if other == caller.id { return proof_only(true) }
  before = (edition_for(state, caller, id, requirement), known_words.listed_for(state, caller))
  state.set_known_words(other, words)
  after = (edition_for(state, caller, id, requirement), known_words.listed_for(state, caller))
  proof_only(identical(before, after))
}

// The refusal, or else the words that the writer then has.
fn words_after(take state: State, tx: Tx, change: Change) -> Outcome<Set<Text>> {
  // allow(lost-edit): this is a dry run.
  known_words.apply(edit state, tx, change) catch refusal { return :refused(refusal) }
  :replied(access.known_words(state, access.writer_for(tx)))
}

pub fn writes_reveal_nothing(
  edit state: State,
  tx: Tx,
  change: Change,
  other: Str,
  words: Set<Text>?,
) -> ProofOnly<Bool> fails nothing {
  claim result

  if other == tx.user_id { return proof_only(true) }
  before = words_after(copy state, tx, change)
  state.set_known_words(other, words)
  after = words_after(copy state, tx, change)
  proof_only(identical(before, after))
}
