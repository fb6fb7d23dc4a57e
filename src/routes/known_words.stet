// The routes by which a student marks the words that they know. These hold for every edition.
import error
import json { Json }
import server/http { Request, Response, SignedIn }
import server/saved_state { Tx }
import server/verbs { Verbs }
import ../access
import ../state { State, database }
import ../text/terms { key }
import ./drafts { term_name }

pub fn add_routes(edit router: http.Router<Text>) {
  router.read("GET /known-words", list)
  router.write("PUT /known-words/:word*", mark)
  router.write("DELETE /known-words/:word*", unmark)
}

const max_words = 2_000

// This fits 60 characters of any script, but not of those few that fold to a whole phrase.
const max_word_bytes = 256

data KnownWords is Json { words: List<Text> }

fn list(caller: SignedIn<Text>, request: Request) -> KnownWords {
  database.read(request, state => KnownWords { words: listed_for(state, caller) })
}

pub fn listed_for(state: State, caller: SignedIn<Text>) -> List<Text> {
  access.known_words(state, access.viewer_for(caller)).keys().sorted()
}

fn mark(caller: SignedIn<Text>, request: Request, word: http.WithSlashes) -> Response {
  revise(caller, request, [:mark(key(term_name(word)))])
}

fn unmark(caller: SignedIn<Text>, request: Request, word: http.WithSlashes) -> Response {
  // It may be sent as it's listed, and a few keys change when they're folded again.
  revise(caller, request, [:unmark(word.text), :unmark(key(word.text))])
}

pub type Change = mark(Text) | unmark(Text)

fn revise(caller: SignedIn<Text>, request: Request, changes: [Change]) -> Response {
  database.write(request, caller, (state, tx) => {
    for change in changes { apply(edit state, tx, change) }
    http.empty(204)
  })
}

pub fn apply(edit state: State, tx: Tx, change: Change) {
  // It leaves no trace where others could read it.
  claim identical(state.assignments, old state.assignments)
  claim identical(state.editions, old state.editions)

  // All of a member's words are saved together, so none may be long.
  claim if succeeds and change is :mark(word) { word.size <= max_word_bytes }

  // Only the word that was named is marked or unmarked.
  spec before = access.known_words(old state, access.writer_for(tx))
  claim if succeeds {
    every word: Text {
      access.known_words(state, access.writer_for(tx)).has(word)
        == (change == :mark(word) or (before.has(word) and change != :unmark(word)))
    }
  }

  if change is :mark(word) and word.size > max_word_bytes {
    fail error.bad_request("that word is too long")
  }

  var known = access.known_words(state, access.writer_for(tx))
  match change {
    :mark(word) => _ = known.add(word)
    :unmark(word) => _ = known.swap_remove(word)
  }

  if known.size > max_words {
    fail error.conflict("you may mark at most {max_words} words", code: "too_many")
  }

  state.set_known_words(tx.user_id, known)
}
