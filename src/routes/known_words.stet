// The routes by which a student marks the words that they know. These hold for every edition.
import error
import json { Json }
import server/http { Request, Response, SignedIn }
import server/private_rows { Private }
import server/verbs { Verbs }
import ../access
import ../state { database }
import ../text/terms { key }
import ./drafts { term_name }

pub fn add_routes(edit router: http.Router<Text>) {
  router.read("GET /known-words", list)
  router.write("PUT /known-words/:word*", mark)
  router.write("DELETE /known-words/:word*", unmark)
}

const max_words = 2_000

data KnownWords is Json { words: List<Text> }

fn list(caller: SignedIn<Text>, request: Request) -> KnownWords {
  database.read(request, state => {
    KnownWords { words: access.known_words(state, access.viewer_for(caller)).keys().sorted() }
  })
}

fn mark(caller: SignedIn<Text>, request: Request, word: http.WithSlashes) -> Response {
  spelling = key(term_name(word))
  revise(caller, request, known => { known.add(spelling) })
}

fn unmark(caller: SignedIn<Text>, request: Request, word: http.WithSlashes) -> Response {
  spelling = key(word.text)
  revise(caller, request, known => { known.swap_remove(spelling) })
}

fn revise(caller: SignedIn<Text>, request: Request, change: pure fn(edit Set<Text>)) -> Response {
  database.write(request, caller, (state, tx) => {
    var known = access.known_words(state, access.writer_for(tx))
    change(edit known)
    if known.size > max_words {
      fail error.conflict("you may mark at most {max_words} words", code: "too_many")
    }

    state.known_words.put(tx.user_id, Private(tx.user_id, known))
    http.empty(204)
  })
}
