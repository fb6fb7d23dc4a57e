// The routes by which staff write an edition's passages, and list its difficult terms.
import error
import json { Json }
import server/http { Request, Response, SignedIn }
import server/verbs { Verbs }
import ../assignment { Draft, Forms, Passages, Short, Term, TermName, Title }
import ./assignments { revise }

pub fn add_routes(edit router: http.Router<Text>) {
  router.write("PUT /assignments/:id/draft", rewrite)
  router.write("PUT /assignments/:id/terms/:term*", list_term)
  router.write("DELETE /assignments/:id/terms/:term*", unlist_term)
}

// The whole draft is replaced, so `revision` keeps one writer from undoing another's work.
data NewDraft is Json { revision: Int, title: Title?, passages: Passages }

fn rewrite(caller: SignedIn<Text>, request: Request, id: Str, new: NewDraft) -> Response {
  revise(caller, request, id, :write_draft, assignment => {
    assignment.check_revision(new.revision)
    assignment.rewrite(Draft { title: new.title, passages: new.passages })
  })
}

data NewTerm is Json { explanation: Short?, forms: Forms = [] }

fn list_term(
  caller: SignedIn<Text>,
  request: Request,
  id: Str,
  term: http.WithSlashes,
  new: NewTerm,
) -> Response {
  name = term_name(term)
  revise(caller, request, id, :list_term, assignment => {
    assignment.list_term(Term { name, explanation: new.explanation, forms: new.forms })
  })
}

// Taking a term off the list lets it go unexplained, so that's for the lecturer alone.
fn unlist_term(
  caller: SignedIn<Text>,
  request: Request,
  id: Str,
  term: http.WithSlashes,
) -> Response {
  name = term_name(term)
  revise(caller, request, id, :set_work, assignment => assignment.unlist_term(name))
}

// A term may have a slash in it, as I/O does.
pub fn term_name(in_path: http.WithSlashes) -> TermName {
  error.check_field(
    "term",
    TermName.of(in_path.text),
    "must have 1 to 6 words, in at most 60 characters",
  )
}
