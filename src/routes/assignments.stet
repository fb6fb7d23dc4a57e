// The routes by which a lecturer sets an assignment, and staff find it.
import error
import json { Json }
import server/http { Created, Reply, Request, Response, SignedIn }
import server/private_rows { Private }
import server/verbs { Verbs }
import ../access { Action }
import ../assignment { Assignment, Draft, Original, Requirement, Term, Title, Wording }
import ../state { State, database }
import ./paging { Listing, Wanted }

pub fn add_routes(edit router: http.Router<Text>) {
  router.read("GET /assignments", list)
  router.write("POST /assignments", create)
  router.read("GET /assignments/:id", show)
  router.write("PUT /assignments/:id", reword)
  router.write("DELETE /assignments/:id", delete)
}

data AssignmentView is Json {
  id: Text,
  revision: Int,
  published_revision: Int?,
  title: Text,
  text: Text,
  requirements: List<Requirement>,
  terms: List<Term>,
  draft: Draft,
}

fn view_of(state: State, id: Str, assignment: Assignment) -> AssignmentView {
  Assignment { original: Original { title, text, requirements }, terms, draft, revision, .. } =
    assignment
  published_revision = state.editions.get(id)?.revision
  AssignmentView { id, revision, published_revision, title, text, requirements, terms, draft }
}

// Makes one change to an assignment, if the caller may do `action` to it, and responds with the
// assignment as it then is.
pub fn revise(
  caller: SignedIn<Text>,
  request: Request,
  id: Str,
  action: Action,
  change: pure fn(edit Assignment) fails error.Error,
) -> Response {
  database.write(request, caller, (state, tx) => {
    before = access.assignment(state, access.writer_for(tx), id, action)
    var assignment = copy before
    change(edit assignment)
    assignment.sign_offs = before.sign_offs_for(assignment.original, assignment.draft)
    save_revision(edit state, id, assignment)
  })
}

pub fn save_revision(edit state: State, id: Str, take assignment: Assignment) -> Response {
  assignment.revision += 1
  state.replace_assignment(id, assignment)
  http.json_of(200, view_of(state, id, assignment))
}

data Summary is Json { id: Text, title: Text, is_published: Bool }

fn list(caller: SignedIn<Text>, request: Request, wanted: Wanted) -> Listing<Summary> {
  database.read(request, state => {
    viewer = access.viewer_for(caller)
    viewer.permit(:see_work)
    page = state.assignments.all().page(wanted.from, wanted.limit, (id, stored) => {
      assignment = try access.read_assignment(viewer, stored)
      Summary { id, title: assignment.original.title, is_published: state.editions.has(id) }
    })

    Listing { items: page.items, next: page.next }
  })
}

data Brief is Json { title: Title, text: Wording }

fn create(caller: SignedIn<Text>, request: Request, brief: Brief) -> Response {
  database.write(request, caller, (state, tx) => {
    access.writer_for(tx).permit(:set_work)
    id = tx.new_id()
    if state.editions.has(id) { panic("a new id has never been used") }
    assignment = Assignment { original: Original { title: brief.title, text: brief.text } }
    state.assignments.insert(id, Private(tx.user_id, assignment))
    Created(view_of(state, id, assignment)).respond()
  })
}

fn show(caller: SignedIn<Text>, request: Request, id: Str) -> AssignmentView {
  database.read(request, state => {
    view_of(state, id, access.assignment(state, access.viewer_for(caller), id, :see_work))
  })
}

fn reword(caller: SignedIn<Text>, request: Request, id: Str, brief: Brief) -> Response {
  revise(caller, request, id, :set_work, assignment => {
    assignment.original.title = brief.title
    assignment.original.text = brief.text
  })
}

fn delete(caller: SignedIn<Text>, request: Request, id: Str) -> Response {
  database.write(request, caller, (state, tx) => {
    _ = access.assignment(state, access.writer_for(tx), id, :remove_work)
    state.assignments.remove(id)
    state.editions.remove(id)
    http.empty(204)
  })
}
