// The routes by which students get published editions.
import error
import json { Json }
import server/http { Request, Response, SignedIn }
import server/page
import server/verbs { Verbs }
import ../access
import ../sheet { Part }
import ../state { State, database }
import ./paging { Listing, Wanted }

pub fn add_routes(edit router: http.Router<Text>) {
  router.read("GET /editions", list)
  router.read("GET /editions/:id", show)
  router.read("GET /editions/:id/page", show_page)
}

data Summary is Json { id: Text, title: Text, approved_at: Moment }

fn list(_: SignedIn<Text>, request: Request, wanted: Wanted) -> Listing<Summary> {
  database.read(request, state => {
    found = state.editions.all().page(wanted.from, wanted.limit, (id, edition) => {
      Summary { id, title: edition.title(), approved_at: edition.approved_at }
    })

    Listing { items: found.items, next: found.next }
  })
}

pub data EditionView is Json { title: Text, approved_at: Moment, parts: List<Part> }

fn show(caller: SignedIn<Text>, request: Request, id: Str) -> EditionView {
  database.read(request, state => view_for(state, caller, id))
}

pub fn view_for(state: State, caller: SignedIn<Text>, id: Str) -> EditionView {
  // A member gets any edition that's published, and just as it was approved.
  claim succeeds == (state.editions.row(id) is not none)
  claim if succeeds {
    state.editions.row(id) is some(published)
      and result.parts
        == sheet.for_reader(published.blocks, access.known_words(state, access.viewer_for(caller)))
  }

  edition = error.found(state.editions.get(id))
  parts = sheet.for_reader(edition.blocks, access.known_words(state, access.viewer_for(caller)))
  EditionView { title: edition.title(), approved_at: edition.approved_at, parts }
}

fn show_page(caller: SignedIn<Text>, request: Request, id: Str) -> Response {
  EditionView { title, parts, .. } = show(caller, request, id)
  page.html(200, sheet.as_page(title, parts))
}
