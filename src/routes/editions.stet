// The routes by which students get published editions.
import error
import json { Json }
import server/http { Request, Response, SignedIn }
import server/page
import server/verbs { Verbs }
import ../access
import ../sheet { Part }
import ../state { database }
import ./paging { Listing, Wanted }

pub fn add_routes(edit router: http.Router<Text>) {
  router.read("GET /editions", list)
  router.read("GET /editions/:id", show)
  router.read("GET /editions/:id/page", show_page)
}

data Summary is Json { id: Text, title: Text, approved_at: Moment }

fn list(_: SignedIn<Text>, request: Request, wanted: Wanted) -> Listing<Summary> {
  database.read(request, state => {
    found = state.editions.all().page(wanted.from, wanted.limit, (id, edition) => {
      Summary { id, title: edition.title(), approved_at: edition.approved_at }
    })

    Listing { items: found.items, next: found.next }
  })
}

data EditionView is Json { title: Text, approved_at: Moment, parts: List<Part> }

fn show(caller: SignedIn<Text>, request: Request, id: Str) -> EditionView {
  database.read(request, state => {
    edition = error.found(state.editions.get(id))
    parts = sheet.for_reader(edition.blocks, access.known_words(state, access.viewer_for(caller)))
    EditionView { title: edition.title(), approved_at: edition.approved_at, parts }
  })
}

fn show_page(caller: SignedIn<Text>, request: Request, id: Str) -> Response {
  EditionView { title, parts, .. } = show(caller, request, id)
  page.html(200, sheet.as_page(title, parts))
}
