// The routes by which students get published editions.
import error
import json { Json }
import server/http { Request, Response, SignedIn }
import server/page
import server/verbs { Verbs }
import ../access
import ../sheet { Part }
import ../state { State, database }
import ./paging { Listing, Wanted }

pub fn add_routes(edit router: http.Router<Text>) {
  router.read("GET /editions", list)
  router.read("GET /editions/:id", show)
  router.read("GET /editions/:id/page", show_page)
}

data Summary is Json { id: Text, title: Text, approved_at: Moment }

fn list(_: SignedIn<Text>, request: Request, wanted: Wanted) -> Listing<Summary> {
  database.read(request, state => {
    found = state.editions.all().page(wanted.from, wanted.limit, (id, edition) => {
      Summary { id, title: edition.title(), approved_at: edition.approved_at }
    })

    Listing { items: found.items, next: found.next }
  })
}

pub data EditionView is Json { title: Text, approved_at: Moment, parts: List<Part> }

// It's kept as text, since one that's too long for an Int is still a whole number.
pub type WholeNumber = Text where is_whole_number(it), "must be a whole number"

fn is_whole_number(text: Str) -> Bool {
  figures = text.trim_prefix("-")
  not figures.is_empty() and figures.bytes.all(byte => byte.is_digit())
}

// Without a `requirement`, a member gets the whole edition.
pub data Focus { requirement: WholeNumber? = none }
pub Focus is http.Query { null_is_none = false }

fn show(caller: SignedIn<Text>, request: Request, id: Str, focus: Focus) -> EditionView {
  number = focus.requirement.map(text => error.found(text.to_int()))
  database.read(request, state => view_for(state, caller, id, number))
}

pub fn view_for(state: State, caller: SignedIn<Text>, id: Str, requirement: Int?) -> EditionView {
  // A member gets any edition that's published, and just as it was approved.
  claim if requirement is none { succeeds == (state.editions.row(id) is not none) }
  claim if succeeds and requirement is none {
    state.editions.row(id) is some(published)
      and result.parts
        == sheet.for_reader(published.blocks, access.known_words(state, access.viewer_for(caller)))
  }

  // They get any of its requirements, with just the passages that it links to that one.
  claim if requirement is some(number) {
    succeeds
      == (state.editions.row(id) is some(published)
        and any it in published.original.requirements { it.number == number })
  }

  claim if succeeds and requirement is some(number) {
    state.editions.row(id) is some(published)
      and state.excerpt(id, number) is some(blocks)
      and published.is_excerpt(blocks, number)
      and result.parts
        == sheet.for_reader(blocks, access.known_words(state, access.viewer_for(caller)))
  }

  edition = error.found(state.editions.get(id))
  known = access.known_words(state, access.viewer_for(caller))
  parts = match requirement {
    none => sheet.for_reader(edition.blocks, known)
    some(number) => sheet.for_reader(error.found(state.excerpt(id, number)), known)
  }

  EditionView { title: edition.title(), approved_at: edition.approved_at, parts }
}

fn show_page(caller: SignedIn<Text>, request: Request, id: Str, focus: Focus) -> Response {
  EditionView { title, parts, .. } = show(caller, request, id, focus)
  page.html(200, sheet.as_page(title, parts))
}
