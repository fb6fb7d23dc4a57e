// The routes by which a lecturer marks requirements in the original, and signs off their rewording.
import json { Json }
import server/http { Request, Response, SignedIn }
import server/verbs { Verbs }
import ../access
import ../assignment { Quote, Short }
import ../state { database }
import ./assignments { revise, save_revision }

pub fn add_routes(edit router: http.Router<Text>) {
  router.write("POST /assignments/:id/requirements", mark)
  router.write("PUT /assignments/:id/requirements/:number", requote)
  router.write("DELETE /assignments/:id/requirements/:number", unmark)
  router.write("PUT /assignments/:id/requirements/:number/sign-off", sign_off)
  router.write("DELETE /assignments/:id/requirements/:number/sign-off", take_back)
}

data Mark is Json { quote: Quote }

fn mark(caller: SignedIn<Text>, request: Request, id: Str, new: Mark) -> Response {
  revise(caller, request, id, :set_work, assignment => assignment.mark(new.quote))
}

fn requote(caller: SignedIn<Text>, request: Request, id: Str, number: Int, new: Mark) -> Response {
  revise(caller, request, id, :set_work, assignment => assignment.requote(number, new.quote))
}

fn unmark(caller: SignedIn<Text>, request: Request, id: Str, number: Int) -> Response {
  revise(caller, request, id, :set_work, assignment => assignment.unmark(number))
}

data SignOff is Json { revision: Int, reason: Short }

fn sign_off(
  caller: SignedIn<Text>,
  request: Request,
  id: Str,
  number: Int,
  new: SignOff,
) -> Response {
  database.write(request, caller, (state, tx) => {
    var assignment = access.assignment(state, access.writer_for(tx), id, :set_work)
    assignment.sign_off(number, new.revision, new.reason)
    save_revision(edit state, id, assignment)
  })
}

// The edition may rest on a sign-off that has since ended, so there needn't be one to take back.
fn take_back(caller: SignedIn<Text>, request: Request, id: Str, number: Int) -> Response {
  database.write(request, caller, (state, tx) => {
    var assignment = access.assignment(state, access.writer_for(tx), id, :set_work)
    assignment.take_back_sign_off(number)
    if state.editions.get(id) is some(published) and published.thanks_to.has(number) {
      state.editions.remove(id)
    }

    save_revision(edit state, id, assignment)
  })
}
