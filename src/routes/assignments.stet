// The routes by which a lecturer sets an assignment.
import json { Json }
import server/http { Created, Reply, Request, Response, SignedIn }
import server/private_rows { Private }
import server/verbs { Verbs }
import ../access
import ../assignment { Assignment, Original, Title, Wording }
import ../state { database }

pub fn add_routes(edit router: http.Router<Text>) { router.write("POST /assignments", create) }

data NewAssignment is Json { title: Title, text: Wording }
data Added is Json { id: Text }

fn create(caller: SignedIn<Text>, request: Request, new: NewAssignment) -> Response {
  database.write(request, caller, (state, tx) => {
    access.writer_for(tx).permit(:set_work)
    id = tx.new_id()
    assignment = Assignment { original: Original { title: new.title, text: new.text } }
    state.assignments.insert(id, Private(tx.user_id, assignment))
    Created(Added { id }).respond()
  })
}
