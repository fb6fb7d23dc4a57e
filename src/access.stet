// Who may do what. Handlers look inside private rows only through these functions, and don't test
// the caller themselves.
import error
import json { Json }
import server/http
import server/private_rows { Private, Reader }
import server/saved_state { Tx }
import ./assignment { Assignment }
import ./state { State }

// `rank` is what server/members saves as a member's role.
pub table Role | rank: Int {
  student      | 0
  support      | 1
  lecturer     | 2
  admin        | 3
}

pub Role is Json

pub fn Role.of_rank(rank: Int) -> Role {
  Role.all.first_where(role => role.rank == rank) else panic("only a role's rank is ever saved")
}

// Who is asking. The fields are private, so that handlers can't test a role or read a row
// themselves.
pub check Viewer { reader: Reader, role: Role }

pub fn viewer_for(caller: http.SignedIn<Text>) -> Viewer {
  claim result.reader.owner == caller.id and result.role.rank == caller.role

  Viewer { reader: private_rows.read_as(caller.id), role: Role.of_rank(caller.role) }
}

// Who a change is for, which a handler can't set.
pub fn writer_for(tx: Tx) -> Viewer {
  claim result.reader.owner == tx.user_id and result.role.rank == tx.role

  Viewer { reader: private_rows.read_as(tx.user_id), role: Role.of_rank(tx.role) }
}

pub type Action = see_work | set_work | remove_work | list_term | write_draft

table may(role: Role, action: Action) -> Bool {
  :lecturer or :support or :admin | :see_work    => true
  :lecturer                       | :set_work    => true
  :lecturer or :admin             | :remove_work => true
  :lecturer or :support           | :list_term   => true
  :support                        | :write_draft => true
  _                               | _            => false
}

pub fn Viewer.permit(self, action: Action) {
  if not may(@role, action) {
    fail error.forbidden("your role may not do that", code: "not_allowed")
  }
}

// A lecturer sees their own assignments. Support staff and admins see everyone's.
pub fn read_assignment(viewer: Viewer, stored: Private<Assignment>) -> read Assignment? {
  claim if result is not none {
    viewer.role is :support | :admin
      or (viewer.role is :lecturer and stored.owner == viewer.reader.owner)
  }

  match viewer.role {
    :student => none
    :lecturer => stored.read(viewer.reader)
    :support | :admin => stored.read(private_rows.read_as(stored.owner))
  }
}

// Another lecturer's assignment gets 404, as if it didn't exist.
pub fn assignment(state: State, viewer: Viewer, id: Str, action: Action) -> Assignment {
  viewer.permit(action)
  stored = error.found(state.assignments.get(id))
  read_assignment(viewer, stored) else fail error.not_found()
}

// No role can see anyone's known words but their own.
pub fn known_words(state: State, viewer: Viewer) -> Set<Text> {
  state.known_words_of(viewer.reader)
}
