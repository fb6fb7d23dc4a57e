// Who may do what. Handlers look inside private rows only through these functions, and don't test
// the caller themselves.
import error
import json { Json }
import server/saved_state { Tx }

// `rank` is what server/members saves as a member's role.
pub table Role | rank: Int {
  student      | 0
  support      | 1
  lecturer     | 2
  admin        | 3
}

pub Role is Json

pub fn Role.of_rank(rank: Int) -> Role {
  Role.all.first_where(role => role.rank == rank) else panic("only a role's rank is ever saved")
}

// Who is asking.
pub check Viewer { id: Text, role: Role }

// Who a change is for, which a handler can't set.
pub fn writer_for(tx: Tx) -> Viewer {
  claim result.id == tx.user_id

  Viewer { id: tx.user_id, role: Role.of_rank(tx.role) }
}

pub type Action = set_work

table may(role: Role, action: Action) -> Bool {
  :lecturer | :set_work => true
  _         | _         => false
}

pub fn Viewer.permit(self, action: Action) {
  if not may(@role, action) {
    fail error.forbidden("your role may not do that", code: "not_allowed")
  }
}
