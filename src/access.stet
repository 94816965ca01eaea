// Who may see what. Parishes and entries are open to every member, and a search is private to its
// researcher. Handlers look inside a private row only through these functions.
import error
import server/http
import server/private_rows { Private, Reader }
import server/saved_state { Tx }
import ./ancestor { Ancestor }
import ./state { State }

// Who is asking. The field is private, so that handlers can't read a row themselves.
pub check Viewer { reader: Reader }

pub fn viewer_for(caller: http.SignedIn<Text>) -> Viewer {
  claim result.reader.owner == caller.id

  Viewer { reader: private_rows.read_as(caller.id) }
}

// Who a change is for, which a handler can't set. Use this inside a change, so that a proof of the
// rules knows it too.
pub fn writer_for(tx: Tx) -> Viewer {
  claim result.reader.owner == tx.user_id

  Viewer { reader: private_rows.read_as(tx.user_id) }
}

pub fn Viewer.member_id(self) -> Str { @reader.owner }

pub fn Viewer.key(self, ancestor_id: Str) -> (Text, Text) { (@member_id(), ancestor_id) }

// Returns none if it's someone else's.
fn read_ancestor(viewer: Viewer, stored: Private<Ancestor>) -> Ancestor? {
  claim if result is not none { stored.owner == viewer.reader.owner }

  stored.read(viewer.reader)
}

// Someone else's ancestor gets 404, as if it didn't exist.
pub fn ancestor(state: State, viewer: Viewer, id: Str) -> Ancestor {
  stored = error.found(state.ancestors.get(viewer.key(id)))
  error.found(read_ancestor(viewer, stored))
}
