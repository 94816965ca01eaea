// Who may see what. Parishes and entries are open to every member, and a search is private to its
// researcher. Handlers look inside a private row only through these functions.
import error
import server/http
import server/private_rows { Private, Reader }
import server/saved_state { Tx }
import ./ancestor { Ancestor }
import ./entry { Role }
import ./state { DecisionKey, State }

// Who is asking. The field is private, so that handlers can't read a row themselves.
pub check Viewer { reader: Reader }

pub fn viewer_for(caller: http.SignedIn<Text>) -> Viewer {
  claim result.reader.owner == caller.id

  Viewer { reader: private_rows.read_as(caller.id) }
}

// Who a change is for, which a handler can't set. Use this inside a change, so that a proof of the
// rules knows it too.
pub fn writer_for(tx: Tx) -> Viewer {
  claim result.reader.owner == tx.user_id

  Viewer { reader: private_rows.read_as(tx.user_id) }
}

pub fn Viewer.member_id(self) -> Str { @reader.owner }

pub fn Viewer.key(self, ancestor_id: Str) -> (Text, Text) { (@member_id(), ancestor_id) }

pub fn Viewer.decision_key(self, ancestor_id: Str, entry_id: Str) -> DecisionKey {
  DecisionKey { researcher: @member_id(), ancestor_id, entry_id }
}

// Returns none if it's someone else's.
fn read_ancestor(viewer: Viewer, stored: Private<Ancestor>) -> Ancestor? {
  claim if result is not none { stored.owner == viewer.reader.owner }

  stored.read(viewer.reader)
}

// Someone else's ancestor gets 404, as if it didn't exist.
pub fn ancestor(state: State, viewer: Viewer, id: Str) -> Ancestor {
  stored = error.found(state.ancestors.get(viewer.key(id)))
  error.found(read_ancestor(viewer, stored))
}

// All that one researcher learns of another. `ancestor_id` isn't shown to them.
pub data Introduction { member_id: Text, ancestor_id: Text, role: Role, contact: Text? }

// The others who accepted an entry that the viewer accepted for this ancestor. This is the only way
// to read someone else's contact.
pub fn introductions(
  state: State,
  viewer: Viewer,
  ancestor_id: Str,
  entry_id: Str,
) -> List<Introduction> {
  claim every other in result {
    other.member_id != viewer.reader.owner
      and state.decisions.row((viewer.reader.owner, ancestor_id, entry_id)) is some(:accepted(_))
      and state.decisions.row((other.member_id, other.ancestor_id, entry_id)) is some(:accepted(_))
  }

  // Everyone else who accepted it is introduced.
  claim every theirs: DecisionKey {
    if theirs.researcher != viewer.reader.owner
        and theirs.entry_id == entry_id
        and state.decisions.row((viewer.reader.owner, ancestor_id, entry_id)) is some(:accepted(_))
        and state.decisions.row(theirs.stored()) is some(:accepted(role)) {
      any other in result { other.member_id == theirs.researcher and other.role == role }
    }
  }

  // The contact is their own.
  claim every other in result {
    other.contact
      == state.contacts.row(other.member_id)?.read(private_rows.read_as(other.member_id))
  }

  if state.decisions.get((viewer.member_id(), ancestor_id, entry_id)) is not some(:accepted(_)) {
    return []
  }

  rows = state.decisions.all_with_key(it => it.entry, entry_id).to_list()
  rows.filter_map((((member_id, their_ancestor, _), decision)) => {
    if member_id == viewer.member_id() { return none }
    :accepted(role) = decision else panic("the index has only acceptances")
    contact = state.contacts.get(member_id)?.read(private_rows.read_as(member_id))
    Introduction { member_id, ancestor_id: their_ancestor, role, contact }
  })
}
