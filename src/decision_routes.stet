// The routes by which a researcher decides about a lead. A lead is named by its entry's id.
import error
import format { Flat }
import json { Json }
import server/http { Request, Response, SignedIn }
import server/verbs { Verbs }
import ./access
import ./ancestor_routes { AncestorReply }
import ./census { Census }
import ./entry { Role }
import ./introduction_routes { Researcher }
import ./search { Search }
import ./state { database }

pub fn add_routes(edit router: http.Router<Text>) {
  router.write("POST /ancestors/:id/leads/:entry_id/accept", accept)
  router.write("POST /ancestors/:id/leads/:entry_id/reject", reject)
  router.write("DELETE /ancestors/:id/accepted/:entry_id", withdraw)
}

// The search as it now stands, and the others who accepted this entry.
data Sharpened is Json { ancestor: Flat<AncestorReply>, researchers: List<Researcher> }

// Without a `role`, it's the one that fits best. An empty one is refused, and not left out.
data RoleQuery { role: Role? }
RoleQuery is http.Query { null_is_none = false }

// The entry is weighed again in this change, since another acceptance may have just ruled it out.
fn accept(
  caller: SignedIn<Text>,
  request: Request,
  id: Str,
  entry_id: Str,
  query: RoleQuery,
) -> Response {
  database.write(request, caller, (state, tx) => {
    viewer = access.writer_for(tx)
    search = Search(state, viewer, id, if query.role is some(role) { :just(role) } else { :all })
    row = error.found(state.entries.get(entry_id))
    key = viewer.decision_key(id, entry_id).stored()
    match state.decisions.get(key) {
      some(:accepted(role)) => if (query.role else role) != role {
        fail error.conflict("You have accepted this entry in another role.", code: "other_role")
      }
      some(:rejected) => fail error.conflict("You have rejected this lead.", code: "rejected")
      none => {
        if state.repeats_a_rejection(viewer.member_id(), id, row.entry) {
          fail error.conflict("You have rejected an entry that said the same.", code: "rejected")
        }

        var census = Census(state)
        lead = search.lead(edit census, entry_id, row.entry)
          else fail error.conflict("This entry can't be about that ancestor.", code: "not_a_lead")
        state.decisions.insert(key, :accepted(lead.role))
      }
    }

    researchers = introduction_routes.researchers_for(state, tx.members, viewer, id, entry_id)
    http.json_of(200, Sharpened {
      ancestor: Flat(ancestor_routes.reply_for(state, viewer, id)),
      researchers,
    })
  })
}

// Takes back an acceptance, so that the entry is a lead again.
fn withdraw(caller: SignedIn<Text>, request: Request, id: Str, entry_id: Str) -> Response {
  database.write(request, caller, (state, tx) => {
    key = access.writer_for(tx).decision_key(id, entry_id).stored()
    if state.decisions.get(key) is not some(:accepted(_)) { fail error.not_found() }
    state.decisions.remove(key)
    http.empty(204)
  })
}

// Any entry can be rejected, whatever it scores now, and even if it was accepted.
fn reject(caller: SignedIn<Text>, request: Request, id: Str, entry_id: Str) -> Response {
  database.write(request, caller, (state, tx) => {
    viewer = access.writer_for(tx)
    _ = access.ancestor(state, viewer, id)  // This fails unless it's the viewer's.
    if not state.entries.has(entry_id) { fail error.not_found() }
    state.reject(viewer.decision_key(id, entry_id))
    http.empty(204)
  })
}
