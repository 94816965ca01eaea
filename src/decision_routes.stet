// The routes by which a researcher decides about a lead. A lead is named by its entry's id.
import error
import server/http { Request, Response, SignedIn }
import server/verbs { Verbs }
import ./access
import ./state { database }

pub fn add_routes(edit router: http.Router<Text>) {
  router.write("POST /ancestors/:id/leads/:entry_id/reject", reject)
}

// Any entry can be rejected, since its score may have dropped since the researcher saw it.
fn reject(caller: SignedIn<Text>, request: Request, id: Str, entry_id: Str) -> Response {
  database.write(request, caller, (state, tx) => {
    viewer = access.writer_for(tx)
    _ = access.ancestor(state, viewer, id)  // This fails unless it's the viewer's.
    if not state.entries.has(entry_id) { fail error.not_found() }
    state.decisions.put((viewer.member_id(), id, entry_id), :rejected)
    http.empty(204)
  })
}
