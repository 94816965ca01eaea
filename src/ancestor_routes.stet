// The routes for each researcher's wanted ancestors.
import error
import format { Flat }
import json { Json }
import server/http { Created, Reply, Request, Response, SignedIn }
import server/private_rows { Private }
import server/verbs { Verbs }
import ./access { Viewer }
import ./ancestor { Ancestor }
import ./entry { Role }
import ./entry_routes { EntryReply }
import ./profile { Profile }
import ./replies { Paging }
import ./search { Search }
import ./state { database, State }

pub fn add_routes(edit router: http.Router<Text>) {
  // allow(mass-assignment): an Ancestor has only what its researcher says.
  router.write("POST /ancestors", add)
  router.read("GET /ancestors", list)
  router.read("GET /ancestors/:id", show)

  // allow(mass-assignment): an Ancestor has only what its researcher says.
  router.write("PUT /ancestors/:id", revise)
  router.write("DELETE /ancestors/:id", delete)
}

// The ranges that all of the known dates leave open.
pub data KnownDates is Json { born: Text, died: Text }

pub data AcceptedEntry is Json { role: Role, entry: EntryReply }

pub data AncestorReply is Json {
  id: Text,
  ancestor: Flat<Ancestor>,
  known: KnownDates,
  accepted: List<AcceptedEntry>,
}

pub fn reply_for(state: State, viewer: Viewer, id: Str) -> AncestorReply {
  search = Search(state, viewer, id)
  bounds = search.profile.timeline.bounds() else panic("`State.rules` refuses dates that clash")
  known = KnownDates { born: bounds.born.to_text(), died: bounds.died.to_text() }
  accepted = search.accepted.map(one => {
    AcceptedEntry { role: one.role, entry: entry_routes.reply_for(state, one.entry_id) }
  })

  // The leeway is shown even if it was left out.
  ancestor = Ancestor { ..search.ancestor, age_leeway: search.ancestor.leeway() }
  AncestorReply { id, ancestor: Flat(ancestor), known, accepted }
}

fn check_ancestor(state: State, ancestor: Ancestor) {
  if ancestor.parish_id() is some(id) { replies.check_parish(state, id) }

  profile = Profile.of(ancestor, [])
  if profile.name_keys().is_empty() {
    fail error.bad_request("Give a forename or a surname to look for.", code: "no_name")
  }

  if profile.timeline.bounds() is none {
    fail error.bad_request("Those dates can't belong to one life.", code: "impossible_dates")
  }
}

fn add(caller: SignedIn<Text>, request: Request, ancestor: Ancestor) -> Response {
  database.write(request, caller, (state, tx) => {
    check_ancestor(state, ancestor)
    (viewer, id) = (access.writer_for(tx), tx.new_id())
    state.ancestors.insert(viewer.key(id), Private(tx.user_id, ancestor))
    Created(reply_for(state, viewer, id)).respond()
  })
}

data AncestorPage { ancestors: List<AncestorReply>, next: Text? }
AncestorPage is Json { writes_null = true }

fn list(caller: SignedIn<Text>, request: Request, paging: Paging) -> AncestorPage {
  database.read(request, state => {
    viewer = access.viewer_for(caller)
    rows = state.ancestors.all().under(viewer.member_id())
    page = rows.page(paging.from, paging.limit, ((_, id), _) => reply_for(state, viewer, id))
    AncestorPage { ancestors: page.items, next: page.next }
  })
}

fn show(caller: SignedIn<Text>, request: Request, id: Str) -> AncestorReply {
  database.read(request, state => reply_for(state, access.viewer_for(caller), id))
}

fn revise(caller: SignedIn<Text>, request: Request, id: Str, ancestor: Ancestor) -> Response {
  database.write(request, caller, (state, tx) => {
    viewer = access.writer_for(tx)
    _ = access.ancestor(state, viewer, id)  // This fails unless it's the viewer's.
    check_ancestor(state, ancestor)
    state.ancestors.put(viewer.key(id), Private(tx.user_id, ancestor))
    if Search(state, viewer, id).profile.timeline.bounds() is none {
      fail error.conflict("Those dates clash with an accepted entry.", code: "impossible_dates")
    }

    http.json_of(200, reply_for(state, viewer, id))
  })
}

fn delete(caller: SignedIn<Text>, request: Request, id: Str) -> Response {
  database.write(request, caller, (state, tx) => {
    viewer = access.writer_for(tx)
    _ = access.ancestor(state, viewer, id)  // This fails unless it's the viewer's.
    state.ancestors.remove(viewer.key(id))
    _ = state.decisions.remove_range(:under(viewer.key(id)))
    _ = state.rejected_wordings.remove_range(:under(viewer.key(id)))
    http.empty(204)
  })
}
