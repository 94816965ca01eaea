// The routes for each researcher's wanted ancestors.
import error
import format { Flat }
import json { Json }
import server/http { Created, Reply, Request, Response, SignedIn }
import server/private_rows { Private }
import server/verbs { Verbs }
import ./access
import ./ancestor { Ancestor }
import ./profile { Profile }
import ./replies { Paging }
import ./state { database, State }

pub fn add_routes(edit router: http.Router<Text>) {
  // allow(mass-assignment): an Ancestor has only what its researcher says.
  router.write("POST /ancestors", add)
  router.read("GET /ancestors", list)
  router.read("GET /ancestors/:id", show)

  // allow(mass-assignment): an Ancestor has only what its researcher says.
  router.write("PUT /ancestors/:id", revise)
  router.write("DELETE /ancestors/:id", delete)
}

// The ranges that all of the known dates leave open.
data KnownDates is Json { born: Text, died: Text }

data AncestorReply is Json { id: Text, ancestor: Flat<Ancestor>, known: KnownDates }

fn reply_for(id: Str, ancestor: Ancestor) -> AncestorReply {
  profile = Profile.of(ancestor, [])
  bounds = profile.timeline.bounds() else panic("dates that clash are never saved")
  known = KnownDates { born: bounds.born.to_text(), died: bounds.died.to_text() }
  AncestorReply { id, ancestor: Flat(ancestor), known }
}

fn check_ancestor(state: State, ancestor: Ancestor) {
  if ancestor.parish_id() is some(id) { replies.check_parish(state, id) }

  profile = Profile.of(ancestor, [])
  if profile.name_keys().is_empty() {
    fail error.bad_request("Give a forename or a surname to look for.", code: "no_name")
  }

  if profile.timeline.bounds() is none {
    fail error.bad_request("Those dates can't belong to one life.", code: "impossible_dates")
  }
}

fn add(caller: SignedIn<Text>, request: Request, ancestor: Ancestor) -> Response {
  database.write(request, caller, (state, tx) => {
    check_ancestor(state, ancestor)
    id = tx.new_id()
    state.ancestors.insert(access.writer_for(tx).key(id), Private(tx.user_id, ancestor))
    Created(reply_for(id, ancestor)).respond()
  })
}

data AncestorPage { ancestors: List<AncestorReply>, next: Text? }
AncestorPage is Json { writes_null = true }

fn list(caller: SignedIn<Text>, request: Request, paging: Paging) -> AncestorPage {
  database.read(request, state => {
    viewer = access.viewer_for(caller)
    rows = state.ancestors.all().under(viewer.member_id())
    page = rows.page(paging.from, paging.limit, ((_, id), stored) => {
      reply_for(id, try access.read_ancestor(viewer, stored))
    })

    AncestorPage { ancestors: page.items, next: page.next }
  })
}

fn show(caller: SignedIn<Text>, request: Request, id: Str) -> AncestorReply {
  database.read(request, state => {
    reply_for(id, access.ancestor(state, access.viewer_for(caller), id))
  })
}

fn revise(caller: SignedIn<Text>, request: Request, id: Str, ancestor: Ancestor) -> Response {
  database.write(request, caller, (state, tx) => {
    viewer = access.writer_for(tx)
    _ = access.ancestor(state, viewer, id)  // This fails unless it's the viewer's.
    check_ancestor(state, ancestor)
    state.ancestors.put(viewer.key(id), Private(tx.user_id, ancestor))
    http.json_of(200, reply_for(id, ancestor))
  })
}

fn delete(caller: SignedIn<Text>, request: Request, id: Str) -> Response {
  database.write(request, caller, (state, tx) => {
    viewer = access.writer_for(tx)
    _ = access.ancestor(state, viewer, id)  // This fails unless it's the viewer's.
    state.ancestors.remove(viewer.key(id))
    _ = state.decisions.remove_range(:under(viewer.key(id)))
    http.empty(204)
  })
}
