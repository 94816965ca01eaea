// The routes for parishes, which all members share.
import error
import format
import json { Json }
import unicode
import server/http { Created, Reply, Request, Response, SignedIn }
import server/verbs { Verbs }
import ./parish { Parish, ParishName }
import ./replies { PageSize }
import ./state { database, Neighbors, ParishRow, State }

pub fn add_routes(edit router: http.Router<Text>) {
  router.write("POST /parishes", add)
  router.read("GET /parishes", list)
  router.read("GET /parishes/:id", show)
}

// This is above what the City of London and its suburbs had, and bounds the work of weighing a
// name.
const max_neighbors = 300

data ParishReply is Json { id: Text, name: Text, latitude: F64, longitude: F64 }

fn reply_for(id: Str, parish: Parish) -> ParishReply {
  ParishReply { id, name: parish.name, latitude: parish.latitude, longitude: parish.longitude }
}

fn parishes_near(state: State, parish: Parish) -> List<Text> {
  strip = parish.strip()
  var near = List<Text>()
  for row in state.parishes.all_by(it => it.strip).from(strip - 1).through(strip + 1) {
    if row.value().parish.is_near(parish) { near.push(row.key()) }
  }

  near
}

fn add(caller: SignedIn<Text>, request: Request, parish: Parish) -> Response {
  database.write(request, caller, (state, tx) => {
    near = parishes_near(state, parish)
    name = unicode.name_key(parish.name)
    if near.first_where(id => unicode.name_key(state.parish(id).name) == name) is some(twin) {
      return replies.duplicate_of(request, "/parishes/{twin}")
    }

    if near.size > max_neighbors {
      fail error.conflict("There are too many parishes near that place.", code: "crowded")
    }

    id = tx.new_id()
    state.parishes.insert(id, ParishRow { added_by: tx.user_id, parish })
    for neighbor in near {
      state.neighbors.put((id, neighbor), Neighbors {})
      state.neighbors.put((neighbor, id), Neighbors {})
    }

    Created(reply_for(id, parish)).respond()
  })
}

// `name` is the start of a name, in any case.
data ParishQuery is http.Query { name: ParishName?, from: Text = "", limit: PageSize = 50 }

data ParishPage { parishes: List<ParishReply>, next: Text? }
ParishPage is Json { writes_null = true }

fn list(_: SignedIn<Text>, request: Request, query: ParishQuery) -> ParishPage {
  prefix = unicode.name_key(query.name else "")
  database.read(request, state => {
    rows = state.parishes.all_by(it => it.name).with_prefix(prefix)
    page = rows.page(query.from, query.limit, (id, row) => reply_for(id, row.parish))
    ParishPage { parishes: page.items, next: page.next }
  })
}

data ParishDetails is Json { parish: format.Flat<ParishReply>, neighbors: List<ParishReply> }

fn show(_: SignedIn<Text>, request: Request, id: Str) -> ParishDetails {
  database.read(request, state => {
    row = error.found(state.parishes.get(id))
    ParishDetails {
      parish: format.Flat(reply_for(id, row.parish)),
      neighbors: state.neighbors_of(id).map(other => reply_for(other, state.parish(other))),
    }
  })
}
