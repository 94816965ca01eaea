// The routes for register entries, which any member may post and read.
import error
import format { Flat }
import json { Json }
import time
import server/http { Created, Reply, Request, Response, SignedIn }
import server/saved_state { Tx }
import server/verbs { Verbs }
import ./entry { Entry }
import ./replies { Paging }
import ./state { database, EntryRow, State }

pub fn add_routes(edit router: http.Router<Text>) {
  router.write("POST /entries", add)
  router.read("GET /entries/:id", show)
  router.write("PUT /entries/:id", correct)
  router.read("GET /parishes/:id/entries", list)
}

pub data EntryReply is Json { id: Text, parish_name: Text, entry: Flat<Entry>, posted_at: Moment }

pub fn reply_for(state: State, id: Str) -> EntryReply {
  row = state.entry(id)
  parish_name = state.parish(row.entry.parish).name
  EntryReply { id, parish_name, entry: Flat(row.entry), posted_at: row.posted_at }
}

fn check_entry(state: State, tx: Tx, entry: Entry) {
  replies.check_parish(state, entry.parish)
  if entry.problem(time.date(tx.now)) is some(problem) {
    fail error.bad_request(problem.message, code: "{problem}")
  }
}

fn add(caller: SignedIn<Text>, request: Request, entry: Entry) -> Response {
  database.write(request, caller, (state, tx) => {
    check_entry(state, tx, entry)
    if state.twin_of(entry) is some(twin) {
      return replies.duplicate_of(request, "/entries/{twin}")
    }

    id = tx.new_id()
    state.entries.insert(id, EntryRow { transcriber: tx.user_id, posted_at: tx.now, entry })
    Created(reply_for(state, id)).respond()
  })
}

// The entry keeps its id, so that whoever has rejected it isn't offered it again.
fn correct(caller: SignedIn<Text>, request: Request, id: Str, entry: Entry) -> Response {
  database.write(request, caller, (state, tx) => {
    row = EntryRow { ..error.found(state.entries.get(id)), entry }
    if row.transcriber != tx.user_id {
      fail error.forbidden("Only its transcriber can correct an entry.", code: "not_yours")
    }

    if state.is_accepted(id) {
      fail error.conflict("A researcher has accepted this entry as it is.", code: "accepted")
    }

    check_entry(state, tx, entry)
    says_the_same = entry.fingerprint() == state.entry(id).entry.fingerprint()
    if not says_the_same and state.twin_of(entry) is some(twin) {
      return replies.duplicate_of(request, "/entries/{twin}")
    }

    state.entries.put(id, row)
    http.json_of(200, reply_for(state, id))
  })
}

fn show(_: SignedIn<Text>, request: Request, id: Str) -> EntryReply {
  database.read(request, state => {
    if not state.entries.has(id) { fail error.not_found() }
    reply_for(state, id)
  })
}

data EntryPage { entries: List<EntryReply>, next: Text? }
EntryPage is Json { writes_null = true }

fn list(_: SignedIn<Text>, request: Request, id: Str, paging: Paging) -> EntryPage {
  database.read(request, state => {
    if not state.parishes.has(id) { fail error.not_found() }
    rows = state.entries.all_with_key(it => it.parish, id).reversed()
    page = rows.page(paging.from, paging.limit, (entry_id, _) => reply_for(state, entry_id))
    EntryPage { entries: page.items, next: page.next }
  })
}
