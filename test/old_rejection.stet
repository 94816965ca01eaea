// Starts the built server on a data folder that was saved while a rejection had no wording.
//
// Ann wanted John Pickles, had posted his baptism on 1790-03-14, and had rejected it.
import exec
import io
import json { Json }
import settings
import web

const old_files = embed "old_rejection/"

fn start() -> exec.Child {
  program = settings.program("PROGRAM") else panic("PROGRAM isn't set")
  options = exec.Start { output: :pipe, overrides: exec.any_environment() }
  :started(server) = exec.start(program, options) else panic("the server didn't start")
  if Exec.stream(server, :output)?.next() is none { panic("the old data didn't open") }
  server
}

data Joined is Json { token: Text }
data Row is Json { id: Text }
data Lead is Json { entry: Row }
data Inbox is Json { leads: List<Lead> }
data Parishes is Json { parishes: List<Row> }
data Entries is Json { entries: List<Row> }

fn baptism(parish: Row, date: Str) -> Text {
  json.object()
    .put("kind", "baptism")
    .put("parish", parish.id)
    .put("date", date)
    .object("person", json.object().put("forename", "John").put("surname", "Pickles"))
    .finish()
}

fn correct(api: web.Client, entry: Row, body: Str) {
  request = web.Request { method: "PUT", body: :bytes("application/json", body) }
  _ = api.request("/entries/{entry.id}", request)
}

fn main() {
  io.make_private_folders("data")
  for (name, bytes) in old_files { io.save_private("data/{name}", bytes) }

  url = settings.url("URL") else panic("URL isn't set")
  var api = web.Client { site: web.site(url) }, server = start()
  login = json.object().put("name", "ann").put("password", "ann password").finish()
  api.auth = web.bearer_from_secret(api.post_json<Joined>("/login", login).token, url)

  [parish] = api.get_json<Parishes>("/parishes").parishes else panic("the parish is lost")
  [rejected] =
    api.get_json<Entries>("/parishes/{parish.id}/entries").entries else panic("the entry is lost")
  correct(api, rejected, baptism(parish, "1790-03-15"))
  _ = api.post_json<Row>("/entries", baptism(parish, "1790-03-14"))
  if not api.get_json<Inbox>("/inbox?min_score=-1000").leads.is_empty() {
    panic("the rejected wording is offered")
  }

  // A second start neither loses that wording nor adds the one that the entry has by then.
  _ = exec.stop(server, :kill, 0s)
  server = start()
  correct(api, rejected, baptism(parish, "1790-03-18"))
  entry = api.post_json<Row>("/entries", baptism(parish, "1790-03-15"))
  if api.get_json<Inbox>("/inbox?min_score=-1000").leads != [Lead { entry }] {
    panic("a restart changed what is rejected")
  }

  _ = exec.stop(server, :term, 10s)
}
