// Starts the built server on a data folder that was saved while "not stated" counted as a name.
//
// Ann had posted one Pickles baptism three times, with no forename, with "not stated" and with
// "N/A". For Hannah Pickles she had rejected the first and accepted the second. Her other ancestor
// has only the surname "not known".
import exec
import io
import json { Json }
import settings
import web

const old_files = embed "old_data/"

fn start() -> exec.Child {
  program = settings.program("PROGRAM") else panic("PROGRAM isn't set")
  options = exec.Start { output: :pipe, overrides: exec.any_environment() }
  :started(server) = exec.start(program, options) else panic("the server didn't start")
  if Exec.stream(server, :output)?.next() is none { panic("the old data didn't open") }
  server
}

data Joined is Json { token: Text }
data Row is Json { id: Text }
data Lead is Json { entry: Row, score: Int }
data Inbox is Json { leads: List<Lead> }
data Acceptance is Json { entry: Row }
data Ancestor is Json { id: Text, parish: Text?, accepted: List<Acceptance> }
data Ancestors is Json { ancestors: List<Ancestor> }
data Entries is Json { entries: List<Row> }

fn baptism(parish: Str, forename: Str) -> Text {
  json.object()
    .put("kind", "baptism")
    .put("parish", parish)
    .put("date", "1790-03-14")
    .put("source", "page 2")
    .object("person", json.object().put("forename", forename).put("surname", "Pickles"))
    .finish()
}

fn send(api: web.Client, method: Str, path: Url, entry: Str) -> web.Response {
  request = web.Request { method, body: :bytes("application/json", entry) }
  :response(response) = api.send(path, request) else panic("no answer came")
  response
}

fn leads(api: web.Client) -> List<Lead> { api.get_json<Inbox>("/inbox?min_score=-1000").leads }

fn main() {
  io.make_private_folders("data")
  for (name, bytes) in old_files { io.save_private("data/{name}", bytes) }

  url = settings.url("URL") else panic("URL isn't set")
  var api = web.Client { site: web.site(url) }, server = start()
  login = json.object().put("name", "ann").put("password", "ann password").finish()
  api.auth = web.bearer_from_secret(api.post_json<Joined>("/login", login).token, url)

  [hannah, _] = api.get_json<Ancestors>("/ancestors").ancestors else panic("an ancestor is lost")
  parish = hannah.parish else panic("her parish is lost")
  [undecided, accepted, rejected] =
    api.get_json<Entries>("/parishes/{parish}/entries").entries else panic("an entry is lost")
  if hannah.accepted.map(one => one.entry.id) != [accepted.id] { panic("the acceptance is lost") }

  // The rejection covers the undecided twin, so it's only offered for a second Hannah.
  if not leads(api).is_empty() { panic("a twin of the rejected entry is offered") }
  second = json.object()
    .put("forename", "Hannah")
    .put("surname", "Pickles")
    .put("born", "1790-03")
    .put("parish", parish)
  _ = api.post_json<Row>("/ancestors", second.finish())

  // The surname earns 28 for being in 3 of 3 entries, the parish 15 and the date 25.
  if leads(api) != [undecided, accepted, rejected].map(entry => Lead { entry, score: 68 }) {
    panic("the leads are wrong")
  }

  if [undecided, accepted].map(
    entry => send(api, "POST", "/ancestors/{hannah.id}/leads/{entry.id}/accept", "").status
  ) != [409, 200] {
    panic("accepting a twin got the wrong answer")
  }

  another = send(api, "POST", "/entries", baptism(parish, "none"))
  if another.status != 409 or another.header("location") != "/entries/{rejected.id}" {
    panic("a fourth copy isn't sent to the first")
  }

  // A copy can be corrected, but once it says something else it can't go back.
  statuses = ["N/A", "Hanna", "N/A"].map(forename => {
    send(api, "PUT", "/entries/{undecided.id}", baptism(parish, forename)).status
  })

  if statuses != [200, 200, 409] { panic("a copy's corrections got the wrong answers") }
  _ = exec.stop(server, :term, 10s)
}
