// Starts the built server on a data folder that was saved while copies were told apart by the gaps
// between forenames, but not by digits.
//
// In Haworth, Ann had posted the baptisms of "Geo.W." Pickles and "GEO.W." PICKLES, and rejected
// the first for George. For John Smith she had rejected a burial in 1813 of a private in the 14th
// Foot, which she then corrected to 1814.
//
// In York, Bob had accepted his Mary as the mother in the burial of her married daughter.
import exec
import io
import json { Json }
import settings
import web

const old_files = embed "old_wordings/"

fn start() -> exec.Child {
  program = settings.program("PROGRAM") else panic("PROGRAM isn't set")
  options = exec.Start { output: :pipe, overrides: exec.any_environment() }
  :started(server) = exec.start(program, options) else panic("the server didn't start")
  if Exec.stream(server, :output)?.next() is none { panic("the old data didn't open") }
  server
}

data Joined is Json { token: Text }
data Row is Json { id: Text, parish: Text }
data Lead is Json { entry: Row, score: Int }
data Leads is Json { leads: List<Lead> }
data Acceptance is Json { role: Text }
data Ancestor is Json { id: Text, parish: Text, accepted: List<Acceptance> }
data Ancestors is Json { ancestors: List<Ancestor> }
data Entries is Json { entries: List<Row> }

fn log_in(name: Str) -> web.Client {
  url = settings.url("URL") else panic("URL isn't set")
  var api = web.Client { site: web.site(url) }
  login = json.object().put("name", name).put("password", "{name} password").finish()
  api.auth = web.bearer_from_secret(api.post_json<Joined>("/login", login).token, url)
  api
}

fn ancestors(api: web.Client) -> List<Ancestor> { api.get_json<Ancestors>("/ancestors").ancestors }

// Those in the ancestor's own parish.
fn leads(api: web.Client, wanted: Ancestor) -> List<Lead> {
  all = api.get_json<Leads>("/ancestors/{wanted.id}/leads?min_score=-999").leads
  all.filter(lead => lead.entry.parish == wanted.parish)
}

fn bury_soldier(api: web.Client, parish: Str, regiment: Str) -> Row {
  soldier = json.object()
    .put("forename", "John")
    .put("surname", "Smith")
    .put("trade", "Private, {regiment} Foot")
  entry = json.object().put("kind", "burial").put("parish", parish).put("date", "1813")
  api.post_json<Row>("/entries", entry.object("person", soldier).finish())
}

fn main() {
  io.make_private_folders("data")
  for (name, bytes) in old_files { io.save_private("data/{name}", bytes) }

  var server = start()
  (ann, bob) = (log_in("ann"), log_in("bob"))
  [george, john] = ancestors(ann) else panic("an ancestor is lost")
  [_, _, _] =
    ann.get_json<Entries>("/parishes/{john.parish}/entries").entries else panic("an entry is lost")
  _ = bury_soldier(ann, john.parish, "14th")
  other = bury_soldier(ann, john.parish, "76th")

  for _ in 0..2 {
    if not leads(ann, george).is_empty() { panic("the rejected baptism or its twin is offered") }
    if leads(ann, john).map(lead => lead.entry) != [other] { panic("John's leads are wrong") }

    [mary] = ancestors(bob) else panic("Mary is lost")
    if mary.accepted != [Acceptance { role: "mother" }] { panic("the acceptance is lost") }
    if leads(bob, mary).map(lead => lead.score) != [56, 49, 29] { panic("Mary's leads are wrong") }

    _ = exec.stop(server, :kill, 0s)
    server = start()
  }

  _ = exec.stop(server, :term, 10s)
}
