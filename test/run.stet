// Runs the built server with real sockets and files, and the largest inputs that it allows.
import exec
import json
import tasks
import unix
import web
import ./built_server { Ancestor, BestLeads, Inbox, Row, join, start }

const most_neighbors = 300
const most_ancestors = 200
const most_accepted = 50
const weddings = 3_000

// 80 characters, in as many different forenames as fit.
fn longest_forenames() -> Text {
  "bcdfgjklmnprstv".char_list().flat_map(c => ["{c}a", "{c}o"]).join(" ")[..80]
}

fn longest_relative() -> json.Writer {
  json.object()
    .put("forename", longest_forenames())
    .put("surname", "Thackeray".pad_end(80))
    .put("trade", "é".repeat(80))
}

fn longest_person() -> json.Writer {
  longest_relative().object("father", longest_relative()).object("mother", longest_relative())
}

fn add_parish(api: web.Client, number: Int) -> Text {
  parish = json.object()
    .put("name", "{number}".pad_end(120, 'x'))
    .put("latitude", 51.5)
    .put("longitude", 0.0)
  api.post_json<Row>("/parishes", parish.finish()).id
}

fn add_wedding(api: web.Client, parish: Str, year: Int) -> Text {
  age = year - 1778  // It's two years out for the ancestors below.
  entry = json.object()
    .put("kind", "marriage")
    .put("parish", parish)
    .put("date", "{year}")
    .put("source", "p".repeat(500))
    .object("groom", longest_person().put("age", age))
    .object("bride", longest_person().put("age", age))
  api.post_json<Row>("/entries", entry.finish()).id
}

fn main() {
  var server = start(shows_log: false)
  api = join("ann")

  // Every parish is next to every other, and every entry is a lead for every ancestor.
  parishes = tasks.map_index(most_neighbors + 1, 16, number => add_parish(api, number))
  entries = tasks.map_index(weddings, 16, number => {
    add_wedding(api, parishes[number % parishes.size], 1800 + number / parishes.size)
  })

  wanted =
    longest_person().put("born", "1780").put("age_leeway", 3).put("parish", parishes[0]).finish()
  ids = tasks.map_index(most_ancestors, 16, _ => api.post_json<Row>("/ancestors", wanted).id)
  for entry in entries[..most_accepted] {
    _ = api.post("/ancestors/{ids[0]}/leads/{entry}/accept", :empty)
  }

  _ = api.post("/ancestors/{ids[0]}/leads/{entries[most_accepted]}/reject", :empty)

  // The decisions are really on the disk.
  _ = exec.stop(server, :kill, 0s)
  server = start(shows_log: false)
  if api.get_json<Ancestor>("/ancestors/{ids[0]}").accepted.size != most_accepted {
    panic("an acceptance is lost")
  }

  best = api.get_json<BestLeads>("/ancestors/{ids[0]}/leads?limit=200")
  if best.leads.size != 200 or best.total != weddings - most_accepted - 1 {
    panic("the leads aren't the undecided entries")
  }

  if api.get_json<Inbox>("/inbox?limit=200").leads.size != 200 { panic("the inbox isn't full") }

  // Nothing scores this much, and weighing every wedding for every ancestor takes far too long.
  part = api.get_json<Inbox>("/inbox?min_score=1000")
  if not part.leads.is_empty() or part.next is none { panic("the inbox doesn't come in parts") }

  _ = api.get("/ancestors?limit=200")
  _ = api.get("/introductions?limit=200")
  _ = api.get("/parishes?limit=200")
  _ = api.get("/parishes/{parishes[0]}")
  _ = api.get("/parishes/{parishes[0]}/entries?limit=200")
  _ = api.request("/ancestors/{ids[0]}", web.Request { method: "DELETE" })

  // On Windows, :term is a kill.
  stopped = exec.stop(server, :term, 10s)
  if stopped is not :exited(0) and Process.system() is not :windows {
    panic("the server didn't stop cleanly")
  }
}
