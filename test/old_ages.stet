// Starts the built server on a data folder that was saved before ancestors had an `age_leeway`.
//
// Its one entry is the burial on 1850-06-10 of William Pickles, aged 60. Ann wanted one William who
// was born in 1790, and then one who was born in 1792.
import exec
import io
import json { Json }
import settings
import web

const old_files = embed "old_ages/"

fn start() -> exec.Child {
  program = settings.program("PROGRAM") else panic("PROGRAM isn't set")
  options = exec.Start { output: :pipe, overrides: exec.any_environment() }
  :started(server) = exec.start(program, options) else panic("the server didn't start")
  if Exec.stream(server, :output)?.next() is none { panic("the old data didn't open") }
  server
}

data Joined is Json { token: Text }
data Ancestor is Json { id: Text, born: Text, parish: Text, age_leeway: Int }
data Ancestors is Json { ancestors: List<Ancestor> }
data Reason is Json { about: Text, points: Int, why: Text }
data Lead is Json { role: Text, score: Int, reasons: List<Reason>, birth_range: Text }
data Leads is Json { leads: List<Lead> }

fn log_in() -> web.Client {
  url = settings.url("URL") else panic("URL isn't set")
  var api = web.Client { site: web.site(url) }
  login = `{"name":"ann","password":"ann password"}`
  api.auth = web.bearer_from_secret(api.post_json<Joined>("/login", login).token, url)
  api
}

fn leads(api: web.Client, id: Str) -> List<Lead> {
  api.get_json<Leads>("/ancestors/{id}/leads?min_score=-99").leads
}

fn main() {
  io.make_private_folders("data")
  for (name, bytes) in old_files { io.save_private("data/{name}", bytes) }

  server = start()
  ann = log_in()
  saved = ann.get_json<Ancestors>("/ancestors").ancestors
  if saved.map(william => leads(ann, william.id).map(lead => lead.score)) != [[92], []] {
    panic("the saved ancestors' leads have changed")
  }

  for william in saved {
    if william.age_leeway != 0 { panic("a saved ancestor has leeway") }

    again = json.object()
      .put("forename", "William")
      .put("surname", "Pickles")
      .put("sex", "male")
      .put("born", william.born)
      .put("parish", william.parish)
      .put("age_leeway", 0)
    added = ann.post_json<Ancestor>("/ancestors", again.finish())
    if leads(ann, william.id) != leads(ann, added.id) { panic("a new ancestor has other leads") }
  }

  _ = exec.stop(server, :term, 10s)
}
