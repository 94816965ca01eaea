// Starts the built server on a data folder that was saved before relatives were offered.
//
// Its one entry is the baptism below. Ann and Bob each wanted the father, and Ann had rejected it.
import exec
import io
import json { Json }
import settings
import web

const old_files = embed "old_parents/"

const son_of_william = `{"forename":"John","age":"2 days","mother":{"forename":"Mary"},`
  + `"father":{"forename":"William","surname":"Pickles","trade":"weaver"}}`

fn start() -> exec.Child {
  program = settings.program("PROGRAM") else panic("PROGRAM isn't set")
  options = exec.Start { output: :pipe, overrides: exec.any_environment() }
  :started(server) = exec.start(program, options) else panic("the server didn't start")
  if Exec.stream(server, :output)?.next() is none { panic("the old data didn't open") }
  server
}

data Joined is Json { token: Text }
data Row is Json { id: Text, parish: Text }
data Lead is Json { entry: Row, role: Text, score: Int }
data Inbox is Json { leads: List<Lead> }
data Ancestors is Json { ancestors: List<Row> }

fn log_in(name: Str) -> web.Client {
  url = settings.url("URL") else panic("URL isn't set")
  var api = web.Client { site: web.site(url) }
  login = json.object().put("name", name).put("password", "{name} password").finish()
  api.auth = web.bearer_from_secret(api.post_json<Joined>("/login", login).token, url)
  api
}

fn post(api: web.Client, path: Url, body: Str) -> Int {
  request = web.Request { method: "POST", body: :bytes("application/json", body) }
  :response(response) = api.send(path, request) else panic("no answer came")
  response.status
}

fn leads(api: web.Client) -> List<Lead> { api.get_json<Inbox>("/inbox?min_score=-99").leads }

fn main() {
  io.make_private_folders("data")
  for (name, bytes) in old_files { io.save_private("data/{name}", bytes) }

  server = start()
  (ann, bob) = (log_in("ann"), log_in("bob"))
  [Lead { entry, role: "father", score: 83 }] =
    leads(bob) else panic("Bob isn't offered the father")
  if not leads(ann).is_empty() { panic("the rejected entry is offered") }

  [william] = ann.get_json<Ancestors>("/ancestors").ancestors else panic("the ancestor is lost")
  if post(ann, "/ancestors/{william.id}/leads/{entry.id}/accept?role=father", "") != 409 {
    panic("the rejected entry can be accepted")
  }

  head = "\"kind\":\"baptism\",\"parish\":\"{entry.parish}\",\"date\":\"1820-05-07\""
  if post(ann, "/entries", "\{{head},\"person\":{son_of_william}}") != 409 {
    panic("a copy of the entry is taken")
  }

  _ = exec.stop(server, :term, 10s)
}
