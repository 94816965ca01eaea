// What the scripts share for running the built server. Each starts in an empty folder, with the
// program's path in PROGRAM and its address in URL.
import exec
import io
import json { Json }
import settings
import web

// ## Starting it

// Puts the files that an earlier release saved where the server will find them.
pub fn unpack_data(files: [(Str, [u8])]) {
  io.make_private_folders("data")
  for (name, bytes) in files { io.save_private("data/{name}", bytes) }
}

// Starts the server, and waits until it says that it's ready. Its log says why if old data won't
// open, but is too long to show for a script that sends many requests.
pub fn start(shows_log: Bool = true) -> exec.Child {
  program = settings.program("PROGRAM") else panic("PROGRAM isn't set")
  var options = exec.Start { output: :pipe, overrides: exec.any_environment() }
  if not shows_log { options.error = :discard }
  :started(server) = exec.start(program, options) else panic("the server didn't start")
  if Exec.stream(server, :output)?.next() is none { panic("the server ended before it was ready") }
  server
}

// ## Members

data Session is Json { token: Text }

pub fn join(name: Str, timeout: Duration? = none) -> web.Client { sign_in("/join", name, timeout) }
pub fn log_in(name: Str) -> web.Client { sign_in("/login", name, none) }

// The saved data's accounts have this password too.
fn sign_in(path: Url, name: Str, timeout: Duration?) -> web.Client {
  url = settings.url("URL") else panic("URL isn't set")
  var member = web.Client { site: web.site(url), timeout }
  login = json.object().put("name", name).put("password", "{name} password").finish()
  member.auth = web.bearer_from_secret(member.post_json<Session>(path, login).token, url)
  member
}

// ## Requests and replies

// Returns the response, whatever its status.
pub fn send(member: web.Client, method: Str, path: Url, body: Str = "") -> web.Response {
  request = web.Request { method, body: :bytes("application/json", body) }
  :response(response) = member.send(path, request) else panic("no answer came")
  response
}

// Anything that has an id.
pub data Row is Json { id: Text }

pub data Entry is Json { id: Text, parish: Text }
pub data Acceptance is Json { role: Text, entry: Entry }

pub data Ancestor is Json {
  id: Text,
  born: Text?,
  parish: Text?,
  age_leeway: Int,
  accepted: List<Acceptance>,
}

pub data Reason is Json { about: Text, points: Int, why: Text }

pub data Lead is Json {
  ancestor: Text,
  entry: Entry,
  role: Text,
  score: Int,
  reasons: List<Reason>,
  birth_range: Text?,
}

pub data BestLeads is Json { leads: List<Lead>, total: Int }
pub data Inbox is Json { leads: List<Lead>, next: Text? }
data Ancestors is Json { ancestors: List<Ancestor> }
data Entries is Json { entries: List<Entry> }

// The rest return a list's first page.
pub fn ancestors(member: web.Client) -> List<Ancestor> {
  member.get_json<Ancestors>("/ancestors").ancestors
}

pub fn entries_in(member: web.Client, parish: Str) -> List<Entry> {
  member.get_json<Entries>("/parishes/{parish}/entries").entries
}

pub fn inbox_at_any_score(member: web.Client) -> List<Lead> {
  member.get_json<Inbox>("/inbox?min_score=-1000").leads
}

pub fn leads_at_any_score(member: web.Client, ancestor_id: Str) -> List<Lead> {
  member.get_json<BestLeads>("/ancestors/{ancestor_id}/leads?min_score=-1000").leads
}
