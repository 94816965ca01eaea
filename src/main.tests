// These tests run the real server on a simulated network, disk and clock.
import json
import tasks
import server/access_test { Customer }
import server/request_search
import server/scenarios { Reply, TestClient, anonymous, as_user, day, power_loss, start, wait }
import server/two_worlds
import ./entry { Role }

pub fn with_server(scenario: fn()) { scenarios.run(main, scenario) }

// ## Accounts

fn sign_up(name: Str) -> TestClient {
  as_user(name).with_login(anonymous().post("/join", "name={name}&password={name}+password", :form))
}

fn log_in(name: Str) -> TestClient {
  as_user(name)
    .with_login(anonymous().post("/login", "name={name}&password={name}+password", :form))
}

test "an old session needs the password to delete the account" with scenarios {
  with_server(() => {
    ann = sign_up("ann")
    wait(day)
    expect ann.delete("/me").status() == 403
    expect ann.call("DELETE", "/me", `{"password":"ann password"}`).status() == 204
  })
}

// ## Parishes

// A hundredth of a degree of latitude is about 1.1 km.
fn post_parish(client: TestClient, name: Str, latitude: F64) -> Reply {
  body = json.object().put("name", name).put("latitude", latitude).put("longitude", -1.96)
  client.post("/parishes", body.finish())
}

fn add_parish(client: TestClient, name: Str, latitude: F64) -> Text {
  post_parish(client, name, latitude).text_at("id")
}

// ## Entries

// `people` is the rest of the entry's JSON members.
fn entry_json(kind: Str, parish: Str, date: Str, people: Str) -> Text {
  "\{\"kind\":\"{kind}\",\"parish\":\"{parish}\",\"date\":\"{date}\",{people}}"
}

const john = `"person":{"forename":"John","surname":"Thackeray"}`

// ## Wanted ancestors

const thackeray = `"forename":"John","surname":"Thackeray"`

// Returns the new ancestor's path. `fields` are its JSON members.
fn want(client: TestClient, fields: Str) -> Text {
  "/ancestors/{client.post("/ancestors", "\{{fields}}").text_at("id")}"
}

// ## Leads

// A volunteer, and the parish whose register they're transcribing.
data Register { volunteer: TestClient, parish: Text }

fn register_of(volunteer: TestClient, name: Str, latitude: F64) -> Register {
  Register { volunteer, parish: add_parish(volunteer, name, latitude) }
}

// Returns the new entry's id.
fn Register.add(self, kind: Str, date: Str, people: Str = john) -> Text {
  @volunteer.post("/entries", entry_json(kind, @parish, date, people)).text_at("id")
}

fn person(fields: Str) -> Text { "\"person\":\{{fields}}" }

// ## Parents, spouses and borrowed surnames

// The volunteer wants someone from this parish.
fn Register.want(self, fields: Str) -> Text {
  want(@volunteer, "{fields},\"parish\":\"{@parish}\"")
}

fn accept_as(client: TestClient, wanted: Str, entry: Str, role: Str) -> Reply {
  client.post("{wanted}/leads/{entry}/accept?role={role}", "")
}

// ## Rejecting

fn reject(client: TestClient, wanted: Str, entry: Str) -> Reply {
  client.post("{wanted}/leads/{entry}/reject", "")
}

// ## Accepting

fn accept(client: TestClient, wanted: Str, entry: Str) -> Reply {
  client.post("{wanted}/leads/{entry}/accept", "")
}

// ## Every route

// The tests below find each route by themselves, and start from the requests that are made here.
fn set_up_customer(name: Str) -> Customer {
  (owner, spare) = (sign_up(name), log_in(name))
  parish = add_parish(owner, "Haworth {name}", 53.83)
  entry = owner.post("/entries", entry_json("burial", parish, "1850", john)).text_at("id")
  _ = owner.put("/entries/{entry}", entry_json("baptism", parish, "1790", john))
  wanted = want(owner, thackeray + ",\"trade\":\"{name}\"")
  _ = owner.put(wanted, "\{{thackeray},\"trade\":\"{name}\",\"married\":\"1815\"}")
  _ = owner.put("/me/contact", json.object().put("contact", "{name}@example.org").finish())
  register = Register { volunteer: owner, parish }
  _ = reject(owner, wanted, register.add("burial", "1860"))
  burial = register.add("burial", "1861")
  _ = accept(owner, wanted, burial)

  // A cousin accepts the same entry, so that there's an introduction to keep private.
  cousin = sign_up("{name}cousin")
  _ = accept(cousin, want(cousin, thackeray + ",\"parish\":\"{parish}\""), burial)
  Customer { people: [owner], leavers: [(spare, spare.new_request("POST", "/logout", ""))] }
}

// `access_test` wants to have seen an acceptance in each role.
fn set_up_with_relatives(name: Str) -> Customer {
  customer = set_up_customer(name)
  owner = customer.people[0]
  register = register_of(owner, "Keighley {name}", 53.87)
  wanted = register.want(thackeray + ",\"trade\":\"{name}\"")
  family = "{thackeray},\"father\":\{{thackeray}},\"mother\":\{{thackeray}}"
  burial = register.add("burial", "1850", person("{family},\"spouse\":\{{thackeray}}"))
  wedding = register.add("marriage", "1850", "\"groom\":\{{family}},\"bride\":\{{family}}")
  for role in Role.all {
    id = if role.principal is :person { burial } else { wedding }
    expect accept_as(owner, wanted, id, role.name).text_at("accepted.0.role") == role.name
    _ = owner.delete("{wanted}/accepted/{id}")
  }

  // While this second ancestor is there, the test can't get `POST /ancestors` to work.
  _ = owner.delete(wanted)
  customer
}

test "each route keeps members' searches apart" with scenarios {
  set_time_limit(5m)
  access_test.run(with_server, set_up_with_relatives, [
    // The registers are open to everyone, so anyone may name any parish or be offered any entry.
    :shared("/parishes/*"),
    :shared("/entries/*"),
    :shared_reply("GET /ancestors/:id/leads"),
    :shared_reply("GET /inbox"),
    :shared_input("POST /ancestors/:id/leads/:entry_id/reject", "entry_id"),
    :shared_input("POST /ancestors/:id/leads/:entry_id/accept", "entry_id"),
    :shared_input("POST /ancestors", "parish"),
    :shared_input("PUT /ancestors/:id", "parish"),
  ])
}

test "no sequence of requests breaks a rule" (seed: request_search.Seed) with scenarios {
  set_time_limit(5m)
  request_search.run(with_server, seed, set_up_customer)
}

// This runs in two worlds, and Ann posts her ancestor in only one. Then Bo and a guest try every
// route, and the test fails if they're sent anything different.
test "nobody else can tell whom Ann is looking for" with scenarios {
  set_time_limit(120s)
  two_worlds.run(with_server, worlds => {
    (ann, bo) = (set_up_customer("ann").people[0], set_up_customer("bo").people[0])
    _ = worlds.secretly(
      owner: ann,
      outsiders: [bo, anonymous()],
      () => ann.post("/ancestors", "\{{thackeray}}"),
    )
  })
}

// Bo may accept any entry, and is then meant to learn who else has.
const accepting = "POST /ancestors/:id/leads/:entry_id/accept"

// `two_worlds` can't make up these two writes by itself.
fn try_undoing(client: TestClient, wanted: Str, register: Register, entry: Str) {
  _ = client.put("/entries/{entry}", entry_json("burial", register.parish, "1849", john))
  _ = client.delete("{wanted}/accepted/{entry}")
}

// Ann is the transcriber, since whoever is can tell that somebody has accepted their entry.
test "nobody else can tell what Ann has rejected, or accepted alone" with scenarios {
  set_time_limit(5m)
  rejects = each(true, false)
  telling: List<Str> = if rejects { [] } else { [accepting] }
  two_worlds.run(with_server, except: telling, worlds => {
    (ann, bo) = (sign_up("ann"), sign_up("bo"))
    haworth = register_of(ann, "Haworth", 53.83)
    (anns, bos) = (want(ann, thackeray), want(bo, thackeray))
    (burial, baptism) = (haworth.add("burial", "1850"), haworth.add("baptism", "1790"))
    _ = accept(bo, bos, baptism)
    _ = worlds.secretly(owner: ann, outsiders: [bo, anonymous()], () => {
      if rejects { reject(ann, anns, baptism) } else { accept(ann, anns, burial) }
    })

    try_undoing(bo, bos, haworth, burial)
  })
}

test "an introduction doesn't tell Bo what else Ann knows" with scenarios {
  set_time_limit(5m)
  two_worlds.run(with_server, worlds => {
    (ann, bo) = (sign_up("ann"), sign_up("bo"))
    haworth = register_of(ann, "Haworth", 53.83)
    (entry, anns) = (haworth.add("burial", "1850"), want(ann, thackeray))
    _ = accept(ann, anns, entry)
    expect accept(bo, want(bo, thackeray), entry).int_at("researchers.size") == 1
    _ = worlds.secretly(owner: ann, outsiders: [bo], () => {
      ann.put(anns, `{"surname":"Thackray","born":"1790","trade":"weaver"}`)
    })

    try_undoing(bo, anns, haworth, entry)
  })
}

test "only those who are introduced to Ann can tell how to reach her" with scenarios {
  set_time_limit(5m)
  two_worlds.run(with_server, except: [accepting], worlds => {
    (ann, bo, cy) = (sign_up("ann"), sign_up("bo"), sign_up("cy"))
    haworth = register_of(ann, "Haworth", 53.83)
    (entry, bos) = (haworth.add("burial", "1850"), want(bo, thackeray))
    for client in [ann, cy] { _ = accept(client, want(client, thackeray), entry) }

    _ = reject(bo, bos, entry)
    _ = worlds.secretly(owner: cy, outsiders: [bo, anonymous()], () => {
      ann.put("/me/contact", `{"contact":"ann@example.org"}`)
    })

    try_undoing(bo, bos, haworth, entry)
  })
}
