// These tests run the real server on a simulated network, disk and clock.
import json
import tasks
import server/access_test { Customer }
import server/request_search
import server/scenarios { Reply, TestClient, anonymous, as_user, day, power_loss, start, wait }
import server/two_worlds
import ./entry { Role }

pub fn with_server(scenario: fn()) { scenarios.run(main, scenario) }

// ## Accounts

fn sign_up(name: Str) -> TestClient {
  as_user(name).with_login(anonymous().post("/join", "name={name}&password={name}+password", :form))
}

fn log_in(name: Str) -> TestClient {
  as_user(name)
    .with_login(anonymous().post("/login", "name={name}&password={name}+password", :form))
}

test "an old session needs the password to delete the account" with scenarios {
  with_server(() => {
    ann = sign_up("ann")
    wait(day)
    expect ann.delete("/me").status() == 403
    expect ann.call("DELETE", "/me", `{"password":"ann password"}`).status() == 204
  })
}

// ## Parishes

// A hundredth of a degree of latitude is about 1.1 km.
fn post_parish(client: TestClient, name: Str, latitude: F64) -> Reply {
  body = json.object().put("name", name).put("latitude", latitude).put("longitude", -1.96)
  client.post("/parishes", body.finish())
}

fn add_parish(client: TestClient, name: Str, latitude: F64) -> Text {
  post_parish(client, name, latitude).text_at("id")
}

// ## Entries

// `people` is the rest of the entry's JSON members.
fn entry_json(kind: Str, parish: Str, date: Str, people: Str) -> Text {
  "\{\"kind\":\"{kind}\",\"parish\":\"{parish}\",\"date\":\"{date}\",{people}}"
}

const john = `"person":{"forename":"John","surname":"Thackeray"}`

// ## Wanted ancestors

const thackeray = `"forename":"John","surname":"Thackeray"`

// Returns the new ancestor's path. `fields` are its JSON members.
fn want(client: TestClient, fields: Str) -> Text {
  "/ancestors/{client.post("/ancestors", "\{{fields}}").text_at("id")}"
}

// ## Leads

// A volunteer, and the parish whose register they're transcribing.
data Register { volunteer: TestClient, parish: Text }

fn register_of(volunteer: TestClient, name: Str, latitude: F64) -> Register {
  Register { volunteer, parish: add_parish(volunteer, name, latitude) }
}

// Returns the new entry's id.
fn Register.add(self, kind: Str, date: Str, people: Str = john) -> Text {
  @volunteer.post("/entries", entry_json(kind, @parish, date, people)).text_at("id")
}

fn person(fields: Str) -> Text { "\"person\":\{{fields}}" }

// The ids of the entries that a list of leads offers. Each lead's points have to add up as sent.
fn offered(client: TestClient, path: Str) -> List<Text> {
  var ids = List<Text>()
  reply = json.parse(client.get(path).body)
  for lead in reply.at("leads").items() {
    var sum = 0
    for reason in lead.at("reasons").items() { sum += reason.at("points").int() }
    expect sum == lead.at("score").int()
    ids.push(lead.at("entry").at("id").text())
  }

  ids
}

// ## Parents, spouses and borrowed surnames

// The volunteer wants someone from this parish.
fn Register.want(self, fields: Str) -> Text {
  want(@volunteer, "{fields},\"parish\":\"{@parish}\"")
}

// The role, the score and the points of each of the ancestor's leads, oldest entry first. The inbox
// has to have the same ones.
fn Register.leads(self, wanted: Str, query: Str = "") -> List<Text> {
  [listed, inbox] = [wanted + "/leads", "/inbox"].map(path => {
    reply = json.parse(@volunteer.get("{path}?min_score=-99{query}").body)
    leads = reply.at("leads").items().filter(lead => wanted.ends_with(lead.at("ancestor").text()))
    leads.map(lead => (lead.at("entry").at("id").text(), summary(lead))).sorted()
  }) else panic("there are two")

  expect listed == inbox
  listed.map(((_, lead)) => lead)
}

fn summary(lead: json.Node) -> Text {
  points = lead.at("reasons").items().map(it => "{it.at("about").text()} {it.at("points").int()}")
  "{lead.at("role").text()} {lead.at("score").int()}: {points.join(", ")}"
}

fn accept_as(client: TestClient, wanted: Str, entry: Str, role: Str) -> Reply {
  client.post("{wanted}/leads/{entry}/accept?role={role}", "")
}

// ## Leeway for ages

fn Register.revise(self, wanted: Str, fields: Str) -> Reply {
  @volunteer.put(wanted, "\{{fields},\"parish\":\"{@parish}\"}")
}

// ## Rejecting

fn reject(client: TestClient, wanted: Str, entry: Str) -> Reply {
  client.post("{wanted}/leads/{entry}/reject", "")
}

// ## Accepting

fn accept(client: TestClient, wanted: Str, entry: Str) -> Reply {
  client.post("{wanted}/leads/{entry}/accept", "")
}

// ## Introductions

fn introductions(client: TestClient) -> Int {
  client.get("/introductions").int_at("introductions.size")
}

// ## Against a plain model

// John Thackeray's entries, in the order that they're posted.
table Record   | kind: Str | year: Int {
  baptism_1790 | "baptism" | 1790
  baptism_1855 | "baptism" | 1855
  burial_1850  | "burial"  | 1850
  burial_1870  | "burial"  | 1870
}

table Birth | text: Str | baptism: Record? {
  unknown   | ""        | none
  early     | "1790"    | :baptism_1790
  late      | "1855"    | :baptism_1855
}

type Member = ann | bo
type Deed = accept(Record) | reject(Record) | withdraw(Record) | revise(Birth) | start_again
data Action { member: Member, deed: Deed }

data ModelSearch {
  born: Birth = :unknown,
  accepted: Set<Record> = Set(),
  rejected: Set<Record> = Set(),
}

// Nobody has two baptisms or two burials, or is buried before they're born.
fn ModelSearch.allows(self, record: Record) -> Bool {
  var known = copy @accepted
  if @born.baptism is some(baptism) { _ = known.add(baptism) }

  known.all(other => {
    if other.kind == record.kind {
      other == record
    } else {
      (other.kind == "baptism") == (other.year < record.year)
    }
  })
}

// Returns the status that the server should answer with.
fn ModelSearch.apply(edit self, deed: Deed) -> Int {
  match deed {
    :accept(record) => {
      if @rejected.has(record) or not @allows(record) { return 409 }
      _ = @accepted.add(record)
      200
    }
    :reject(record) => {
      _ = @accepted.swap_remove(record)
      _ = @rejected.add(record)
      204
    }
    :withdraw(record) => if @accepted.swap_remove(record) { 204 } else { 404 }
    :revise(born) => {
      revised = ModelSearch { ..self, born }
      if not @accepted.all(record => revised.allows(record)) { return 409 }
      @born = born
      200
    }
    :start_again => {
      self = ModelSearch {}
      204
    }
  }
}

fn ModelSearch.leads(self) -> List<Record> {
  Record.all.filter(
    record => @allows(record) and not @accepted.has(record) and not @rejected.has(record)
  )
}

test "leads and introductions are those of a plain model, whatever is decided" (
  actions: [Action; 14],
) with scenarios {
  set_time_limit(5m)
  with_server(() => {
    clients = Member.all.map(member => sign_up(member.name))
    haworth = register_of(clients[0], "Haworth", 53.83)
    ids = Record.all.map(record => haworth.add(record.kind, "{record.year}"))
    var paths = clients.map(client => want(client, thackeray))
    var models = clients.map(_ => ModelSearch {})
    for action in actions {
      who = Int(action.member)
      (client, wanted) = (clients[who], paths[who])
      reply = match action.deed {
        :accept(record) => accept(client, wanted, ids[Int(record)])
        :reject(record) => reject(client, wanted, ids[Int(record)])
        :withdraw(record) => client.delete("{wanted}/accepted/{ids[Int(record)]}")
        :revise(born) => client.put(wanted, "\{{thackeray},\"born\":\"{born.text}\"}")
        :start_again => client.delete(wanted)
      }

      expect reply.status() == models[who].apply(action.deed)
      if action.deed is :start_again { paths[who] = want(client, thackeray) }

      for at, model in models {
        leads = model.leads().map(record => ids[Int(record)])
        expect offered(clients[at], "/inbox?min_score=-1000") == leads.reversed()
        expect offered(clients[at], paths[at] + "/leads?min_score=-1000").sorted() == leads
        expect introductions(clients[at])
          == model.accepted.intersection(models[1 - at].accepted).size
      }
    }
  })
}

// All that differs among the burials below, so that accepting one rules out none of the others.
// There are more of these than entries, so some correction is always possible.
type Trade = weaver | miller | tailor | cooper
type EntryNumber = Int where 0 <= it <= 2

data Wording { trade: Trade, is_shouted: Bool }

fn Wording.json(self, parish: Str) -> Text {
  trade = if @is_shouted { @trade.name.upper_ascii() + "!" } else { @trade.name }
  entry_json("burial", parish, "1850", person(thackeray + ",\"trade\":\"{trade}\""))
}

type Whose = anns_first | anns_second | bos
type Choice = accept | reject | withdraw | start_again

// A volunteer corrects the entry, or posts one if it isn't there yet. A researcher then decides
// about it, or else about the last.
data Turn { entry: EntryNumber, wording: Wording, whose: Whose, choice: Choice }

data ModelDecisions {
  accepted: Set<Int> = Set(),
  rejected: Set<Int> = Set(),
  rejected_trades: Set<Trade> = Set(),
}

// What each entry says, oldest first, and what has been decided for each search.
data ModelRegister { entries: List<Trade>, searches: List<ModelDecisions> }

fn ModelRegister.is_lead(self, who: Int, at: Int) -> Bool {
  search = @searches[who]
  not search.accepted.has(at)
    and not search.rejected.has(at)
    and not search.rejected_trades.has(@entries[at])
}

// This and `decide` return the status that the server should answer with.
fn ModelRegister.transcribe(edit self, at: Int, trade: Trade) -> Int {
  if @searches.any(search => search.accepted.has(at)) { return 409 }
  if @entries.has(trade) and @entries.get(at) != trade { return 409 }
  if at >= @entries.size {
    @entries.push(trade)
    return 201
  }

  @entries[at] = trade
  200
}

fn ModelRegister.decide(edit self, who: Int, at: Int, choice: Choice) -> Int {
  match choice {
    :accept => {
      if @is_lead(who, at) { _ = @searches[who].accepted.add(at) }
      if @searches[who].accepted.has(at) { 200 } else { 409 }
    }
    :reject => {
      _ = @searches[who].accepted.swap_remove(at)
      _ = @searches[who].rejected.add(at)
      _ = @searches[who].rejected_trades.add(@entries[at])
      204
    }
    :withdraw => if @searches[who].accepted.swap_remove(at) { 204 } else { 404 }
    :start_again => {
      @searches[who] = ModelDecisions {}
      204
    }
  }
}

test "just what was rejected stays hidden, whatever is posted and corrected" (turns: [Turn; 50])
    with scenarios {
  set_time_limit(5m)
  with_server(() => {
    (ann, bo) = (sign_up("ann"), sign_up("bo"))
    (clients, parish) = ([ann, ann, bo], add_parish(bo, "Haworth", 53.83))
    var ids = List<Text>(), paths = clients.map(client => want(client, thackeray))
    var model = ModelRegister { entries: [], searches: clients.map(_ => ModelDecisions {}) }
    for turn in turns {
      body = turn.wording.json(parish)
      transcribed = match ids.get(turn.entry) {
        some(id) => bo.put("/entries/{id}", body)
        none => bo.post("/entries", body)
      }

      expect transcribed.status() == model.transcribe(turn.entry, turn.wording.trade)
      if transcribed.status() == 201 { ids.push(transcribed.text_at("id")) }

      (who, at) = (Int(turn.whose), min(turn.entry, ids.size - 1))
      (client, wanted) = (clients[who], paths[who])
      decided = match turn.choice {
        :accept => accept(client, wanted, ids[at])
        :reject => reject(client, wanted, ids[at])
        :withdraw => client.delete("{wanted}/accepted/{ids[at]}")
        :start_again => client.delete(wanted)
      }

      expect decided.status() == model.decide(who, at, turn.choice)
      if turn.choice is :start_again { paths[who] = want(client, thackeray) }

      var all_leads = List<Text>()
      for search, path in paths {
        var leads = List<Text>()
        for number, id in ids {
          if model.is_lead(search, number) { leads.push(id) }
        }

        expect offered(clients[search], path + "/leads?min_score=-1000").sorted() == leads
        all_leads += leads
      }

      inboxes = [ann, bo].flat_map(member => offered(member, "/inbox?min_score=-1000"))
      expect inboxes.sorted() == all_leads.sorted()
    }
  })
}

// ## Every route

// The tests below find each route by themselves, and start from the requests that are made here.
fn set_up_customer(name: Str) -> Customer {
  (owner, spare) = (sign_up(name), log_in(name))
  parish = add_parish(owner, "Haworth {name}", 53.83)
  entry = owner.post("/entries", entry_json("burial", parish, "1850", john)).text_at("id")
  _ = owner.put("/entries/{entry}", entry_json("baptism", parish, "1790", john))
  wanted = want(owner, thackeray + ",\"trade\":\"{name}\"")
  _ = owner.put(wanted, "\{{thackeray},\"trade\":\"{name}\",\"married\":\"1815\"}")
  _ = owner.put("/me/contact", json.object().put("contact", "{name}@example.org").finish())
  register = Register { volunteer: owner, parish }
  _ = reject(owner, wanted, register.add("burial", "1860"))
  burial = register.add("burial", "1861")
  _ = accept(owner, wanted, burial)

  // A cousin accepts the same entry, so that there's an introduction to keep private.
  cousin = sign_up("{name}cousin")
  _ = accept(cousin, want(cousin, thackeray + ",\"parish\":\"{parish}\""), burial)
  Customer { people: [owner], leavers: [(spare, spare.new_request("POST", "/logout", ""))] }
}

// `access_test` wants to have seen an acceptance in each role.
fn set_up_with_relatives(name: Str) -> Customer {
  customer = set_up_customer(name)
  owner = customer.people[0]
  register = register_of(owner, "Keighley {name}", 53.87)
  wanted = register.want(thackeray + ",\"trade\":\"{name}\"")
  family = "{thackeray},\"father\":\{{thackeray}},\"mother\":\{{thackeray}}"
  burial = register.add("burial", "1850", person("{family},\"spouse\":\{{thackeray}}"))
  wedding = register.add("marriage", "1850", "\"groom\":\{{family}},\"bride\":\{{family}}")
  for role in Role.all {
    id = if role.principal is :person { burial } else { wedding }
    expect accept_as(owner, wanted, id, role.name).text_at("accepted.0.role") == role.name
    _ = owner.delete("{wanted}/accepted/{id}")
  }

  // While this second ancestor is there, the test can't get `POST /ancestors` to work.
  _ = owner.delete(wanted)
  customer
}

test "each route keeps members' searches apart" with scenarios {
  set_time_limit(5m)
  access_test.run(with_server, set_up_with_relatives, [
    // The registers are open to everyone, so anyone may name any parish or be offered any entry.
    :shared("/parishes/*"),
    :shared("/entries/*"),
    :shared_reply("GET /ancestors/:id/leads"),
    :shared_reply("GET /inbox"),
    :shared_input("POST /ancestors/:id/leads/:entry_id/reject", "entry_id"),
    :shared_input("POST /ancestors/:id/leads/:entry_id/accept", "entry_id"),
    :shared_input("POST /ancestors", "parish"),
    :shared_input("PUT /ancestors/:id", "parish"),
  ])
}

test "no sequence of requests breaks a rule" (seed: request_search.Seed) with scenarios {
  set_time_limit(5m)
  request_search.run(with_server, seed, set_up_customer)
}

// This runs in two worlds, and Ann posts her ancestor in only one. Then Bo and a guest try every
// route, and the test fails if they're sent anything different.
test "nobody else can tell whom Ann is looking for" with scenarios {
  set_time_limit(120s)
  two_worlds.run(with_server, worlds => {
    (ann, bo) = (set_up_customer("ann").people[0], set_up_customer("bo").people[0])
    _ = worlds.secretly(
      owner: ann,
      outsiders: [bo, anonymous()],
      () => ann.post("/ancestors", "\{{thackeray}}"),
    )
  })
}

// Bo may accept any entry, and is then meant to learn who else has.
const accepting = "POST /ancestors/:id/leads/:entry_id/accept"

// `two_worlds` can't make up these two writes by itself.
fn try_undoing(client: TestClient, wanted: Str, register: Register, entry: Str) {
  _ = client.put("/entries/{entry}", entry_json("burial", register.parish, "1849", john))
  _ = client.delete("{wanted}/accepted/{entry}")
}

// Ann is the transcriber, since whoever is can tell that somebody has accepted their entry.
test "nobody else can tell what Ann has rejected, or accepted alone" with scenarios {
  set_time_limit(5m)
  rejects = each(true, false)
  telling: List<Str> = if rejects { [] } else { [accepting] }
  two_worlds.run(with_server, except: telling, worlds => {
    (ann, bo) = (sign_up("ann"), sign_up("bo"))
    haworth = register_of(ann, "Haworth", 53.83)
    (anns, bos) = (want(ann, thackeray), want(bo, thackeray))
    (burial, baptism) = (haworth.add("burial", "1850"), haworth.add("baptism", "1790"))
    _ = accept(bo, bos, baptism)
    _ = worlds.secretly(owner: ann, outsiders: [bo, anonymous()], () => {
      if rejects { reject(ann, anns, baptism) } else { accept(ann, anns, burial) }
    })

    try_undoing(bo, bos, haworth, burial)
  })
}

test "an introduction doesn't tell Bo what else Ann knows" with scenarios {
  set_time_limit(5m)
  two_worlds.run(with_server, worlds => {
    (ann, bo) = (sign_up("ann"), sign_up("bo"))
    haworth = register_of(ann, "Haworth", 53.83)
    (entry, anns) = (haworth.add("burial", "1850"), want(ann, thackeray))
    _ = accept(ann, anns, entry)
    expect accept(bo, want(bo, thackeray), entry).int_at("researchers.size") == 1
    _ = worlds.secretly(owner: ann, outsiders: [bo], () => {
      ann.put(anns, `{"surname":"Thackray","born":"1790","trade":"weaver"}`)
    })

    try_undoing(bo, anns, haworth, entry)
  })
}

test "only those who are introduced to Ann can tell how to reach her" with scenarios {
  set_time_limit(5m)
  two_worlds.run(with_server, except: [accepting], worlds => {
    (ann, bo, cy) = (sign_up("ann"), sign_up("bo"), sign_up("cy"))
    haworth = register_of(ann, "Haworth", 53.83)
    (entry, bos) = (haworth.add("burial", "1850"), want(bo, thackeray))
    for client in [ann, cy] { _ = accept(client, want(client, thackeray), entry) }

    _ = reject(bo, bos, entry)
    _ = worlds.secretly(owner: cy, outsiders: [bo, anonymous()], () => {
      ann.put("/me/contact", `{"contact":"ann@example.org"}`)
    })

    try_undoing(bo, bos, haworth, entry)
  })
}
