// What the scenes share. A scene runs the real server on a simulated network, disk and clock, and
// knows it only by its requests and replies.
import json { Json }
import server/scenarios { Reply, TestClient, anonymous, as_user }

// ## Members

pub fn sign_up(name: Str) -> TestClient {
  as_user(name).with_login(anonymous().post("/join", "name={name}&password={name}+password", :form))
}

// How many of the member's accepted entries someone else has accepted too.
pub fn introductions(member: TestClient) -> Int {
  member.get("/introductions").int_at("introductions.size")
}

// ## People

// Someone in an entry, or a wanted ancestor. Each field has its JSON, and nothing here checks it.
pub data Someone { fields: Map<Text, Text> = Map() }

pub fn Someone.json(self) -> Text {
  var object = json.object()
  for name, value in @fields { object = object.raw(name, value) }

  object.finish()
}

// Returns a copy in which the field is added or replaced, as the methods below do.
pub fn Someone.set(self, name: Str, value_json: Str) -> Someone {
  var fields = copy @fields
  fields[name] = value_json
  Someone { fields }
}

pub fn Someone.forename(self, name: Str) -> Someone { @set("forename", json.quote(name)) }
pub fn Someone.surname(self, name: Str) -> Someone { @set("surname", json.quote(name)) }
pub fn Someone.sex(self, sex: Str) -> Someone { @set("sex", json.quote(sex)) }
pub fn Someone.trade(self, trade: Str) -> Someone { @set("trade", json.quote(trade)) }
pub fn Someone.father(self, father: Someone) -> Someone { @set("father", father.json()) }
pub fn Someone.mother(self, mother: Someone) -> Someone { @set("mother", mother.json()) }
pub fn Someone.spouse(self, spouse: Someone) -> Someone { @set("spouse", spouse.json()) }

// These two are for someone in an entry.
pub fn Someone.aged(self, years: Int) -> Someone { @set("age", "{years}") }
pub fn Someone.age(self, written: Str) -> Someone { @set("age", json.quote(written)) }

// These are for a wanted ancestor.
pub fn Someone.born(self, date: Str) -> Someone { @set("born", json.quote(date)) }
pub fn Someone.married(self, date: Str) -> Someone { @set("married", json.quote(date)) }
pub fn Someone.died(self, date: Str) -> Someone { @set("died", json.quote(date)) }
pub fn Someone.leeway(self, years: Int) -> Someone { @set("age_leeway", "{years}") }
pub fn Someone.of(self, place: Register) -> Someone { @set("parish", json.quote(place.parish)) }

pub const unnamed: Someone = Someone {}

pub fn named(forename: Str, surname: Str) -> Someone { unnamed.forename(forename).surname(surname) }

// Each of these has just the names that it's called by.
pub const john: Someone = unnamed.forename("John")
pub const mary: Someone = unnamed.forename("Mary")
pub const william: Someone = unnamed.forename("William")
pub const ann_holt: Someone = named("Ann", "Holt")
pub const john_pickles: Someone = named("John", "Pickles")
pub const john_thackeray: Someone = named("John", "Thackeray")
pub const mary_holt: Someone = named("Mary", "Holt")
pub const mary_pickles: Someone = named("Mary", "Pickles")
pub const william_pickles: Someone = named("William", "Pickles")

// ## Entries

// An entry that can be posted in any parish. `people` is by role.
pub data Entry { kind: Text, date: Text, people: List<(Text, Someone)>, source: Text? = none }

pub fn entry_of(kind: Str, date: Str, person: Someone) -> Entry {
  Entry { kind, date, people: [("person", person)] }
}

pub fn baptism(date: Str, person: Someone) -> Entry { entry_of("baptism", date, person) }
pub fn burial(date: Str, person: Someone) -> Entry { entry_of("burial", date, person) }

pub fn wedding(date: Str, groom: Someone, bride: Someone) -> Entry {
  Entry { kind: "marriage", date, people: [("groom", groom), ("bride", bride)] }
}

fn Entry.json(self, parish: Str) -> Text {
  var object = json.object().put("kind", @kind).put("parish", parish).put("date", @date)
  for (role, who) in @people { object = object.raw(role, who.json()) }

  if @source is some(source) { object = object.put("source", source) }
  object.finish()
}

// ## Parishes and their registers

// A hundredth of a degree of latitude is about 1.1 km.
pub fn post_parish(member: TestClient, name: Str, latitude: F64) -> Reply {
  body = json.object().put("name", name).put("latitude", latitude).put("longitude", -1.96)
  member.post("/parishes", body.finish())
}

// A parish's id, and the member who posts its entries.
pub data Register { transcriber: TestClient, parish: Text }

// Adds the parish.
pub fn register_of(
  transcriber: TestClient,
  name: Str = "Haworth",
  latitude: F64 = 53.83,
) -> Register {
  Register { transcriber, parish: post_parish(transcriber, name, latitude).text_at("id") }
}

// Ann, who both transcribes and searches, and Haworth's register.
pub fn ann_and_her_register() -> (TestClient, Register) {
  ann = sign_up("ann")
  (ann, register_of(ann))
}

pub fn Register.by(self, transcriber: TestClient) -> Register { Register { ..self, transcriber } }

pub fn Register.post(self, entry: Entry) -> Reply {
  @transcriber.post("/entries", entry.json(@parish))
}

// Returns the new entry's id.
pub fn Register.add(self, entry: Entry) -> Text { @post(entry).text_at("id") }

pub fn Register.correct(self, id: Str, entry: Entry) -> Reply {
  @transcriber.put("/entries/{id}", entry.json(@parish))
}

// ## Wanted ancestors

// An ancestor's id, and the member who sends the requests about them.
pub data Wanted { researcher: TestClient, id: Text }

pub fn post_ancestor(researcher: TestClient, ancestor: Someone) -> Reply {
  researcher.post("/ancestors", ancestor.json())
}

pub fn want(researcher: TestClient, ancestor: Someone) -> Wanted {
  Wanted { researcher, id: post_ancestor(researcher, ancestor).text_at("id") }
}

pub fn Wanted.by(self, researcher: TestClient) -> Wanted { Wanted { ..self, researcher } }
pub fn Wanted.path(self) -> Text { "/ancestors/{@id}" }
pub fn Wanted.show(self) -> Reply { @researcher.get(@path()) }
pub fn Wanted.revise(self, ancestor: Someone) -> Reply { @researcher.put(@path(), ancestor.json()) }
pub fn Wanted.delete(self) -> Reply { @researcher.delete(@path()) }

pub fn Wanted.accept(self, entry_id: Str) -> Reply {
  @researcher.post("{@path()}/leads/{entry_id}/accept", "")
}

pub fn Wanted.accept_as(self, entry_id: Str, role: Str) -> Reply {
  @researcher.post("{@path()}/leads/{entry_id}/accept?role={role}", "")
}

pub fn Wanted.withdraw(self, entry_id: Str) -> Reply {
  @researcher.delete("{@path()}/accepted/{entry_id}")
}

pub fn Wanted.reject(self, entry_id: Str) -> Reply {
  @researcher.post("{@path()}/leads/{entry_id}/reject", "")
}

// ## Leads

pub data Reason is Json { about: Text, points: Int, why: Text }
pub data OfferedEntry is Json { id: Text }

pub data Lead is Json {
  ancestor: Text,
  entry: OfferedEntry,
  role: Text,
  score: Int,
  reasons: List<Reason>,
  birth_range: Text?,
}

// An ancestor's list has a `total`, and a page of the inbox may have a `next`.
pub data Leads is Json { leads: List<Lead>, total: Int? = none, next: Text? = none }

// A query that leaves out no lead for its score.
pub const any_score = "min_score=-1000"

// Every list of leads is read here, and each lead's points have to add up as they were sent.
fn read_leads(member: TestClient, path: Str, query: Str) -> Leads {
  list = json.decode<Leads>(member.get(if query.is_empty() { path } else { "{path}?{query}" }).body)
  for lead in list.leads {
    expect lead.score == lead.reasons.sum(reason => reason.points)
  }

  list
}

// One page of the inbox, as it's sent.
pub fn inbox(member: TestClient, query: Str = "") -> Leads { read_leads(member, "/inbox", query) }

// The ancestor's own list, as it's sent.
pub fn Wanted.best_leads(self, query: Str = "") -> Leads {
  read_leads(@researcher, "{@path()}/leads", query)
}

// The ancestor's leads at any score, oldest entry first. Their own list and the inbox both have to
// have just these, each in its own order.
pub fn Wanted.all_leads(self, relatives: Bool? = none) -> Leads {
  query = if relatives is some(are_offered) {
    "{any_score}&relatives={are_offered}"
  } else {
    any_score
  }

  best = @best_leads(query)
  oldest_first = best.leads.sorted_by(lead => lead.entry.id[..])
  expect best.total == oldest_first.size
  expect best.leads == oldest_first.sorted_by(lead => -lead.score)
  expect inbox(@researcher, query).leads.filter(lead => lead.ancestor == @id)
    == oldest_first.reversed()
  Leads { ..best, leads: oldest_first }
}

pub fn Leads.entry_ids(self) -> List<Text> { @leads.map(lead => lead.entry.id) }

// As in "person 76, father 61".
pub fn Leads.scores(self) -> Text { @leads.map(lead => "{lead.role} {lead.score}").join(", ") }

// Each is as in "mother 45: forename 25, parish 15, date 5".
pub fn Leads.points(self) -> List<Text> {
  @leads.map(lead => {
    points = lead.reasons.map(reason => "{reason.about} {reason.points}")
    "{lead.role} {lead.score}: {points.join(", ")}"
  })
}

pub fn Leads.only(self) -> Lead {
  [lead] = @leads else panic("there has to be exactly one lead")
  lead
}
