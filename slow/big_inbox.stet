// Walks the inbox of 200 wanted Marys with no maiden name, among 500,000 entries in 2,000 parishes,
// each of which names both parents. It takes up to ten minutes, so the gate doesn't run it.
// README.md says how to.
import exec
import json
import random
import tasks
import web
import /test/built_server { BestLeads, Inbox, Lead, Row, join, start }

const men: List<Text> = ["John", "William", "Thomas", "James"]
const women: List<Text> = ["Ann", "Sarah", "Jane", "Ellen"]

const starts: List<Text> = [
  "Bal", "Dom", "Find", "Gust", "Lerb", "Mag", "Nolt", "Pimp", "Rund", "Task",
]

const ends: List<Text> = [
  "ton", "ley", "by", "ford", "man", "worth", "wick", "dale", "croft", "ster",
]

fn pick(edit rng: random.Rng, texts: [Text]) -> Text { texts[rng.below(texts.size)] }

fn surname(edit rng: random.Rng) -> Text { pick(edit rng, starts) + pick(edit rng, ends) }

fn named(forename: Str, family: Str) -> json.Writer {
  json.object().put("forename", forename).put("surname", family)
}

// They lie in a grid, in which each has about 8 neighbors.
fn parish(number: Int) -> Text {
  json.object()
    .put("name", "Parish {number}")
    .put("latitude", 52.0 + F64(number / 45) * 0.04)
    .put("longitude", F64(number % 45) * 0.066)
    .finish()
}

// The mother has no surname, and borrows the family's.
fn with_parents(edit rng: random.Rng, forename: Str, family: Str) -> json.Writer {
  mother = if rng.below(5) == 0 { "Mary" } else { pick(edit rng, women) }
  named(forename, family)
    .object("father", named(pick(edit rng, men), family))
    .object("mother", json.object().put("forename", mother))
}

// No two have the same parish and year. Every fifth is for a Mary, and so is a fifth of the
// mothers.
fn entry(number: Int, parishes: [Text]) -> Text {
  var rng = random.new(u64(number))
  forename = if number % 5 == 0 { "Mary" } else { pick(edit rng, women) }
  kind = pick(edit rng, ["baptism", "marriage", "burial"])
  family = surname(edit rng)
  her_family = if kind == "marriage" { surname(edit rng) } else { family }
  woman = with_parents(edit rng, forename, her_family)
  husband = pick(edit rng, men)
  head = json.object()
    .put("kind", kind)
    .put("parish", parishes[number / 250])
    .put("date", "{1640 + number % 250}-{(1 + rng.below(12)).zero_pad(2)}")
  match kind {
    "baptism" => head.object("person", woman).finish()
    "marriage" =>
      head.object("bride", woman).object("groom", with_parents(edit rng, husband, family)).finish()
    else => head.object(
      "person",
      woman.put("age", 20 + rng.below(60)).object("spouse", named(husband, family)),
    ).finish()
  }
}

fn wanted_mary(number: Int, parishes: [Text]) -> Text {
  var rng = random.new(u64(number))
  json.object()
    .put("forename", "Mary")
    .put("born", "{1700 + rng.below(150)}")
    .put("parish", pick(edit rng, parishes))
    .put("age_leeway", number % 4)
    .object("spouse", named(pick(edit rng, men), surname(edit rng)))
    .finish()
}

fn list(api: web.Client, id: Str, min_score: Int) -> BestLeads {
  asked_at = Clock.monotonic()
  best = api.get_json<BestLeads>("/ancestors/{id}/leads?min_score={min_score}&limit=200")
  if Clock.monotonic() - asked_at > 3s { panic("a list took over 3 s") }
  best
}

// Follows `next` to the end.
fn walk(api: web.Client, min_score: Int) -> List<Lead> {
  var leads = List<Lead>(), from = "", times = List<Duration>()
  loop {
    asked_at = Clock.monotonic()
    page = api.get_json<Inbox>("/inbox?min_score={min_score}&from={from}")
    took = Clock.monotonic() - asked_at
    if took > 3s { panic("a page took over 3 s") }
    times.push(took)
    leads += page.leads
    from = page.next else break
  }

  slowest = times.max() else panic("there's always a page")
  Console.print("min_score={min_score}: {leads.size} leads, {times.size} pages, slowest {slowest}")
  leads
}

fn main() {
  server = start(shows_log: false)
  volunteers = ["vic", "wyn", "xan", "yve", "zoe"].map(name => join(name, timeout: 60s))
  parishes = tasks.map_index(2_000, 16, number => {
    volunteers[number % 5].post_json<Row>("/parishes", parish(number)).id
  })

  // A step that shares no factor with the count visits the parishes in a scattered order.
  _ = tasks.map_index(500_000, 64, at => {
    _ = volunteers[at % 5].post(
      "/entries",
      :bytes("application/json", entry(at * 7_919 % 500_000, parishes)),
    )
  })

  ann = join("ann", timeout: 60s)
  ids = tasks.map_index(
    200,
    1,
    number => ann.post_json<Row>("/ancestors", wanted_mary(number, parishes)).id,
  )
  if not walk(ann, 1_000).is_empty() { panic("a lead scores too much") }

  leads = walk(ann, 60)
  expected = ids.flat_map(id => {
    best = list(ann, id, 60)
    if best.total > 200 { panic("an ancestor's list is cut short") }
    best.leads
  })

  if leads.is_empty()
      or leads != expected.sorted_by(lead => (lead.entry.id[..], lead.ancestor[..])).reversed() {
    panic("the pages don't hold the ancestors' own leads, newest entry first")
  }

  // Nothing rules out any Mary for this one.
  bo = join("bo", timeout: 60s)
  any_mary = bo.post_json<Row>("/ancestors", `{"forename":"Mary"}`).id
  if list(bo, any_mary, -99).total < 150_000 { panic("the mothers aren't offered") }

  _ = exec.stop(server, :term, 10s)
}
