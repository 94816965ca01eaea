// Starts the built server on a data folder that was saved while copies were told apart by the gaps
// between forenames, but not by digits.
//
// In Haworth, Ann had posted the baptisms of "Geo.W." Pickles and "GEO.W." PICKLES, and rejected
// the first for George. For John Smith she had rejected a burial in 1813 of a private in the 14th
// Foot, which she then corrected to 1814.
//
// In York, Bob had accepted his Mary as the mother in the burial of her married daughter.
import exec
import json
import web
import ./built_server {
  Ancestor, Entry, Lead, ancestors, entries_in, leads_at_any_score, log_in, start, unpack_data,
}

const old_files = embed "old_wordings/"

// Those in the ancestor's own parish.
fn leads(member: web.Client, wanted: Ancestor) -> List<Lead> {
  parish = wanted.parish else panic("an ancestor's parish is lost")
  leads_at_any_score(member, wanted.id).filter(lead => lead.entry.parish == parish)
}

fn bury_soldier(member: web.Client, parish: Str, regiment: Str) -> Entry {
  soldier = json.object()
    .put("forename", "John")
    .put("surname", "Smith")
    .put("trade", "Private, {regiment} Foot")
  entry = json.object().put("kind", "burial").put("parish", parish).put("date", "1813")
  member.post_json<Entry>("/entries", entry.object("person", soldier).finish())
}

fn main() {
  unpack_data(old_files)
  var server = start()
  (ann, bob) = (log_in("ann"), log_in("bob"))
  [george, john] = ancestors(ann) else panic("an ancestor is lost")
  haworth = john.parish else panic("John's parish is lost")
  if entries_in(ann, haworth).size != 3 { panic("an entry is lost") }
  _ = bury_soldier(ann, haworth, "14th")
  other = bury_soldier(ann, haworth, "76th")

  for _ in 0..2 {
    if not leads(ann, george).is_empty() { panic("the rejected baptism or its twin is offered") }
    if leads(ann, john).map(lead => lead.entry) != [other] { panic("John's leads are wrong") }

    [mary] = ancestors(bob) else panic("Mary is lost")
    if mary.accepted.map(one => one.role) != ["mother"] { panic("the acceptance is lost") }
    if leads(bob, mary).map(lead => lead.score) != [56, 49, 29] { panic("Mary's leads are wrong") }

    _ = exec.stop(server, :kill, 0s)
    server = start()
  }

  _ = exec.stop(server, :term, 10s)
}
