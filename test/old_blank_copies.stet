// Starts the built server on a data folder that was saved while "not stated" counted as a name, and
// so has entries that are now copies of each other.
//
// Ann had posted one Pickles baptism three times, with no forename, with "not stated" and with
// "N/A". For Hannah Pickles she had rejected the first and accepted the second. Her other ancestor
// has only the surname "not known".
import exec
import json
import ./built_server {
  Row, ancestors, entries_in, inbox_at_any_score, log_in, send, start, unpack_data,
}

const old_files = embed "old_blank_copies/"

fn baptism(parish: Str, forename: Str) -> Text {
  json.object()
    .put("kind", "baptism")
    .put("parish", parish)
    .put("date", "1790-03-14")
    .put("source", "page 2")
    .object("person", json.object().put("forename", forename).put("surname", "Pickles"))
    .finish()
}

fn main() {
  unpack_data(old_files)
  server = start()
  ann = log_in("ann")

  [hannah, _] = ancestors(ann) else panic("an ancestor is lost")
  parish = hannah.parish else panic("her parish is lost")
  [undecided, accepted, rejected] = entries_in(ann, parish) else panic("an entry is lost")
  if hannah.accepted.map(one => one.entry) != [accepted] { panic("the acceptance is lost") }

  // The rejection covers the undecided twin, so it's only offered for a second Hannah.
  if not inbox_at_any_score(ann).is_empty() { panic("a twin of the rejected entry is offered") }
  second = json.object()
    .put("forename", "Hannah")
    .put("surname", "Pickles")
    .put("born", "1790-03")
    .put("parish", parish)
  _ = ann.post_json<Row>("/ancestors", second.finish())

  // The surname earns 28 for being in 3 of 3 entries, the parish 15 and the date 25.
  leads = inbox_at_any_score(ann)
  if leads.map(lead => lead.entry) != [undecided, accepted, rejected]
      or leads.any(lead => lead.score != 68) {
    panic("the leads are wrong")
  }

  acceptances = [undecided, accepted].map(entry => {
    send(ann, "POST", "/ancestors/{hannah.id}/leads/{entry.id}/accept").status
  })

  if acceptances != [409, 200] { panic("accepting a twin got the wrong answer") }

  another = send(ann, "POST", "/entries", baptism(parish, "none"))
  if another.status != 409 or another.header("location") != "/entries/{rejected.id}" {
    panic("a fourth copy isn't sent to the first")
  }

  // A copy can be corrected, but once it says something else it can't go back.
  corrections = ["N/A", "Hanna", "N/A"].map(forename => {
    send(ann, "PUT", "/entries/{undecided.id}", baptism(parish, forename)).status
  })

  if corrections != [200, 200, 409] { panic("a copy's corrections got the wrong answers") }
  _ = exec.stop(server, :term, 10s)
}
