// Starts the built server on a data folder that was saved while a rejection had no wording.
//
// Ann wanted John Pickles, had posted his baptism on 1790-03-14, and had rejected it.
import exec
import json { Json }
import web
import ./built_server {
  Entry, Row, entries_in, inbox_at_any_score, log_in, send, start, unpack_data,
}

const old_files = embed "old_rejection/"

data Parishes is Json { parishes: List<Row> }

fn baptism(parish: Row, date: Str) -> Text {
  json.object()
    .put("kind", "baptism")
    .put("parish", parish.id)
    .put("date", date)
    .object("person", json.object().put("forename", "John").put("surname", "Pickles"))
    .finish()
}

fn correct(member: web.Client, entry: Entry, body: Str) {
  if send(member, "PUT", "/entries/{entry.id}", body).status != 200 {
    panic("a correction is refused")
  }
}

fn main() {
  unpack_data(old_files)
  var server = start()
  ann = log_in("ann")

  [parish] = ann.get_json<Parishes>("/parishes").parishes else panic("the parish is lost")
  [rejected] = entries_in(ann, parish.id) else panic("the entry is lost")
  correct(ann, rejected, baptism(parish, "1790-03-15"))
  _ = ann.post_json<Entry>("/entries", baptism(parish, "1790-03-14"))
  if not inbox_at_any_score(ann).is_empty() { panic("the rejected wording is offered") }

  // A second start neither loses that wording nor adds the one that the entry has by then.
  _ = exec.stop(server, :kill, 0s)
  server = start()
  correct(ann, rejected, baptism(parish, "1790-03-18"))
  entry = ann.post_json<Entry>("/entries", baptism(parish, "1790-03-15"))
  if inbox_at_any_score(ann).map(lead => lead.entry) != [entry] {
    panic("a restart changed what is rejected")
  }

  _ = exec.stop(server, :term, 10s)
}
