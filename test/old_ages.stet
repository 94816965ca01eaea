// Starts the built server on a data folder that was saved before ancestors had an `age_leeway`.
//
// Its one entry is the burial on 1850-06-10 of William Pickles, aged 60. Ann wanted one William who
// was born in 1790, and then one who was born in 1792.
import exec
import json
import web
import ./built_server { Ancestor, Lead, ancestors, leads_at_any_score, log_in, start, unpack_data }

const old_files = embed "old_ages/"

// These leave out whose they are, so that two ancestors' can be compared.
fn leads(member: web.Client, wanted: Ancestor) -> List<Lead> {
  leads_at_any_score(member, wanted.id).map(lead => {
    if lead.birth_range is none { panic("a lead has no birth range") }
    Lead { ..lead, ancestor: "" }
  })
}

fn main() {
  unpack_data(old_files)
  server = start()
  ann = log_in("ann")
  saved = ancestors(ann)
  if saved.map(william => leads(ann, william).map(lead => lead.score)) != [[92], []] {
    panic("the saved ancestors' leads have changed")
  }

  for william in saved {
    if william.age_leeway != 0 { panic("a saved ancestor has leeway") }

    again = json.object()
      .put("forename", "William")
      .put("surname", "Pickles")
      .put("sex", "male")
      .put("born", william.born else panic("his birth is lost"))
      .put("parish", william.parish else panic("his parish is lost"))
      .put("age_leeway", 0)
    added = ann.post_json<Ancestor>("/ancestors", again.finish())
    if leads(ann, william) != leads(ann, added) { panic("a new ancestor has other leads") }
  }

  _ = exec.stop(server, :term, 10s)
}
