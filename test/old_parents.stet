// Starts the built server on a data folder that was saved before relatives were offered.
//
// Its one entry is the baptism below. Ann and Bob each wanted the father, and Ann had rejected it.
import exec
import ./built_server { Lead, ancestors, inbox_at_any_score, log_in, send, start, unpack_data }

const old_files = embed "old_parents/"

const son_of_william = `{"forename":"John","age":"2 days","mother":{"forename":"Mary"},`
  + `"father":{"forename":"William","surname":"Pickles","trade":"weaver"}}`

fn main() {
  unpack_data(old_files)
  server = start()
  (ann, bob) = (log_in("ann"), log_in("bob"))
  [Lead { entry, role: "father", score: 83, .. }] =
    inbox_at_any_score(bob) else panic("Bob isn't offered the father")
  if not inbox_at_any_score(ann).is_empty() { panic("the rejected entry is offered") }

  [william] = ancestors(ann) else panic("the ancestor is lost")
  accepted = send(ann, "POST", "/ancestors/{william.id}/leads/{entry.id}/accept?role=father")
  if accepted.status != 409 { panic("the rejected entry can be accepted") }

  head = "\"kind\":\"baptism\",\"parish\":\"{entry.parish}\",\"date\":\"1820-05-07\""
  if send(ann, "POST", "/entries", "\{{head},\"person\":{son_of_william}}").status != 409 {
    panic("a copy of the entry is taken")
  }

  _ = exec.stop(server, :term, 10s)
}
