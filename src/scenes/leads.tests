// Which entries an ancestor is offered, and in what order.
import server/scenarios
import /src/main { with_server }
import ./helpers { ann_and_her_register, burial, john_pickles, want }

with scenarios

test "leads that tie are listed as they were posted, and a parish's entries newest first" {
  with_server(() => {
    (ann, haworth) = ann_and_her_register()
    entries = ["1851", "1850", "1852"].map(year => haworth.add(burial(year, john_pickles)))
    best = want(ann, john_pickles.of(haworth)).best_leads(helpers.any_score)
    expect best.entry_ids() == entries and best.scores() == "person 57, person 57, person 57"

    path = "/parishes/{haworth.parish}/entries?limit=2"
    first = ann.get(path)
    expect first.int_at("entries.size") == 2
    expect [0, 1].map(at => first.text_at("entries.{at}.date")) == ["1852", "1850"]

    rest = ann.get("{path}&from={first.text_at("next")}")
    expect rest.int_at("entries.size") == 1 and rest.text_at("entries.0.date") == "1851"
    expect rest.json_at("next") == "null"
  })
}
