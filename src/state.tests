// These tests break each rule in `State.rules` on purpose. The routes never do, so nothing else
// would notice if a rule were weakened or removed. Each names the rule that has to refuse its edit,
// or another rule could hide that it's gone.
import ./dates { When }

// Returns the first rule that `user_id` breaks by making this edit. A quota is known by its
// message.
fn broken_from(before: State, user_id: Str, make_edit: fn(edit State)) -> Text? {
  var after = copy before, tx = saved_state.fake_tx(user_id, Moment.epoch())
  make_edit(edit after)
  saved_state.run_rules(before, after, edit tx)
  tx.broken_rule.map(rule => "{rule}")
}

fn broken_by(user_id: Str, make_edit: fn(edit State)) -> Text? {
  broken_from(ann_at_work(), user_id, make_edit)
}

fn is_allowed(user_id: Str, make_edit: fn(edit State)) -> Bool {
  broken_by(user_id, make_edit) is none
}

// A State in which Ann has made a row in each table.
fn ann_at_work() -> State {
  var state = State {}
  add_parish(edit state, 0)
  state.entries.put("e0", burial_by("ann", "p0"))
  add_ancestor(edit state, "ann", 0)
  reject(edit state, 0)
  state.contacts.put("ann", Private<Contact>("ann", "ann@example.org"))
  state
}

fn add_parish(edit state: State, number: Int) {
  parish = Parish { name: "Haworth", latitude: 53.83, longitude: -1.96 }
  state.parishes.put("p{number}", ParishRow { added_by: "ann", parish })
}

fn burial_by(transcriber: Str, parish: Str) -> EntryRow {
  EntryRow { transcriber, posted_at: Moment.epoch(), entry: Entry { kind: :burial, parish } }
}

// Ann's burial in p0, with a date that no other number has.
fn numbered_burial(number: Int) -> EntryRow {
  var row = burial_by("ann", "p0")
  row.entry.date = When.read("{1000 + number / 400}/{1400 + number % 400}")
  row
}

fn add_ancestor(edit state: State, owner: Str, number: Int) {
  state.ancestors.put((owner, "a{number}"), Private(owner, Ancestor { surname: "Holt" }))
}

fn delete_ancestor(edit state: State) {
  state.decisions.remove(("ann", "a0", "e0"))
  forget_wordings(edit state)
  state.ancestors.remove(("ann", "a0"))
}

fn forget_wordings(edit state: State) { _ = state.rejected_wordings.remove_range(:under("ann")) }

// Returns the entry's id, and transcribes it if it's new.
fn entry_id(edit state: State, number: Int) -> Text {
  if not state.entries.has("e{number}") { state.entries.put("e{number}", numbered_burial(number)) }
  "e{number}"
}

fn anns_decision(id: Str) -> DecisionKey {
  DecisionKey { researcher: "ann", ancestor_id: "a0", entry_id: id }
}

fn reject(edit state: State, number: Int) {
  id = entry_id(edit state, number)
  state.reject(anns_decision(id))
}

fn accept(edit state: State, number: Int) {
  id = entry_id(edit state, number)
  state.decisions.put(("ann", "a0", id), :accepted(:person))
}

// Ann has rejected e0, which has since been corrected.
fn after_a_correction() -> State {
  var state = ann_at_work()
  state.entries.put("e0", numbered_burial(0))
  state
}

fn correct_entry(edit state: State) {
  _ = state.entries.update("e0", row => { row.entry.source = "page 2" })
}

test "a parish is never changed or removed" {
  rule = "a parish is never changed or removed"
  expect broken_by("ann", state => state.parishes.remove("p0")) == rule
  expect broken_by("ann", state => {
    _ = state.parishes.update("p0", row => { row.parish.latitude = 0.0 })
  }) == rule
}

test "a member adds at most 1,000 parishes" {
  expect is_allowed("ann", state => for i in 1..1_000 { add_parish(edit state, i) })
  expect broken_by("ann", state => for i in 1..1_001 { add_parish(edit state, i) })
    == "You have added too many parishes."
}

test "a parish is its neighbor's neighbor" {
  expect broken_by("ann", state => state.neighbors.put(("p0", "p1"), Neighbors {}))
    == "a parish is its neighbor's neighbor"
}

test "a parish isn't its own neighbor" {
  expect broken_by("ann", state => state.neighbors.put(("p0", "p0"), Neighbors {}))
    == "a parish isn't its own neighbor"
}

test "an entry is never removed, and only its transcriber corrects it" {
  rule = "an entry is never removed, and only its transcriber corrects it"
  expect is_allowed("ann", correct_entry)
  expect broken_by("bo", correct_entry) == rule
  expect broken_by("bo", state => state.entries.put("e0", burial_by("bo", "p0"))) == rule
  expect broken_by("ann", state => state.entries.remove("e0")) == rule
}

test "an entry's parish exists" {
  expect broken_by("ann", state => state.entries.put("e1", burial_by("ann", "nowhere")))
    == "an entry's parish exists"
}

test "no entry is posted as, or corrected into, a copy of another" {
  rule = "no entry is posted as, or corrected into, a copy of another"
  expect is_allowed("ann", state => state.entries.put("e1", numbered_burial(1)))
  expect broken_by("bo", state => state.entries.put("e1", burial_by("bo", "p0"))) == rule
  expect broken_by("ann", state => {
    for id in ["e0", "e1"] { state.entries.put(id, numbered_burial(1)) }
  }) == rule
}

test "a member transcribes at most 100,000 entries" {
  set_time_limit(120s)
  count = each(100_000, 100_001)
  broken = broken_by("ann", state => {
    for i in 1..count { state.entries.put("e{i}", numbered_burial(i)) }
  })

  expect broken == if count == 100_000 { none } else { "You have transcribed too many entries." }
}

test "only its researcher changes a wanted ancestor" {
  rule = "only its researcher changes a wanted ancestor"
  expect is_allowed("ann", delete_ancestor)
  expect broken_by("bo", state => state.ancestors.remove(("ann", "a0"))) == rule
  expect broken_by("bo", state => add_ancestor(edit state, "ann", 1)) == rule
  expect broken_by("bo", state => state.ancestors.put(("bo", "a0"), Private("ann", Ancestor {})))
    == rule
}

test "a member wants at most 200 ancestors" {
  expect is_allowed("ann", state => for i in 1..200 { add_ancestor(edit state, "ann", i) })
  expect broken_by("ann", state => for i in 1..201 { add_ancestor(edit state, "ann", i) })
    == "You have too many wanted ancestors."
}

test "a removed member's searches are deleted, and their transcriptions stay" {
  var state = ann_at_work(), tx = saved_state.fake_tx("ann", Moment.epoch())
  add_ancestor(edit state, "bo", 0)
  state.remove_member(edit tx, "ann")
  expect state.ancestors.all().keys() == [("bo", "a0")] and state.decisions.size() == 0
  expect state.contacts.size() == 0 and state.rejected_wordings.size() == 0
  expect state.entries.size() == 1 and state.parishes.size() == 1
}

test "only its researcher decides about a lead" {
  rule = "only its researcher decides about a lead"
  var before = after_a_correction()
  _ = entry_id(edit before, 1)
  expect broken_from(before, "bo", state => reject(edit state, each(0, 1))) == rule
  expect broken_from(before, "", state => state.keep_wording(anns_decision("e0"))) == rule

  // The server may give an old rejection its wording.
  forget_wordings(edit before)
  expect broken_from(before, "", state => state.keep_wording(anns_decision("e0"))) is none
}

test "a decision is about an ancestor who is still wanted" {
  rule = "a decision is about an ancestor who is still wanted"
  expect broken_by("ann", state => state.decisions.put(("ann", "a1", "e0"), :rejected)) == rule
  expect broken_by("ann", state => state.ancestors.remove(("ann", "a0"))) == rule
  expect broken_by("ann", state => {
    state.ancestors.remove(("ann", "a0"))
    if each(true, false) {
      forget_wordings(edit state)
    } else {
      state.decisions.remove(("ann", "a0", "e0"))
    }
  }) == rule
}

test "a rejected lead stays rejected while its ancestor is wanted" {
  rule = "a rejected lead stays rejected while its ancestor is wanted"
  expect broken_by("ann", state => state.decisions.remove(("ann", "a0", "e0"))) == rule
  expect broken_by("ann", state => accept(edit state, 0)) == rule
  expect broken_by("ann", forget_wordings) == rule
  expect is_allowed("ann", delete_ancestor)
}

test "a rejection keeps what its entry says then, and nothing else" {
  rule = "a rejection keeps what its entry says then, and nothing else"
  var before = ann_at_work()
  id = entry_id(edit before, 1)
  expect broken_from(before, "ann", state => state.decisions.put(("ann", "a0", id), :rejected))
    == rule
  expect broken_from(before, "ann", state => state.keep_wording(anns_decision(id))) == rule

  entry = numbered_burial(1).entry
  expect broken_by("ann", state => {
    state.rejected_wordings.put(("ann", "a0", "e0", entry.fingerprint()), WordingRow.of(entry))
  }) == rule
}

test "a wording that was saved under an older fingerprint is still matched, and kept once" {
  var state = ann_at_work()
  entry = state.entry("e0").entry
  forget_wordings(edit state)
  state.rejected_wordings.put(("ann", "a0", "e0", [0; 32]), WordingRow.of(entry))
  expect state.repeats_a_rejection("ann", "a0", entry)

  reject(edit state, 0)
  expect state.rejected_wordings.size() == 1
}

test "a member keeps at most 20,000 decisions" {
  expect is_allowed("ann", state => for i in 1..20_000 { reject(edit state, i) })
  expect broken_by("ann", state => for i in 1..20_001 { reject(edit state, i) })
    == "You have decided about too many leads. Delete an ancestor whom you have found."
}

test "each wording in which an entry is rejected counts towards those 20,000" {
  var before = after_a_correction()
  for i in 1..19_999 { reject(edit before, i) }
  expect broken_from(before, "ann", state => reject(edit state, 0)) is none

  reject(edit before, 19_999)
  expect broken_from(before, "ann", state => reject(edit state, 1)) is none
  expect broken_from(before, "ann", state => reject(edit state, 0))
    == "You have decided about too many leads. Delete an ancestor whom you have found."
}

test "an entry doesn't change while it's accepted" {
  expect broken_by("ann", state => {
    add_ancestor(edit state, "ann", 1)
    state.decisions.put(("ann", "a1", "e0"), :accepted(:person))
    correct_entry(edit state)
  }) == "an entry doesn't change while it's accepted"
}

fn accept_burial(edit state: State, id: Str, date: Str) {
  var row = burial_by("ann", "p0")
  row.entry.date = When.read(date)
  state.entries.put(id, row)
  state.decisions.put(("ann", "a0", id), :accepted(:person))
}

fn revise_dates(edit state: State, born: Str, died: Str) {
  ancestor = Ancestor { surname: "Holt", born: When.read(born), died: When.read(died) }
  state.ancestors.put(("ann", "a0"), Private("ann", ancestor))
}

test "an ancestor's own and accepted dates fit one life" {
  rule = "an ancestor's own and accepted dates fit one life"
  expect broken_by("ann", state => revise_dates(edit state, "1850", "1790")) == rule
  expect broken_by("ann", state => {
    state.decisions.put(("ann", "a0", "no such entry"), :accepted(:person))
  }) == rule

  // Each edit is a change of its own, so that both an acceptance and a revision have to be noticed.
  var before = ann_at_work()
  revise_dates(edit before, "1790", "")
  accept_burial(edit before, "e1", "1850")
  expect broken_from(before, "ann", state => accept_burial(edit state, "e2", "1850-06")) is none
  expect broken_from(before, "ann", state => accept_burial(edit state, "e2", "1851")) == rule
  expect broken_from(before, "ann", state => revise_dates(edit state, "1850", "")) is none
  expect broken_from(before, "ann", state => revise_dates(edit state, "1851", "")) == rule
}

fn revise_leeway(edit state: State, age_leeway: dates.Leeway) {
  ancestor = Ancestor { surname: "Holt", born: When.read("1792"), age_leeway }
  state.ancestors.put(("ann", "a0"), Private("ann", ancestor))
}

test "accepted ages have to fit with the ancestor's leeway" {
  var before = ann_at_work(), row = burial_by("ann", "p0")
  row.entry.date = When.read("1850-06-10")
  row.entry.person = people.Person { age: dates.age("60") }
  before.entries.put("e1", row)
  revise_leeway(edit before, 3)
  accept(edit before, 1)
  expect broken_from(before, "ann", state => revise_leeway(edit state, 2)) is none
  expect broken_from(before, "ann", state => revise_leeway(edit state, 1))
    == "an ancestor's own and accepted dates fit one life"
}

test "an ancestor has at most 50 accepted entries" {
  expect is_allowed("ann", state => for i in 1..=50 { accept(edit state, i) })
  expect broken_by("ann", state => for i in 1..=51 { accept(edit state, i) })
    == "You have accepted too many entries for this ancestor."
}

test "only its owner changes a contact" {
  expect is_allowed("ann", state => state.contacts.remove("ann"))
  expect broken_by("bo", state => state.contacts.remove("ann"))
    == "only its owner changes a contact"
}
