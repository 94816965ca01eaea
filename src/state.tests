// These tests break each rule in `State.rules` on purpose. The routes never do, so nothing else
// would notice if a rule were weakened or removed.

// Returns whether the rules let `user_id` make this edit to `ann_at_work()`.
fn is_allowed(user_id: Str, make_edit: fn(edit State)) -> Bool {
  before = ann_at_work()
  var after = copy before, tx = saved_state.fake_tx(user_id, Moment.epoch())
  make_edit(edit after)
  saved_state.run_rules(before, after, edit tx)
  tx.broken_rule is none
}

// A State in which Ann has made a row in each table.
fn ann_at_work() -> State {
  var state = State {}
  add_parish(edit state, 0)
  state
}

fn add_parish(edit state: State, number: Int) {
  parish = Parish { name: "Haworth", latitude: 53.83, longitude: -1.96 }
  state.parishes.put("p{number}", ParishRow { added_by: "ann", parish })
}

test "a parish is never changed or removed" {
  expect not is_allowed("ann", state => state.parishes.remove("p0"))
  expect not is_allowed("ann", state => {
    _ = state.parishes.update("p0", row => { row.parish.latitude = 0.0 })
  })
}

test "a member adds at most 1,000 parishes" {
  expect is_allowed("ann", state => for i in 1..1_000 { add_parish(edit state, i) })
  expect not is_allowed("ann", state => for i in 1..1_001 { add_parish(edit state, i) })
}

test "a parish is its neighbor's neighbor" {
  expect not is_allowed("ann", state => state.neighbors.put(("p0", "p1"), Neighbors {}))
}
