// The stored data, and the rules that every change has to follow.
import unicode
import server/saved_state { Tx }
import server/store
import ./parish { Parish }

pub data ParishRow { added_by: Text, parish: Parish }

pub data ParishIndexes {
  added_by: store.Index<Text>,
  name: store.Index<Text>,
  strip: store.Index<Int>,
}

pub ParishIndexes is store.Indexes<Text, ParishRow> {
  fn add_keys(edit self, _id: Text, row: ParishRow) {
    @added_by.add(row.added_by)
    @name.add(unicode.name_key(row.parish.name))
    @strip.add(row.parish.strip())
  }
}

pub data Neighbors {}

pub type State {
  pub parishes: store.Table<Text, ParishRow, store.InMemory, ParishIndexes> = store.Table(),

  // Each pair of neighboring parishes, both ways round.
  pub neighbors: store.Table<(Text, Text), Neighbors> = store.Table(),
}

pub State is store.Tables

pub const database = saved_state.Database<State>.new()

pub fn State.parish(self, id: Str) -> Parish {
  @parishes.get(id)?.parish else panic("a parish is never removed")
}

pub fn State.neighbors_of(self, parish_id: Str) -> List<Text> {
  @neighbors.all().under(parish_id).keys().map(((_, neighbor_id)) => neighbor_id)
}

// Deletes what was private to a removed member. What they added to the registers stays, since other
// people's research rests on it.
pub fn State.remove_member(edit self, edit _tx: Tx, _member_id: Str) {
  // A new table won't compile until it's listed here.
  State { parishes: _, neighbors: _ } = self
}

pub State is saved_state.Stored {
  keeps_members = true

  // This runs after every change, whichever route made it. If a rule is broken, nothing is saved.
  fn rules(before: State, after: State, edit tx: Tx) {
    // A new table won't compile until it's listed here.
    State { parishes, neighbors } = after

    parishes_are_fixed = parishes.all_old_rows(before.parishes, _ => false)
    tx.guard_rule("a parish is never changed or removed", parishes_are_fixed)

    are_mutual = neighbors.all_changes(before.neighbors, ((a, b), _, _) => {
      neighbors.has((a, b)) == neighbors.has((b, a))
    })

    tx.guard_rule("a parish is its neighbor's neighbor", are_mutual)

    tx.guard_rule(
      "a member adds at most 1,000 parishes",
      parishes.count_by(it => it.added_by, tx.user_id) <= 1_000,
      message: "You have added too many parishes.",
    )
  }
}
