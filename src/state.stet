// The stored data. src/state_rules.stet has the rules that every change to it has to follow.
part name_index, decisions, rejections, state_rules

import unicode
import server/private_rows { Private }
import server/saved_state { Tx }
import server/store
import ./ancestor { Ancestor }
import ./entry { Entry, Fingerprint, Role }
import ./parish { Parish }

pub data ParishRow { added_by: Text, parish: Parish }

pub data ParishIndexes {
  added_by: store.Index<Text>,
  name: store.Index<Text>,
  strip: store.Index<Int>,
}

pub ParishIndexes is store.Indexes<Text, ParishRow> {
  fn add_keys(edit self, _id: Text, row: ParishRow) {
    @added_by.add(row.added_by)
    @name.add(unicode.name_key(row.parish.name))
    @strip.add(row.parish.strip())
  }
}

pub data Neighbors {}

pub data EntryRow { transcriber: Text, posted_at: Moment, entry: Entry }

// How a researcher likes to be reached, such as an email address.
pub type Contact = Text where it.char_count() <= 300, "can have at most 300 characters"

pub type State {
  pub parishes: store.Table<Text, ParishRow, store.InMemory, ParishIndexes> = store.Table(),

  // Each pair of neighboring parishes, both ways round.
  pub neighbors: store.Table<(Text, Text), Neighbors> = store.Table(),

  pub entries: store.Table<Text, EntryRow, store.InMemory, EntryIndexes> = store.Table(),

  // By researcher and id.
  pub ancestors: store.Table<(Text, Text), Private<Ancestor>> = store.Table(),

  pub decisions: store.Table<StoredDecisionKey, Decision, store.InMemory, DecisionIndexes> =
    store.Table(),

  // Each rejected entry as it was then. One that's rejected again after a correction has a row for
  // each wording.
  pub rejected_wordings: store.Table<WordingKey, WordingRow, store.InMemory, WordingIndexes> =
    store.Table(),

  // By researcher.
  pub contacts: store.Table<Text, Private<Contact>> = store.Table(),
}

pub State is store.Tables

pub const database = saved_state.Database<State>.new()

pub fn State.parish(self, id: Str) -> Parish {
  @parishes.get(id)?.parish else panic("a parish is never removed")
}

pub fn State.neighbors_of(self, parish_id: Str) -> List<Text> {
  claim every id: Text {
    result.count_of(id) == if @neighbors.row((parish_id, id)) is none { 0 } else { 1 }
  }

  @neighbors.all().under(parish_id).keys().map(((_, neighbor_id)) => neighbor_id)
}

pub fn State.entry(self, id: Str) -> EntryRow {
  @entries.get(id) else panic("an entry is never removed")
}

// The id of the earliest entry that says the same as this one.
pub fn State.twin_of(self, entry: Entry) -> Text? {
  @entries.all_with_key(it => it.fingerprint, entry.fingerprint()).limit(1).keys().pop()
}

// Deletes what was private to a removed member. What they added to the registers stays, since other
// people's research rests on it.
pub fn State.remove_member(edit self, edit tx: Tx, _member_id: Str) {
  // A new table won't compile until it's listed here.
  State {
    parishes: _,
    neighbors: _,
    entries: _,
    ancestors: _,
    decisions: _,
    rejected_wordings: _,
    contacts: _,
  } = self

  @contacts.remove(tx.user_id)
  _ = @decisions.remove_range(:under(tx.user_id))
  _ = @rejected_wordings.remove_range(:under(tx.user_id))
  _ = @ancestors.remove_range(:under(tx.user_id))
}
