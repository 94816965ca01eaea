// The stored data, and the rules that every change has to follow.
import unicode
import server/private_rows { Private }
import server/saved_state { Tx }
import server/store
import ./access
import ./ancestor { Ancestor }
import ./entry { Entry, Fingerprint, OwnName, Role }
import ./known_dates
import ./parish { Parish }
import ./people { Field }

pub data ParishRow { added_by: Text, parish: Parish }

pub data ParishIndexes {
  added_by: store.Index<Text>,
  name: store.Index<Text>,
  strip: store.Index<Int>,
}

pub ParishIndexes is store.Indexes<Text, ParishRow> {
  fn add_keys(edit self, _id: Text, row: ParishRow) {
    @added_by.add(row.added_by)
    @name.add(unicode.name_key(row.parish.name))
    @strip.add(row.parish.strip())
  }
}

pub data Neighbors {}

pub data EntryRow { transcriber: Text, posted_at: Moment, entry: Entry }

// What an entry is found by: the key of a name that it gives, which name that is, and whose.
pub data NameKey is Ordered { kind: Text, key: Text, role: Text }

pub fn NameKey.of(field: Field, key: Str, role: Role) -> NameKey {
  NameKey { kind: field.name, key, role: role.name }
}

// The forename of someone whose surname is blank or borrowed.
pub fn NameKey.without_surname(key: Str, role: Role) -> NameKey {
  NameKey { kind: "forename alone", key, role: role.name }
}

pub fn NameKey.is_for(self, role: Role) -> Bool { @role == role.name }

// Whether the entry has to be in the index under this key.
pub spec fn NameKey.finds(self, entry: Entry) -> Bool {
  opaque
  any name: OwnName {
    entry.gives(name)
      and (self == NameKey.of(name.field, name.key, name.role)
        or (not name.has_surname and self == NameKey.without_surname(name.key, name.role)))
  }
}

pub data EntryIndexes {
  transcriber: store.Index<Text>,
  parish: store.Index<Text>,

  // This can't be unique, since saved entries come to share a fingerprint when more texts are read
  // as blank. `State.rules` keeps new copies out.
  fingerprint: store.Index<Fingerprint>,

  name: store.Index<NameKey>,

  // By parish, field and key. This and the next leave out relatives.
  local_name: store.Index<(Text, Text, Text)>,

  // By parish and field, for an entry that gives any name in that field.
  local_field: store.Index<(Text, Text)>,
}

pub EntryIndexes is store.Indexes<Text, EntryRow> {
  fn add_keys(edit self, _id: Text, row: EntryRow) {
    // A panic here would stop the server from starting.
    claim never panics
    claim terminates

    claim every key: NameKey {
      if key.finds(row.entry) { @name.has(key) }
    }

    // Names are counted by these two, so they have no keys but the entry's.
    claim every key: (Text, Text, Text) {
      @local_name.has(key)
        == ((old @local_name).has(key)
          or row.entry.own_names().any(
            name => not name.role.is_relative()
              and key == (row.entry.parish, name.field.name, name.key)
          ))
    }

    claim every key: (Text, Text) {
      @local_field.has(key)
        == ((old @local_field).has(key)
          or row.entry.own_names().any(
            name => not name.role.is_relative() and key == (row.entry.parish, name.field.name)
          ))
    }

    @transcriber.add(row.transcriber)
    @parish.add(row.entry.parish)
    @fingerprint.add(row.entry.fingerprint())
    names = row.entry.own_names()
    for at, name in names {
      invariant every it in names[..at] {
        @name.has(NameKey.of(it.field, it.key, it.role))
          and (it.has_surname or @name.has(NameKey.without_surname(it.key, it.role)))
      }

      invariant every key: (Text, Text, Text) {
        @local_name.has(key)
          == ((old @local_name).has(key)
            or names[..at].any(
              it => not it.role.is_relative() and key == (row.entry.parish, it.field.name, it.key)
            ))
      }

      invariant every key: (Text, Text) {
        @local_field.has(key)
          == ((old @local_field).has(key)
            or names[..at].any(
              it => not it.role.is_relative() and key == (row.entry.parish, it.field.name)
            ))
      }

      @name.add(NameKey.of(name.field, name.key, name.role))
      if not name.has_surname { @name.add(NameKey.without_surname(name.key, name.role)) }

      if name.role.is_relative() { continue }
      @local_name.add((row.entry.parish, name.field.name, name.key))
      @local_field.add((row.entry.parish, name.field.name))
    }
  }
}

// An acceptance says which of the entry's people is the ancestor.
pub type Decision = rejected | accepted(Role)

// These have only the acceptances.
pub data DecisionIndexes { entry: store.Index<Text>, ancestor: store.Index<(Text, Text)> }

pub DecisionIndexes is store.Indexes<(Text, Text, Text), Decision> {
  fn add_keys(edit self, key: (Text, Text, Text), decision: Decision) {
    (researcher, ancestor_id, entry_id) = key
    if decision is :accepted(_) {
      @entry.add(entry_id)
      @ancestor.add((researcher, ancestor_id))
    }
  }
}

// The researcher, the ancestor and the entry. The last part only keeps that entry's wordings apart,
// since an older row has an older kind of fingerprint there.
pub type WordingKey = (Text, Text, Text, Fingerprint)

// Leads are matched by the fingerprint, which is too slow to work out whenever a row is indexed or
// removed. The entry is kept since a correction erases it, and it's needed whenever what counts as
// the same changes.
pub data WordingRow { entry: Entry, fingerprint: Fingerprint }

pub fn WordingRow.of(take entry: Entry) -> WordingRow {
  WordingRow { fingerprint: entry.fingerprint(), entry }
}

pub WordingRow is store.Row {
  version = 2
  fn upgrade(take old: WordingRowV1) -> WordingRow { WordingRow.of(take old.entry) }
}

data WordingRowV1 { entry: Entry }
pub WordingRowV1 is store.Row

pub data WordingIndexes {
  // By researcher and ancestor.
  fingerprint: store.Index<(Text, Text, Fingerprint)>,

  // By researcher, ancestor and entry.
  lead: store.Index<(Text, Text, Text, Fingerprint)>,
}

pub WordingIndexes is store.Indexes<WordingKey, WordingRow> {
  fn add_keys(edit self, key: WordingKey, row: WordingRow) {
    (researcher, ancestor_id, entry_id, _) = key
    @fingerprint.add((researcher, ancestor_id, row.fingerprint))
    @lead.add((researcher, ancestor_id, entry_id, row.fingerprint))
  }
}

// How a researcher likes to be reached, such as an email address.
pub type Contact = Text where it.char_count() <= 300, "can have at most 300 characters"

pub type State {
  pub parishes: store.Table<Text, ParishRow, store.InMemory, ParishIndexes> = store.Table(),

  // Each pair of neighboring parishes, both ways round.
  pub neighbors: store.Table<(Text, Text), Neighbors> = store.Table(),

  pub entries: store.Table<Text, EntryRow, store.InMemory, EntryIndexes> = store.Table(),

  // By researcher and id.
  pub ancestors: store.Table<(Text, Text), Private<Ancestor>> = store.Table(),

  // By researcher, ancestor and entry.
  pub decisions: store.Table<(Text, Text, Text), Decision, store.InMemory, DecisionIndexes> =
    store.Table(),

  // Each rejected entry as it was then. One that's rejected again after a correction has a row for
  // each wording.
  pub rejected_wordings: store.Table<WordingKey, WordingRow, store.InMemory, WordingIndexes> =
    store.Table(),

  // By researcher.
  pub contacts: store.Table<Text, Private<Contact>> = store.Table(),
}

pub State is store.Tables

pub const database = saved_state.Database<State>.new()

pub fn State.parish(self, id: Str) -> Parish {
  @parishes.get(id)?.parish else panic("a parish is never removed")
}

pub fn State.neighbors_of(self, parish_id: Str) -> List<Text> {
  claim every id: Text {
    result.count_of(id) == if @neighbors.row((parish_id, id)) is none { 0 } else { 1 }
  }

  @neighbors.all().under(parish_id).keys().map(((_, neighbor_id)) => neighbor_id)
}

pub fn State.entry(self, id: Str) -> EntryRow {
  @entries.get(id) else panic("an entry is never removed")
}

pub fn State.ids_under(self, key: NameKey) -> List<Text> {
  claim every id: Text {
    if @entries.row(id) is some(row) and key.finds(row.entry) { result.has(id) }
  }

  @entries.all_with_key(it => it.name, key).keys()
}

pub spec fn State.is_under(self, key: NameKey, id: Text) -> Bool {
  @entries.row(id) is some(row) and key.finds(row.entry)
}

// The id of the newest entry under the key, leaving out any after `last`.
pub fn State.newest_through(self, key: NameKey, last: Text?) -> Text? {
  claim every id: Text {
    if @is_under(key, id) and (last is not some(top) or id <= top) {
      result is some(newest) and id <= newest
    }
  }

  var rows = @entries.all_with_key(it => it.name, key).reversed()
  prove every id: Text {
    if @is_under(key, id) { rows.rows_left().has(id) }
  }

  spec named = rows.rows_left()
  if last is some(top) { rows = rows.through(top) }
  prove every id: Text {
    if named.has(id) and (last is not some(top) or id <= top) { rows.rows_left().has(id) }
  }

  rows.next()?.key()
}

pub fn State.newest_before(self, key: NameKey, end: Str) -> Text? {
  claim if result is some(newest) { newest < end }
  claim every id: Text {
    if @is_under(key, id) and id < end { result is some(newest) and id <= newest }
  }

  var rows = @entries.all_with_key(it => it.name, key).reversed()
  prove every id: Text {
    if @is_under(key, id) { rows.rows_left().has(id) }
  }

  spec named = rows.rows_left()
  rows = rows.before(end)
  prove every id: Text {
    if named.has(id) and id < end { rows.rows_left().has(id) }
  }

  rows.next()?.key()
}

// The id of the earliest entry that says the same as this one.
pub fn State.twin_of(self, entry: Entry) -> Text? {
  @entries.all_with_key(it => it.fingerprint, entry.fingerprint()).limit(1).keys().pop()
}

pub fn State.is_accepted(self, entry_id: Str) -> Bool {
  claim every researcher: Text, ancestor_id: Text {
    if @decisions.row((researcher, ancestor_id, entry_id)) is some(:accepted(_)) { result }
  }

  @decisions.count_by(it => it.entry, entry_id) > 0
}

// Rejects the entry for good, along with whatever says what it says now.
pub fn State.reject(edit self, researcher: Str, ancestor_id: Str, entry_id: Str) {
  require @entries.has(entry_id)

  claim @decisions.row((researcher, ancestor_id, entry_id)) == :rejected
  claim @entries.row(entry_id) is some(row)
    and @was_rejected_as((researcher, ancestor_id, entry_id), row.entry.fingerprint())

  @decisions.put((researcher, ancestor_id, entry_id), :rejected)
  @keep_wording(researcher, ancestor_id, entry_id)
}

pub fn State.keep_wording(edit self, researcher: Str, ancestor_id: Str, entry_id: Str) {
  row = WordingRow.of(@entry(entry_id).entry)
  if @has_wording((researcher, ancestor_id, entry_id), row.fingerprint) { return }

  key = (researcher, ancestor_id, entry_id, row.fingerprint)
  @rejected_wordings.insert(key, row)
  prove @has_fingerprint(key, key.3)
}

spec fn State.has_fingerprint(self, key: WordingKey, fingerprint: Fingerprint) -> Bool {
  @rejected_wordings.row(key) is some(row) and identical(row.fingerprint, fingerprint)
}

// Whether the entry was rejected for the ancestor while it had this fingerprint.
pub spec fn State.was_rejected_as(
  self,
  lead: (Text, Text, Text),
  fingerprint: Fingerprint,
) -> Bool {
  any key: WordingKey {
    key.0 == lead.0 and key.1 == lead.1 and key.2 == lead.2 and @has_fingerprint(key, fingerprint)
  }
}

fn State.has_wording(self, lead: (Text, Text, Text), fingerprint: Fingerprint) -> Bool {
  claim result == @was_rejected_as(lead, fingerprint)

  @rejected_wordings.count_by(it => it.lead, (lead.0, lead.1, lead.2, fingerprint)) > 0
}

// Whether it's a rejection that was saved before their wordings were kept.
pub fn State.lacks_wording(self, lead: (Text, Text, Text)) -> Bool {
  @decisions.get(lead) == :rejected and @rejected_wordings.count_under(lead) == 0
}

// Whether some entry said the same as this one when it was rejected for the ancestor.
pub spec fn State.repeats_a_rejection(
  self,
  researcher: Str,
  ancestor_id: Str,
  entry: Entry,
) -> Bool {
  fingerprint = entry.fingerprint()
  any key: WordingKey {
    key.0 == researcher and key.1 == ancestor_id and @has_fingerprint(key, fingerprint)
  }
}

pub fn State.has_rejected_wording(self, researcher: Str, ancestor_id: Str, entry: Entry) -> Bool {
  claim result == @repeats_a_rejection(researcher, ancestor_id, entry)

  // This saves making a fingerprint, which is slow.
  if @rejected_wordings.count_under((researcher, ancestor_id)) == 0 { return false }

  key = (researcher, ancestor_id, entry.fingerprint())
  @rejected_wordings.count_by(it => it.fingerprint, key) > 0
}

pub data Acceptance { entry_id: Text, role: Role }

pub fn State.acceptances(self, researcher: Str, ancestor_id: Str) -> List<Acceptance> {
  claim every one in result {
    @decisions.row((researcher, ancestor_id, one.entry_id)) == some(:accepted(one.role))
  }

  claim every entry_id: Text {
    if @decisions.row((researcher, ancestor_id, entry_id)) is some(:accepted(role)) {
      any one in result { one.entry_id == entry_id and one.role == role }
    }
  }

  rows = @decisions.all_with_key(it => it.ancestor, (researcher, ancestor_id)).to_list()
  rows.map((((_, _, entry_id), decision)) => {
    :accepted(role) = decision else panic("the index has only acceptances")
    Acceptance { entry_id, role }
  })
}

// The entries of a parish that are about someone with this name, or with any if `key` is none.
pub spec fn State.entries_naming(
  self,
  parish_id: Str,
  field: Field,
  key: Str?,
) -> SpecMap<Text, EntryRow> {
  match key {
    some(name) => @entries.rows_with(it => it.local_name, (parish_id, field.name, name))
    none => @entries.rows_with(it => it.local_field, (parish_id, field.name))
  }
}

pub fn State.count_naming(self, parish_id: Str, field: Field, key: Str?) -> Int {
  claim result == min(@entries_naming(parish_id, field, key).size(), 1 << 50)

  // The index leaves no entry out, and counts no other.
  claim every id: Text {
    @entries_naming(parish_id, field, key).has(id)
      == (@entries.row(id) is some(row)
        and row.entry.parish == parish_id
        and row.entry.own_names().any(
          name => not name.role.is_relative()
            and name.field == field
            and (key is none or key == name.key)
        ))
  }

  match key {
    some(name) => @entries.count_by(it => it.local_name, (parish_id, field.name, name))
    none => @entries.count_by(it => it.local_field, (parish_id, field.name))
  }
}

// Deletes what was private to a removed member. What they added to the registers stays, since other
// people's research rests on it.
pub fn State.remove_member(edit self, edit tx: Tx, _member_id: Str) {
  // A new table won't compile until it's listed here.
  State {
    parishes: _,
    neighbors: _,
    entries: _,
    ancestors: _,
    decisions: _,
    rejected_wordings: _,
    contacts: _,
  } = self

  @contacts.remove(tx.user_id)
  _ = @decisions.remove_range(:under(tx.user_id))
  _ = @rejected_wordings.remove_range(:under(tx.user_id))
  _ = @ancestors.remove_range(:under(tx.user_id))
}

pub State is saved_state.Stored {
  keeps_members = true

  // This runs after every change, whichever route made it. If a rule is broken, nothing is saved.
  fn rules(before: State, after: State, edit tx: Tx) {
    // A new table won't compile until it's listed here.
    State { parishes, neighbors, entries, ancestors, decisions, rejected_wordings, contacts } =
      after

    parishes_are_fixed = parishes.all_old_rows(before.parishes, _ => false)
    tx.guard_rule("a parish is never changed or removed", parishes_are_fixed)

    are_mutual = neighbors.all_changes(before.neighbors, ((a, b), _, _) => {
      neighbors.has((a, b)) == neighbors.has((b, a))
    })

    tx.guard_rule("a parish is its neighbor's neighbor", are_mutual)

    // Its names would be counted twice.
    are_distinct = neighbors.all_changes(before.neighbors, ((a, b), _, _) => a != b)
    tx.guard_rule("a parish isn't its own neighbor", are_distinct)

    tx.guard_rule(
      "a member adds at most 1,000 parishes",
      parishes.count_by(it => it.added_by, tx.user_id) <= 1_000,
      message: "You have added too many parishes.",
    )

    only_own_entries = entries.all_changes(before.entries, (_, old_row, new_row) => {
      new_row?.transcriber == tx.user_id and (old_row is none or old_row?.transcriber == tx.user_id)
    })

    kept_own_entries = tx.keeps_rule(
      "an entry is never removed, and only its transcriber corrects it",
      only_own_entries,
    )
    proved require kept_own_entries

    parish_exists =
      entries.all_new_values(before.entries, row => row.entry.parish, id => parishes.has(id))
    tx.guard_rule("an entry's parish exists", parish_exists)

    no_new_copies = entries.all_changes(before.entries, (_, old_row, new_row) => {
      fingerprint = new_row?.entry.fingerprint() else return true
      old_row?.entry.fingerprint() == fingerprint
        or entries.count_by(it => it.fingerprint, fingerprint) == 1
    })

    tx.guard_rule("no entry is posted as, or corrected into, a copy of another", no_new_copies)

    tx.guard_rule(
      "a member transcribes at most 100,000 entries",
      entries.count_by(it => it.transcriber, tx.user_id) <= 100_000,
      message: "You have transcribed too many entries.",
    )

    only_own_ancestors = ancestors.all_changes(before.ancestors, ((owner, _), _, new_row) => {
      owner == tx.user_id and (new_row is none or new_row?.owner == owner)
    })

    kept_own_ancestors =
      tx.keeps_rule("only its researcher changes a wanted ancestor", only_own_ancestors)
    proved require kept_own_ancestors

    tx.guard_rule(
      "a member wants at most 200 ancestors",
      ancestors.count_under(tx.user_id) <= 200,
      message: "You have too many wanted ancestors.",
    )

    only_own_decisions =
      decisions.all_changes(before.decisions, ((owner, _, _), _, _) => owner == tx.user_id)

    // Anyone may give an old rejection its wording, since the server does that as it starts.
    only_own_wordings = rejected_wordings.all_changes(
      before.rejected_wordings,
      ((owner, id, entry_id, _), _, _) => {
        owner == tx.user_id or before.lacks_wording((owner, id, entry_id))
      },
    )

    kept_own_decisions = tx.keeps_rule(
      "only its researcher decides about a lead",
      only_own_decisions and only_own_wordings,
    )
    proved require kept_own_decisions

    // A leftover acceptance would go on introducing its researcher.
    ancestor_is_wanted = decisions.all_changes(before.decisions, ((owner, id, _), _, later) => {
      later is none or ancestors.has((owner, id))
    })

    no_decisions_left = ancestors.all_changes(before.ancestors, (key, _, later) => {
      later is not none
        or (decisions.count_under(key) == 0 and rejected_wordings.count_under(key) == 0)
    })

    kept_wanted = tx.keeps_rule(
      "a decision is about an ancestor who is still wanted",
      ancestor_is_wanted and no_decisions_left,
    )
    proved require kept_wanted

    stays_rejected = decisions.all_changes(before.decisions, ((owner, id, _), earlier, later) => {
      earlier != :rejected or later == :rejected or not ancestors.has((owner, id))
    })

    wording_stays = rejected_wordings.all_changes(
      before.rejected_wordings,
      ((owner, id, _, _), earlier, _) => { earlier is none or not ancestors.has((owner, id)) },
    )

    kept_rejected = tx.keeps_rule(
      "a rejected lead stays rejected while its ancestor is wanted",
      stays_rejected and wording_stays,
    )
    proved require kept_rejected

    has_wording = decisions.all_changes(before.decisions, ((owner, id, entry_id), _, later) => {
      later != :rejected
        or (entries.get(entry_id) is some(row)
          and after.has_wording((owner, id, entry_id), row.entry.fingerprint()))
    })

    // Any other row would hide leads that nobody has decided about.
    is_its_wording = rejected_wordings.all_changes(before.rejected_wordings, (key, _, later) => {
      (owner, id, entry_id, _) = key
      later is none
        or (decisions.get((owner, id, entry_id)) == :rejected
          and entries.get(entry_id)?.entry.fingerprint() == later?.fingerprint)
    })

    kept_wording = tx.keeps_rule(
      "a rejection keeps what its entry says then, and nothing else",
      has_wording and is_its_wording,
    )
    proved require kept_wording

    tx.guard_rule(
      "a member keeps at most 20,000 decisions",
      decisions.count_under(tx.user_id) <= 20_000
        and rejected_wordings.count_under(tx.user_id) <= 20_000,
      message: "You have decided about too many leads. Delete an ancestor whom you have found.",
    )

    // A correction could make someone's accepted dates clash.
    accepted_are_fixed = entries.all_changes(before.entries, (id, earlier, _) => {
      earlier is none or not after.is_accepted(id)
    })

    kept_accepted = tx.keeps_rule("an entry doesn't change while it's accepted", accepted_are_fixed)
    proved require kept_accepted

    // Only a revision or an acceptance adds dates.
    viewer = access.writer_for(tx)
    revisions_fit = ancestors.all_changes(before.ancestors, ((_, id), _, later) => {
      later is none or known_dates.are_possible(after, viewer, id)
    })

    acceptances_fit = decisions.all_changes(before.decisions, ((_, id, _), _, later) => {
      later is not some(:accepted(_)) or known_dates.are_possible(after, viewer, id)
    })

    kept_dates = tx.keeps_rule(
      "an ancestor's own and accepted dates fit one life",
      revisions_fit and acceptances_fit,
    )
    proved require kept_dates

    few_accepted = decisions.all_changes(before.decisions, ((owner, id, _), _, _) => {
      decisions.count_by(it => it.ancestor, (owner, id)) <= 50
    })

    tx.guard_rule(
      "an ancestor has at most 50 accepted entries",
      few_accepted,
      message: "You have accepted too many entries for this ancestor.",
    )

    only_own_contact = contacts.all_changes(before.contacts, (owner, _, new_row) => {
      owner == tx.user_id and (new_row is none or new_row?.owner == owner)
    })

    kept_own_contact = tx.keeps_rule("only its owner changes a contact", only_own_contact)
    proved require kept_own_contact

    // The rules above look only at the rows that changed, and this shows that they miss nothing.
    if not tx.skips_proof {
      proved require if known_dates.are_all_possible(before) { known_dates.are_all_possible(after) }
    }
  }
}
