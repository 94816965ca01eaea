// The indexes of the entries. They find the entries that give a name, and count them by parish.
part of state

import ./entry { OwnName }
import ./people { Field }

// ## The keys

// What an entry is found by: the key of a name that it gives, which name that is, and whose.
pub data NameKey is Ordered { kind: Text, key: Text, role: Text }

pub fn NameKey.of(field: Field, key: Str, role: Role) -> NameKey {
  NameKey { kind: field.name, key, role: role.name }
}

// The forename of someone whose surname is blank or borrowed.
pub fn NameKey.without_surname(key: Str, role: Role) -> NameKey {
  NameKey { kind: "forename alone", key, role: role.name }
}

pub fn NameKey.is_for(self, role: Role) -> Bool { @role == role.name }

// Whether the entry has to be in the index under this key.
pub spec fn NameKey.finds(self, entry: Entry) -> Bool {
  opaque
  any name: OwnName {
    entry.gives(name)
      and (self == NameKey.of(name.field, name.key, name.role)
        or (not name.has_surname and self == NameKey.without_surname(name.key, name.role)))
  }
}

pub data EntryIndexes {
  transcriber: store.Index<Text>,
  parish: store.Index<Text>,

  // This can't be unique, since saved entries come to share a fingerprint when more texts are read
  // as blank. `State.rules` keeps new copies out.
  fingerprint: store.Index<Fingerprint>,

  name: store.Index<NameKey>,

  // By parish, field and key. This and the next leave out relatives.
  local_name: store.Index<(Text, Text, Text)>,

  // By parish and field, for an entry that gives any name in that field.
  local_field: store.Index<(Text, Text)>,
}

pub EntryIndexes is store.Indexes<Text, EntryRow> {
  fn add_keys(edit self, _id: Text, row: EntryRow) {
    // A panic here would stop the server from starting.
    claim never panics
    claim terminates

    claim every key: NameKey {
      if key.finds(row.entry) { @name.has(key) }
    }

    // Names are counted by these two, so they have no keys but the entry's.
    claim every key: (Text, Text, Text) {
      @local_name.has(key)
        == ((old @local_name).has(key)
          or row.entry.own_names().any(
            name => not name.role.is_relative()
              and key == (row.entry.parish, name.field.name, name.key)
          ))
    }

    claim every key: (Text, Text) {
      @local_field.has(key)
        == ((old @local_field).has(key)
          or row.entry.own_names().any(
            name => not name.role.is_relative() and key == (row.entry.parish, name.field.name)
          ))
    }

    @transcriber.add(row.transcriber)
    @parish.add(row.entry.parish)
    @fingerprint.add(row.entry.fingerprint())
    names = row.entry.own_names()
    for at, name in names {
      invariant every it in names[..at] {
        @name.has(NameKey.of(it.field, it.key, it.role))
          and (it.has_surname or @name.has(NameKey.without_surname(it.key, it.role)))
      }

      invariant every key: (Text, Text, Text) {
        @local_name.has(key)
          == ((old @local_name).has(key)
            or names[..at].any(
              it => not it.role.is_relative() and key == (row.entry.parish, it.field.name, it.key)
            ))
      }

      invariant every key: (Text, Text) {
        @local_field.has(key)
          == ((old @local_field).has(key)
            or names[..at].any(
              it => not it.role.is_relative() and key == (row.entry.parish, it.field.name)
            ))
      }

      @name.add(NameKey.of(name.field, name.key, name.role))
      if not name.has_surname { @name.add(NameKey.without_surname(name.key, name.role)) }

      if name.role.is_relative() { continue }
      @local_name.add((row.entry.parish, name.field.name, name.key))
      @local_field.add((row.entry.parish, name.field.name))
    }
  }
}

// ## Finding entries

pub fn State.ids_under(self, key: NameKey) -> List<Text> {
  claim every id: Text {
    if @entries.row(id) is some(row) and key.finds(row.entry) { result.has(id) }
  }

  @entries.all_with_key(it => it.name, key).keys()
}

pub spec fn State.is_under(self, key: NameKey, id: Text) -> Bool {
  @entries.row(id) is some(row) and key.finds(row.entry)
}

// Some of the entries' ids, which rise with time.
pub type Ids = all | through(Str) | before(Str)

pub spec fn Ids.has(self, id: Text) -> Bool {
  match self {
    :all => true
    :through(last) => id <= last
    :before(end) => id < end
  }
}

// The id of the newest entry under the key, of those in `among`.
pub fn State.newest_under(self, key: NameKey, among: Ids) -> Text? {
  claim if result is some(newest) { among.has(newest) }
  claim every id: Text {
    if @is_under(key, id) and among.has(id) { result is some(newest) and id <= newest }
  }

  var rows = @entries.all_with_key(it => it.name, key).reversed()
  prove every id: Text {
    if @is_under(key, id) { rows.rows_left().has(id) }
  }

  spec named = rows.rows_left()
  match among {
    :all => {}
    :through(last) => rows = rows.through(last)
    :before(end) => rows = rows.before(end)
  }

  prove every id: Text {
    if named.has(id) and among.has(id) { rows.rows_left().has(id) }
  }

  rows.next()?.key()
}

// ## Counting names

// The entries of a parish that are about someone with this name, or with any if `key` is none.
pub spec fn State.entries_naming(
  self,
  parish_id: Str,
  field: Field,
  key: Str?,
) -> SpecMap<Text, EntryRow> {
  match key {
    some(name) => @entries.rows_with(it => it.local_name, (parish_id, field.name, name))
    none => @entries.rows_with(it => it.local_field, (parish_id, field.name))
  }
}

pub fn State.count_naming(self, parish_id: Str, field: Field, key: Str?) -> Int {
  claim result == min(@entries_naming(parish_id, field, key).size(), 1 << 50)

  // The index leaves no entry out, and counts no other.
  claim every id: Text {
    @entries_naming(parish_id, field, key).has(id)
      == (@entries.row(id) is some(row)
        and row.entry.parish == parish_id
        and row.entry.own_names().any(
          name => not name.role.is_relative()
            and name.field == field
            and (key is none or key == name.key)
        ))
  }

  match key {
    some(name) => @entries.count_by(it => it.local_name, (parish_id, field.name, name))
    none => @entries.count_by(it => it.local_field, (parish_id, field.name))
  }
}
