// A rejection keeps its entry's wording, which is what the entry said at the time. That hides any
// entry that says the same, even once the rejected one has been corrected.
part of state

// The researcher, the ancestor and the entry. The last part only keeps that entry's wordings apart,
// since an older row has an older kind of fingerprint there.
pub type WordingKey = (Text, Text, Text, Fingerprint)

// Leads are matched by the fingerprint, which is too slow to work out whenever a row is indexed or
// removed. The entry is kept since a correction erases it, and it's needed whenever what counts as
// the same changes.
pub data WordingRow { entry: Entry, fingerprint: Fingerprint }

pub fn WordingRow.of(take entry: Entry) -> WordingRow {
  WordingRow { fingerprint: entry.fingerprint(), entry }
}

pub WordingRow is store.Row {
  version = 2
  fn upgrade(take old: WordingRowV1) -> WordingRow { WordingRow.of(take old.entry) }
}

data WordingRowV1 { entry: Entry }
pub WordingRowV1 is store.Row

pub data WordingIndexes {
  // By researcher and ancestor.
  fingerprint: store.Index<(Text, Text, Fingerprint)>,

  // By researcher, ancestor and entry.
  lead: store.Index<(Text, Text, Text, Fingerprint)>,
}

pub WordingIndexes is store.Indexes<WordingKey, WordingRow> {
  fn add_keys(edit self, key: WordingKey, row: WordingRow) {
    (researcher, ancestor_id, entry_id, _) = key
    @fingerprint.add((researcher, ancestor_id, row.fingerprint))
    @lead.add((researcher, ancestor_id, entry_id, row.fingerprint))
  }
}

// Rejects the entry for good, along with whatever says what it says now.
pub fn State.reject(edit self, researcher: Str, ancestor_id: Str, entry_id: Str) {
  require @entries.has(entry_id)

  claim @decisions.row((researcher, ancestor_id, entry_id)) == :rejected
  claim @entries.row(entry_id) is some(row)
    and @was_rejected_as((researcher, ancestor_id, entry_id), row.entry.fingerprint())

  @decisions.put((researcher, ancestor_id, entry_id), :rejected)
  @keep_wording(researcher, ancestor_id, entry_id)
}

pub fn State.keep_wording(edit self, researcher: Str, ancestor_id: Str, entry_id: Str) {
  row = WordingRow.of(@entry(entry_id).entry)
  if @has_wording((researcher, ancestor_id, entry_id), row.fingerprint) { return }

  key = (researcher, ancestor_id, entry_id, row.fingerprint)
  @rejected_wordings.insert(key, row)
  prove @has_fingerprint(key, key.3)
}

spec fn State.has_fingerprint(self, key: WordingKey, fingerprint: Fingerprint) -> Bool {
  @rejected_wordings.row(key) is some(row) and identical(row.fingerprint, fingerprint)
}

// Whether the entry was rejected for the ancestor while it had this fingerprint.
pub spec fn State.was_rejected_as(
  self,
  lead: (Text, Text, Text),
  fingerprint: Fingerprint,
) -> Bool {
  any key: WordingKey {
    key.0 == lead.0 and key.1 == lead.1 and key.2 == lead.2 and @has_fingerprint(key, fingerprint)
  }
}

fn State.has_wording(self, lead: (Text, Text, Text), fingerprint: Fingerprint) -> Bool {
  claim result == @was_rejected_as(lead, fingerprint)

  @rejected_wordings.count_by(it => it.lead, (lead.0, lead.1, lead.2, fingerprint)) > 0
}

// Whether it's a rejection that was saved before their wordings were kept.
pub fn State.lacks_wording(self, lead: (Text, Text, Text)) -> Bool {
  @decisions.get(lead) == :rejected and @rejected_wordings.count_under(lead) == 0
}

// Whether some entry said the same as this one when it was rejected for the ancestor.
pub spec fn State.repeats_a_rejection(
  self,
  researcher: Str,
  ancestor_id: Str,
  entry: Entry,
) -> Bool {
  fingerprint = entry.fingerprint()
  any key: WordingKey {
    key.0 == researcher and key.1 == ancestor_id and @has_fingerprint(key, fingerprint)
  }
}

pub fn State.has_rejected_wording(self, researcher: Str, ancestor_id: Str, entry: Entry) -> Bool {
  claim result == @repeats_a_rejection(researcher, ancestor_id, entry)

  // This saves making a fingerprint, which is slow.
  if @rejected_wordings.count_under((researcher, ancestor_id)) == 0 { return false }

  key = (researcher, ancestor_id, entry.fingerprint())
  @rejected_wordings.count_by(it => it.fingerprint, key) > 0
}
