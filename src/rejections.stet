// A rejection keeps its entry's wording, which is what the entry said at the time. That hides any
// entry that says the same, even once the rejected one has been corrected.
part of state

// ## The saved wordings

// The three parts of a DecisionKey, and a fingerprint. That last part only keeps that entry's
// wordings apart, since an older row has an older kind of fingerprint there.
pub type WordingKey = (Text, Text, Text, Fingerprint)

// Leads are matched by the fingerprint, which is too slow to work out whenever a row is indexed or
// removed. The entry is kept since a correction erases it, and it's needed whenever what counts as
// the same changes.
pub data WordingRow { entry: Entry, fingerprint: Fingerprint }

pub fn WordingRow.of(take entry: Entry) -> WordingRow {
  WordingRow { fingerprint: entry.fingerprint(), entry }
}

pub WordingRow is store.Row {
  version = 2
  fn upgrade(take old: WordingRowV1) -> WordingRow { WordingRow.of(take old.entry) }
}

data WordingRowV1 { entry: Entry }
pub WordingRowV1 is store.Row

pub data WordingIndexes {
  // By researcher and ancestor.
  fingerprint: store.Index<(Text, Text, Fingerprint)>,

  // By researcher, ancestor and entry.
  lead: store.Index<(Text, Text, Text, Fingerprint)>,
}

pub WordingIndexes is store.Indexes<WordingKey, WordingRow> {
  fn add_keys(edit self, key: WordingKey, row: WordingRow) {
    (researcher, ancestor_id, entry_id, _) = key
    @fingerprint.add((researcher, ancestor_id, row.fingerprint))
    @lead.add((researcher, ancestor_id, entry_id, row.fingerprint))
  }
}

// ## Rejecting

// Rejects the entry for good, along with whatever says what it says now.
pub fn State.reject(edit self, key: DecisionKey) {
  require @entries.has(key.entry_id)

  claim @decisions.row(key.stored()) == :rejected
  claim @entries.row(key.entry_id) is some(row)
    and @spec_was_rejected_as(key, row.entry.fingerprint())

  @decisions.put(key.stored(), :rejected)
  @keep_wording(key)
}

// Saves what the entry says now, unless it was rejected in those words before.
pub fn State.keep_wording(edit self, key: DecisionKey) {
  row = WordingRow.of(@entry(key.entry_id).entry)
  fingerprint = copy row.fingerprint
  if @was_rejected_as(key, fingerprint) { return }

  wording = (key.researcher, key.ancestor_id, key.entry_id, fingerprint)
  @rejected_wordings.insert(wording, row)
  prove @row_has_fingerprint(wording, fingerprint)
}

// Whether it's a rejection that was saved by a release that kept no wordings.
pub fn State.rejection_predates_wordings(self, key: DecisionKey) -> Bool {
  @decisions.get(key.stored()) == :rejected and @rejected_wordings.count_under(key.stored()) == 0
}

// ## What has been rejected
//
// These two answer from an index. Each is proved to agree with its `spec_` twin below, which looks
// at every row.

// Whether this very entry was rejected for the ancestor while it had this fingerprint.
fn State.was_rejected_as(self, key: DecisionKey, fingerprint: Fingerprint) -> Bool {
  claim result == @spec_was_rejected_as(key, fingerprint)

  wording = (key.researcher, key.ancestor_id, key.entry_id, fingerprint)
  @rejected_wordings.count_by(it => it.lead, wording) > 0
}

// Whether any entry at all said the same as this one when it was rejected for the ancestor.
pub fn State.repeats_a_rejection(self, researcher: Str, ancestor_id: Str, entry: Entry) -> Bool {
  claim result == @spec_repeats_a_rejection(researcher, ancestor_id, entry)

  // This saves making a fingerprint, which is slow.
  if @rejected_wordings.count_under((researcher, ancestor_id)) == 0 { return false }

  key = (researcher, ancestor_id, entry.fingerprint())
  @rejected_wordings.count_by(it => it.fingerprint, key) > 0
}

pub spec fn State.spec_was_rejected_as(self, key: DecisionKey, fingerprint: Fingerprint) -> Bool {
  any wording: WordingKey {
    (researcher, ancestor_id, entry_id, _) = wording
    researcher == key.researcher
      and ancestor_id == key.ancestor_id
      and entry_id == key.entry_id
      and @row_has_fingerprint(wording, fingerprint)
  }
}

pub spec fn State.spec_repeats_a_rejection(
  self,
  researcher: Str,
  ancestor_id: Str,
  entry: Entry,
) -> Bool {
  fingerprint = entry.fingerprint()
  any wording: WordingKey {
    (rejected_by, rejected_for, _, _) = wording
    rejected_by == researcher
      and rejected_for == ancestor_id
      and @row_has_fingerprint(wording, fingerprint)
  }
}

spec fn State.row_has_fingerprint(self, wording: WordingKey, fingerprint: Fingerprint) -> Bool {
  @rejected_wordings.row(wording) is some(row) and identical(row.fingerprint, fingerprint)
}
