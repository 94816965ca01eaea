// What each researcher has decided about their leads.
part of state

// An acceptance says which of the entry's people is the ancestor.
pub type Decision = rejected | accepted(Role)

// Names a decision, whether or not it has been made.
pub data DecisionKey { researcher: Text, ancestor_id: Text, entry_id: Text }

// A DecisionKey as its table has it. Only a tuple lets rows be found by their first parts, such as
// all of one ancestor's.
pub type StoredDecisionKey = (Text, Text, Text)

pub fn DecisionKey.of(stored: StoredDecisionKey) -> DecisionKey {
  (researcher, ancestor_id, entry_id) = stored
  DecisionKey { researcher, ancestor_id, entry_id }
}

pub fn DecisionKey.stored(self) -> StoredDecisionKey { (@researcher, @ancestor_id, @entry_id) }

// These have only the acceptances.
pub data DecisionIndexes { entry: store.Index<Text>, ancestor: store.Index<(Text, Text)> }

pub DecisionIndexes is store.Indexes<StoredDecisionKey, Decision> {
  fn add_keys(edit self, key: StoredDecisionKey, decision: Decision) {
    (researcher, ancestor_id, entry_id) = key
    if decision is :accepted(_) {
      @entry.add(entry_id)
      @ancestor.add((researcher, ancestor_id))
    }
  }
}

pub fn State.is_accepted(self, entry_id: Str) -> Bool {
  claim every researcher: Text, ancestor_id: Text {
    if @decisions.row((researcher, ancestor_id, entry_id)) is some(:accepted(_)) { result }
  }

  @decisions.count_by(it => it.entry, entry_id) > 0
}

pub data Acceptance { entry_id: Text, role: Role }

pub fn State.acceptances(self, researcher: Str, ancestor_id: Str) -> List<Acceptance> {
  claim every one in result {
    @decisions.row((researcher, ancestor_id, one.entry_id)) == some(:accepted(one.role))
  }

  claim every entry_id: Text {
    if @decisions.row((researcher, ancestor_id, entry_id)) is some(:accepted(role)) {
      any one in result { one.entry_id == entry_id and one.role == role }
    }
  }

  rows = @decisions.all_with_key(it => it.ancestor, (researcher, ancestor_id)).to_list()
  rows.map((((_, _, entry_id), decision)) => {
    :accepted(role) = decision else panic("the index has only acceptances")
    Acceptance { entry_id, role }
  })
}
