// Walks the entries that any of several names find, newest first, and meets each of them once.
import sorted { SortedMap }
import ./state { Ids, NameKey, State }

// Each key waits in `heads` at the newest of its entries that hasn't been met.
pub type Merge { pub readonly state: read State, heads: SortedMap<Text, List<NameKey>> }
  claim @heads.is_valid()

// An entry, and those of the keys that find it.
pub data Found { entry_id: Text, keys: List<NameKey> }

// Whether the walk has yet to go past this id for this key.
pub spec fn Merge.awaits(self, key: NameKey, id: Text) -> Bool {
  any head: Text {
    id <= head and @heads.get(head) is some(keys) and keys.has(key)
  }
}

// Whether all that's left of the walk is older than this id.
pub spec fn Merge.has_passed(self, id: Text) -> Bool {
  every head: Text {
    if @heads.has(head) { head < id }
  }
}

// Leaves out the entries that are newer than `newest`.
pub fn Merge.new(state: State, keys: [NameKey], newest: Text?) -> Merge {
  claim identical(result.state, state)
  claim every key in keys {
    every id: Text {
      if state.is_under(key, id) and (newest is not some(top) or id <= top) {
        result.awaits(key, id)
      }
    }
  }

  var merge = Merge { state, heads: SortedMap.new() }
  among: Ids = if newest is some(top) { :through(top) } else { :all }
  for key in keys {
    if state.newest_under(key, among) is some(id) { merge.wait_at(id, key) }
  }

  merge
}

pub fn Merge.next(edit self) -> Found? {
  claim identical(@state, old @state)

  // No entry is skipped.
  claim every key: NameKey, id: Text {
    if (old self).awaits(key, id) and @state.is_under(key, id) {
      result is some(found)
        and if id == found.entry_id {
          found.keys.has(key)
        } else {
          id < found.entry_id and @awaits(key, id)
        }
    }
  }

  // Each is older than the one before.
  claim if result is some(found) {
    @has_passed(found.entry_id) and every id: Text {
      if (old self).has_passed(id) { found.entry_id < id }
    }
  }

  head = try @heads.pop_last()
  for at, key in head.value {
    invariant every other: NameKey, id: Text {
      if (old self).awaits(other, id) and @state.is_under(other, id) {
        (id < head.key and @awaits(other, id))
          or (id == head.key and head.value.has(other))
          or (id < head.key and head.value[at..].has(other))
      }
    }

    if @state.newest_under(key, :before(head.key)) is some(id) { @wait_at(id, key) }
  }

  Found { entry_id: head.key, keys: head.value }
}

fn Merge.wait_at(edit self, id: Str, key: NameKey) {
  claim identical(@state, old @state)
  claim every other: NameKey, older: Text {
    if (old self).awaits(other, older) or (other == key and older <= id) { @awaits(other, older) }
  }

  claim every newer: Text {
    if (old self).has_passed(newer) and id < newer { @has_passed(newer) }
  }

  var keys = @heads.remove(id) else List<NameKey>()
  keys.push(key)
  _ = @heads.put(id, keys)
}
