// Counts names in and around a parish. One request meets the same parishes and names many times, so
// the counts are remembered.
import ./effort
import ./people { Field }
import ./rarity { Share }
import ./scoring { Agreement }
import ./state { State }

// How many entries of the parish and its neighbors give this name, or any if `key` is none.
pub spec fn local_count(state: State, parish_id: Text, field: Field, key: Text?) -> Int {
  parish_count(state, parish_id, field, key)
    + state.neighbors_of(parish_id).sum(id => parish_count(state, id, field, key))
}

// The store counts no higher than this.
spec fn parish_count(state: State, parish_id: Text, field: Field, key: Text?) -> Int {
  min(state.entries_naming(parish_id, field, key).size(), 1 << 50)
}

// A count that didn't fit a Size would panic in `Census.count`, so the limits here hide nothing.
pub spec fn local_share(state: State, parish_id: Text, field: Field, key: Text) -> Share {
  Share {
    bearers: local_count(state, parish_id, field, key).clamp(0, Size.largest()),
    total: local_count(state, parish_id, field, none).clamp(0, Size.largest()),
  }
}

pub spec fn local_shares(
  state: State,
  parish_id: Text,
  field: Field,
  names: [Agreement],
) -> [Share] {
  names.map(name => local_share(state, parish_id, field, name.found.key))
}

// Every remembered count is proved to be the one in `state`. `effort` is what counting has cost.
pub type Census {
  pub readonly state: read State,
  neighbors: Map<Text, List<Text>> = Map(),
  counts: Map<(Text, Field, Text?), Size> = Map(),
  parish_counts: Map<(Field, Text?), Map<Text, Int>> = Map(),
  pub readonly effort: Size = 0,
}
  claim every id, near in @neighbors { near == @state.neighbors_of(id) }
  claim every name, count in @counts { count == local_count(@state, name.0, name.1, name.2) }
  claim every name, counts in @parish_counts { are_right(counts, @state, name.0, name.1) }

spec fn are_right(counts: Map<Text, Int>, state: State, field: Field, key: Text?) -> Bool {
  every id, count in counts { count == parish_count(state, id, field, key) }
}

pub fn Census.new(state: State) -> Census { Census { state } }

pub fn Census.shares(edit self, parish_id: Str, field: Field, names: [Agreement]) -> List<Share> {
  claim result == local_shares(@state, parish_id, field, names)

  names.map(name => @share(parish_id, field, name.found.key))
}

fn Census.share(edit self, parish_id: Str, field: Field, key: Str) -> Share {
  claim result.bearers == local_count(@state, parish_id, field, key)
  claim result.total == local_count(@state, parish_id, field, none)

  Share { bearers: @count(parish_id, field, key), total: @count(parish_id, field, none) }
}

fn Census.count(edit self, parish_id: Str, field: Field, key: Str?) -> Size {
  claim result == local_count(@state, parish_id, field, key)

  if @counts.get((parish_id, field, key)) is some(count) { return count }

  near = @neighbors.get_or_insert_by(parish_id, () => @state.neighbors_of(parish_id))
  edit known = @parish_counts.get_or_insert((field, key), Map())
  known_before = known.size
  var count = count_in(edit known, @state, parish_id, field, key)
  for at, id in near {
    invariant count
      == parish_count(@state, parish_id, field, key)
        + near[..at].sum(done => parish_count(@state, done, field, key))

    count += count_in(edit known, @state, id, field, key)
  }

  @effort += near.size + effort.per_stored_count * (known.size - known_before)
  @counts[(parish_id, field, key)] = count
  count
}

// One parish's own count, which is needed again for each of its neighbors.
fn count_in(
  edit known: Map<Text, Int>,
  state: State,
  parish_id: Str,
  field: Field,
  key: Str?,
) -> Int {
  proved require are_right(known, state, field, key)

  claim result == parish_count(state, parish_id, field, key) and are_right(known, state, field, key)

  known.get_or_insert_by(parish_id, () => state.count_naming(parish_id, field, key))
}
