// Counts names in and around a parish. One request meets the same parishes and names many times, so
// the counts are remembered, and a Census is good for one State only.
import ./people { Field }
import ./rarity { Share }
import ./state { State }

pub type Census {
  localities: Map<Text, List<Text>> = Map(),
  counts: Map<(Text, Field, Text?), Size> = Map(),
}

pub fn Census.new() -> Census { Census {} }

pub fn Census.share(edit self, state: State, parish_id: Str, field: Field, key: Str) -> Share {
  Share {
    bearers: @count(state, parish_id, field, key),
    total: @count(state, parish_id, field, none),
  }
}

fn Census.count(edit self, state: State, parish_id: Str, field: Field, key: Str?) -> Size {
  if @counts.get((parish_id, field, key)) is some(count) { return count }

  locality =
    @localities.get_or_insert_by(parish_id, () => state.neighbors_of(parish_id) + [parish_id])
  count = locality.sum(id => state.entries_naming(id, field, key))
  @counts[(parish_id, field, key)] = count
  count
}
