// The dates that a researcher has given and accepted for a wanted ancestor, as they're stored.
import server/private_rows
import ./access { Viewer }
import ./ancestor { Ancestor }
import ./dates { Leeway }
import ./entry { Entry, Role }
import ./state { State, StoredDecisionKey }
import ./timeline { Life, Timeline, is_lifelike, is_part_of }

// Names a wanted ancestor in claims.
pub data AncestorKey { researcher: Text, id: Text }

pub fn AncestorKey.of(viewer: Viewer, id: Str) -> AncestorKey {
  AncestorKey { researcher: viewer.member_id(), id }
}

// Whether the life has the researcher's own dates for the ancestor, and those of every entry that
// they've accepted for them, read with the ancestor's leeway.
pub spec fn fits(life: Life, state: State, key: AncestorKey) -> Bool {
  ancestor = stored_ancestor(state, key) else return false
  is_lifelike(life)
    and (every event in ancestor.events() { is_part_of(event, life) })
    and has_accepted_dates(life, state, key, ancestor.leeway())
}

spec fn stored_ancestor(state: State, key: AncestorKey) -> Ancestor? {
  stored = try state.ancestors.row((key.researcher, key.id))
  stored.read(private_rows.read_as(key.researcher))
}

spec fn has_accepted_dates(life: Life, state: State, key: AncestorKey, leeway: Leeway) -> Bool {
  every decided: StoredDecisionKey {
    (researcher, ancestor_id, entry_id) = decided
    if researcher == key.researcher
        and ancestor_id == key.id
        and state.decisions.row(decided) is some(:accepted(role)) {
      state.entries.row(entry_id) is some(row) and is_part_of(row.entry.event(role, leeway), life)
    }
  }
}

// Whether it's one of the viewer's ancestors, and all of their dates can belong to one life.
pub fn are_possible(state: State, viewer: Viewer, ancestor_id: Str) -> Bool {
  claim result == any life: Life { fits(life, state, AncestorKey.of(viewer, ancestor_id)) }

  ancestor = access.ancestor(state, viewer, ancestor_id) catch _ { return false }  // a 404
  accepted = state.acceptances(viewer.member_id(), ancestor_id)
  if not accepted.all(one => state.entries.has(one.entry_id)) { return false }
  events = accepted.map(one => state.entry(one.entry_id).entry.event(one.role, ancestor.leeway()))
  Timeline.of(ancestor.events() + events).bounds() is not none
}

// Whether the life is the ancestor's, with this entry too.
spec fn fits_with(life: Life, state: State, key: AncestorKey, other: Entry, role: Role) -> Bool {
  fits(life, state, key)
    and stored_ancestor(state, key) is some(wanted)
    and is_part_of(other.event(role, wanted.leeway()), life)
}

// An entry that was possible still is, though the accepted ages are read anew as well.
pub proof fn raising_the_leeway_rules_nothing_out(
  before: State,
  after: State,
  key: AncestorKey,
  other: Entry,
  role: Role,
  life: Life,
) {
  require identical(after.entries, before.entries) and identical(after.decisions, before.decisions)
  require stored_ancestor(before, key) is some(was)
    and stored_ancestor(after, key) is some(now)
    and now == Ancestor { ..was, age_leeway: now.age_leeway }
    and now.leeway() >= was.leeway()

  claim if fits_with(life, before, key, other, role) { fits_with(life, after, key, other, role) }

  if stored_ancestor(before, key) is some(was) and stored_ancestor(after, key) is some(now) {
    prove every one: Entry, as_whom: Role {
      if is_part_of(one.event(as_whom, was.leeway()), life) {
        is_part_of(one.event(as_whom, now.leeway()), life)
      }
    } by {
      entry.more_leeway_is_vaguer(one, as_whom, was.leeway(), now.leeway(), life)
    }
  }
}

// `State.rules` shows that every change keeps this true.
pub spec fn are_all_possible(state: State) -> Bool {
  every key: AncestorKey {
    if state.ancestors.row((key.researcher, key.id)) is not none {
      any life: Life { fits(life, state, key) }
    }
  }
}

pub proof fn a_new_server_has_possible_dates() { claim are_all_possible(State {}) }
