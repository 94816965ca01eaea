// The dates that a researcher has given and accepted for a wanted ancestor, as they're stored.
import server/private_rows
import ./access { Viewer }
import ./ancestor { Ancestor }
import ./entry { Role, Sighting }
import ./profile
import ./state { State }
import ./timeline { Life, Timeline, is_lifelike, is_part_of }

// Whether the life has the researcher's own dates for this ancestor, and those of every entry that
// they've accepted for them.
pub spec fn fits(life: Life, state: State, researcher: Str, ancestor_id: Str) -> Bool {
  is_lifelike(life)
    and has_own_dates(life, state, researcher, ancestor_id)
    and has_accepted_dates(life, state, researcher, ancestor_id)
}

spec fn has_own_dates(life: Life, state: State, researcher: Str, ancestor_id: Str) -> Bool {
  stored = state.ancestors.row((researcher, ancestor_id)) else return false
  ancestor = stored.read(private_rows.read_as(researcher)) else return false
  every event in ancestor.events() { is_part_of(event, life) }
}

spec fn has_accepted_dates(life: Life, state: State, researcher: Str, ancestor_id: Str) -> Bool {
  every entry_id: Text {
    if state.decisions.row((researcher, ancestor_id, entry_id)) is some(:accepted(role)) {
      state.entries.row(entry_id) is some(row) and is_part_of(row.entry.event(role), life)
    }
  }
}

// Whether it's one of the viewer's ancestors, and all of their dates can belong to one life.
pub fn are_possible(state: State, viewer: Viewer, ancestor_id: Str) -> Bool {
  claim result == any life: Life { fits(life, state, viewer.member_id(), ancestor_id) }

  ancestor = access.ancestor(state, viewer, ancestor_id) catch _ { return false }
  accepted = state.acceptances(viewer.member_id(), ancestor_id)
  if not accepted.all(one => state.entries.has(one.entry_id)) { return false }
  events = accepted.map(one => state.entry(one.entry_id).entry.event(one.role))
  Timeline.of(ancestor.events() + events).bounds() is not none
}
