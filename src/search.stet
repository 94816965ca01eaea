// Finds a wanted ancestor's leads. They're never stored, but worked out when they're asked for, so
// that they always reflect the latest entries, dates and decisions.
import ./access { Viewer }
import ./ancestor { Ancestor }
import ./census { Census, local_share, local_shares }
import ./entry { Entry, Role }
import ./known_dates { AncestorKey, fits }
import ./profile { Profile }
import ./scoring { Shares, Verdict }
import ./state { Acceptance, NameKey, State }
import ./timeline { Life, is_part_of }
import ./rarity

// The fields are read-only, so every lead comes from `Search.lead`.
pub type Lead {
  pub readonly ancestor_id: Text,
  pub readonly entry_id: Text,
  pub readonly role: Role,
  pub readonly verdict: Verdict,
}

// One ancestor's search, as it stands in one State.
pub type Search {
  pub readonly researcher: Text,
  pub readonly ancestor_id: Text,
  pub readonly ancestor: Ancestor,
  pub readonly accepted: List<Acceptance>,
  pub readonly profile: Profile,
  nearby: Set<Text>,
}

// Fails with 404 unless it's the viewer's ancestor.
pub fn Search.new(state: State, viewer: Viewer, ancestor_id: Str) -> Search {
  claim if succeeds {
    result.researcher == viewer.member_id() and result.ancestor_id == ancestor_id
  }

  // It has all of the dates that the researcher has given and accepted, and no others.
  claim if succeeds {
    every life: Life {
      result.profile.timeline.admits(life) == fits(life, state, AncestorKey.of(viewer, ancestor_id))
    }
  }

  ancestor = access.ancestor(state, viewer, ancestor_id)
  accepted = state.acceptances(viewer.member_id(), ancestor_id)
  sightings = accepted.map(one => state.entry(one.entry_id).entry.sighting(one.role))
  profile = Profile.of(ancestor, sightings)
  nearby = Set.of(profile.parishes.flat_map(id => state.neighbors_of(id)))
  Search { researcher: viewer.member_id(), ancestor_id, ancestor, accepted, profile, nearby }
}

// The score of one of the entry's people, if the names are counted afresh in this State.
spec fn Search.score(self, state: State, entry: Entry, role: Role) -> Int? {
  found = try scoring.compare(@profile, entry.sighting(role), @nearby)
  found.score(
    local_shares(state, entry.parish, :surname, found.surnames),
    local_shares(state, entry.parish, :forename, found.forenames),
  )
}

fn Search.weigh(self, edit census: Census, entry: Entry, role: Role) -> Verdict? {
  claim result?.score == @score(census.state, entry, role)

  // A surname that agrees earns the points of its real share, or four fifths in another spelling.
  claim if result is some(verdict) and entry.subject(role).words(:surname) is [surname] {
    wanted = scoring.wanted_surnames(@profile, entry.sighting(role))
    full = rarity.surname_points(local_share(census.state, entry.parish, :surname, surname.key))
    verdict.points_on(:field(:surname))
      == if not scoring.has_agreement(wanted, [surname]) {
        0
      } else if scoring.has_spelling(wanted, surname) {
        full
      } else {
        full * 4 / 5
      }
  }

  // A blank field gives no points and takes none away.
  claim if result is some(verdict) {
    every reason in verdict.reasons {
      scoring.is_filled_in(reason.about, @profile, entry.sighting(role))
    }
  }

  // `compare` tests this too, but most entries fail it, and it's much cheaper than the rest.
  if not scoring.is_possible(@profile, entry.event(role)) { return none }

  found = try scoring.compare(@profile, entry.sighting(role), @nearby)
  shares = Shares {
    surnames: census.shares(entry.parish, :surname, found.surnames),
    forenames: census.shares(entry.parish, :forename, found.forenames),
  }

  found.verdict(shares)
}

// Weighs one entry that hasn't been decided, however low it scores. In a marriage, the lead is
// whichever spouse fits better.
pub fn Search.lead(self, state: State, edit census: Census, entry_id: Str, entry: Entry) -> Lead? {
  // A rejected entry is never a lead, and nor is one that the known dates rule out.
  claim if result is some(lead) {
    lead.entry_id == entry_id
      and lead.ancestor_id == @ancestor_id
      and state.decisions.row((@researcher, @ancestor_id, entry_id)) != :rejected
      and any life: Life {
        @profile.timeline.admits(life) and is_part_of(entry.event(lead.role), life)
      }
  }

  if state.decisions.has((@researcher, @ancestor_id, entry_id)) { return none }

  var best: Lead? = none
  for role in entry.roles() {
    verdict = @weigh(edit census, entry, role) else continue
    if best is some(other) and other.verdict.score >= verdict.score { continue }
    best = Lead { ancestor_id: @ancestor_id, entry_id, role, verdict }
  }

  best
}

// Every entry that `compare` would accept is in the index under one of these. A forename can only
// make a lead by itself where the surname is blank, on one side or the other.
fn Search.index_keys(self) -> List<NameKey> {
  has_surname = not @profile.known(:surname).is_empty()
  @profile.name_keys().map(((field, key)) => {
    if field is :forename and has_surname {
      NameKey.without_surname(key)
    } else {
      NameKey.of(field, key)
    }
  })
}

// Passes `visit` each lead that scores enough, once.
fn Search.each_lead(self, state: State, min_score: Int, visit: fn(take Lead)) {
  var seen = Set<Text>(), census = Census(state)
  for key in @index_keys() {
    for row in state.entries.all_with_key(it => it.name, key) {
      if not seen.add(row.key()) { continue }
      lead = @lead(state, edit census, row.key(), row.value().entry) else continue
      if lead.verdict.score >= min_score { visit(lead) }
    }
  }
}

pub data BestLeads { leads: List<Lead>, total: Int }

// The leads that score highest. Of two that tie, the entry that was posted earlier comes first.
pub fn Search.best_leads(self, state: State, min_score: Int, limit: Size) -> BestLeads {
  var leads = List<Lead>(), total = 0
  @each_lead(state, min_score, lead => {
    total += 1
    leads.push(lead)
    if leads.size > 2 * limit { keep_best(edit leads, limit) }
  })

  keep_best(edit leads, limit)
  BestLeads { leads, total }
}

fn keep_best(edit leads: List<Lead>, limit: Size) {
  leads.sort_by(lead => (-lead.verdict.score, lead.entry_id[..]))
  leads.truncate(limit)
}

// ## The inbox

// A lead's place in the inbox. Ids rise with time, and the inbox lists the highest place first.
pub data Place is Ordered { entry_id: Text, ancestor_id: Text }

pub fn Lead.place(self) -> Place { Place { entry_id: @entry_id, ancestor_id: @ancestor_id } }

// The first `limit` leads below the place `after`, for all of the viewer's ancestors.
pub fn inbox(
  state: State,
  viewer: Viewer,
  min_score: Int,
  after: Place?,
  limit: Size,
) -> List<Lead> {
  var leads = List<Lead>(), census = Census(state)
  for (_, ancestor_id) in state.ancestors.all().under(viewer.member_id()).keys() {
    search = Search(state, viewer, ancestor_id)
    for key in search.index_keys() {
      var rows = state.entries.all_with_key(it => it.name, key).reversed()
      if after is some(start) { rows = rows.through(start.entry_id) }

      for row in take rows {
        place = Place { entry_id: row.key(), ancestor_id }
        if after is some(start) and place >= start { continue }

        // The rest of this walk is older still, so none of it would get onto a full page.
        at = leads.partition_point(lead => lead.place() > place)
        if at == limit { break }
        if leads.get(at)?.place() == place { continue }  // It was found by another name.

        lead = search.lead(state, edit census, place.entry_id, row.value().entry) else continue
        if lead.verdict.score < min_score { continue }
        leads.insert(at, lead)
        leads.truncate(limit)
      }
    }
  }

  leads
}
