// Finds a wanted ancestor's leads. They're never stored, but worked out when they're asked for, so
// that they always reflect the latest entries, dates and decisions.
part inbox, index_proofs

import ./access { Viewer }
import ./ancestor { Ancestor }
import ./census { Census, local_share, local_shares }
import ./dates { Leeway }
import ./entry { Entry, Role }
import ./known_dates { AncestorKey, fits }
import ./profile { Profile }
import ./rarity
import ./scoring { Shares, Verdict }
import ./state { Acceptance, NameKey, State }
import ./timeline { Life, is_part_of }

// The fields are read-only, so every lead comes from `Search.lead`. `leeway` is the ancestor's.
pub type Lead {
  pub readonly ancestor_id: Text,
  pub readonly entry_id: Text,
  pub readonly role: Role,
  pub readonly verdict: Verdict,
  pub readonly leeway: Leeway,
}

// The roles in which to look for an ancestor. `own` leaves out the relatives.
pub type Roles = all | own | just(Role)

fn Roles.has(self, role: Role) -> Bool {
  match self {
    :all => true
    :own => not role.is_relative()
    :just(chosen) => role == chosen
  }
}

// One ancestor's search, as it stands in one State.
pub type Search {
  pub readonly researcher: Text,
  pub readonly ancestor_id: Text,
  pub readonly ancestor: Ancestor,
  pub readonly accepted: List<Acceptance>,
  pub readonly profile: Profile,
  leeway: Leeway,
  nearby: Set<Text>,
  roles: Roles,
}

// Fails with 404 unless it's the viewer's ancestor.
pub fn Search.new(state: State, viewer: Viewer, ancestor_id: Str, roles: Roles = :all) -> Search {
  claim if succeeds {
    result.researcher == viewer.member_id()
      and result.ancestor_id == ancestor_id
      and result.roles == roles
      and result.leeway == access.ancestor(state, viewer, ancestor_id).leeway()
  }

  // It has all of the dates that the researcher has given and accepted, and no others.
  claim if succeeds {
    every life: Life {
      result.profile.timeline.admits(life) == fits(life, state, AncestorKey.of(viewer, ancestor_id))
    }
  }

  claim if succeeds {
    every id: Text {
      result.nearby.has(id)
        == any known in result.profile.parishes { state.neighbors.row((known, id)) is not none }
    }
  }

  ancestor = access.ancestor(state, viewer, ancestor_id)
  accepted = state.acceptances(viewer.member_id(), ancestor_id)
  leeway = ancestor.leeway()
  sightings = accepted.map(one => state.entry(one.entry_id).entry.sighting(one.role, leeway))
  profile = Profile.of(ancestor, sightings)
  nearby = Set.of(profile.parishes.flat_map(id => state.neighbors_of(id)))
  Search {
    researcher: viewer.member_id(),
    ancestor_id,
    ancestor,
    accepted,
    profile,
    leeway,
    nearby,
    roles,
  }
}

// The score of one of the entry's people, if the names are counted afresh in this State.
spec fn Search.score(self, state: State, entry: Entry, role: Role) -> Int? {
  opaque
  if not (entry.has(role) and @roles.has(role)) { return none }

  // This fails only if memory runs out. Asking lets a proof use the claims of `Entry.sighting`.
  if not entry.sighting(role, @leeway) returns _ { return none }

  found = try scoring.compare(@profile, entry.sighting(role, @leeway), @nearby)
  found.score(
    local_shares(state, entry.parish, :surname, found.surnames),
    local_shares(state, entry.parish, :forename, found.forenames),
  )
}

// Whether the known dates leave room for the ancestor in this role.
spec fn Search.allows(self, entry: Entry, role: Role) -> Bool {
  any life: Life {
    @profile.timeline.admits(life) and is_part_of(entry.event(role, @leeway), life)
  }
}

proof fn Search.a_match_is_allowed(self, state: State, entry: Entry, role: Role) {
  claim if @score(state, entry, role) is not none and entry.event(role, @leeway) returns _ {
    @allows(entry, role)
  }
}

fn Search.weigh(self, edit census: Census, entry: Entry, role: Role) -> Verdict? {
  claim if @score(census.state, entry, role) is some(points) { result?.score == points }
  claim if result is some(verdict) {
    @score(census.state, entry, role) == verdict.score and @allows(entry, role)
  }

  // A surname that agrees earns the points of its real share, or four fifths in another spelling.
  // One that differs costs 20 if it's borrowed.
  claim if result is some(verdict)
      and entry.sighting(role, @leeway).person.words(:surname) is [surname] {
    wanted = @profile.wanted_surnames(entry.sighting(role, @leeway))
    full = rarity.surname_points(local_share(census.state, entry.parish, :surname, surname.key))
    scoring.points_on(:field(:surname), verdict.reasons)
      == if not scoring.has_agreement(wanted, [surname]) {
        if entry.sighting(role, @leeway).lender is not none and wanted.size > 0 { -20 } else { 0 }
      } else if scoring.has_spelling(wanted, surname) {
        full
      } else {
        full * 4 / 5
      }
  }

  // A blank field gives no points and takes none away.
  claim if result is some(verdict) {
    every reason in verdict.reasons {
      scoring.is_filled_in(reason.about, @profile, entry.sighting(role, @leeway))
    }
  }

  if not (entry.has(role) and @roles.has(role)) { return none }

  proof @a_match_is_allowed(census.state, entry, role)

  // `compare` tests this too, but most entries fail it, and it's much cheaper than the rest.
  if not scoring.is_possible(@profile, entry.event(role, @leeway)) { return none }

  found = try scoring.compare(@profile, entry.sighting(role, @leeway), @nearby)
  shares = Shares {
    surnames: census.shares(entry.parish, :surname, found.surnames),
    forenames: census.shares(entry.parish, :forename, found.forenames),
  }

  spec sighting = entry.sighting(role, @leeway)
  spec surnames = sighting.person.words(:surname)
  spec wanted = @profile.wanted_surnames(sighting)
  prove scoring.points_on(:field(:surname), found.reasons)
    == scoring.borrowed_points(wanted, surnames, sighting.lender)
  prove (found.surnames.size == 1) == scoring.has_agreement(wanted, surnames)
  prove if found.surnames is [agreeing] and surnames is [surname] {
    agreeing.found == surname
      and (agreeing.known.letters == surname.letters) == scoring.has_spelling(wanted, surname)
      and shares.surnames == [local_share(census.state, entry.parish, :surname, surname.key)]
  }

  found.verdict(shares)
}

// Whether the first role fits at least as well as the second. A tie goes to the earlier.
spec fn is_preferred(role: Role, score: Int, other: Role, other_score: Int) -> Bool {
  score > other_score or (score == other_score and Int(role) <= Int(other))
}

// The best of the roles in `among`.
fn Search.weigh_roles(self, edit census: Census, entry: Entry, among: [Role]) -> (Role, Verdict)? {
  claim identical(census.state, old census.state)
  claim if result is some((role, verdict)) {
    @score(census.state, entry, role) == verdict.score and @allows(entry, role)
  }

  claim every other: Role {
    if among.has(other) and @score(census.state, entry, other) is some(points) {
      result is some((role, verdict)) and is_preferred(role, verdict.score, other, points)
    }
  }

  var best: (Role, Verdict)? = none
  for at, role in Role.all {
    invariant if best is some((chosen, verdict)) {
      Int(chosen) < at
        and @score(census.state, entry, chosen) == verdict.score
        and @allows(entry, chosen)
    }

    invariant every other: Role {
      if Int(other) < at
          and among.has(other)
          and @score(census.state, entry, other) is some(points) {
        best is some((chosen, verdict)) and is_preferred(chosen, verdict.score, other, points)
      }
    }

    if not among.has(role) { continue }
    verdict = @weigh(edit census, entry, role) else continue
    if best is some((_, other)) and other.score >= verdict.score { continue }
    best = (role, verdict)
  }

  best
}

// The score of the lead that a stored entry makes in a role, if it makes one. This is what the two
// lists of leads are proved to follow, and it uses neither the index of names nor any remembered
// count.
spec fn Search.lead_score(self, state: State, entry_id: Text, role: Role) -> Int? {
  opaque
  row = try state.entries.row(entry_id)
  if state.decisions.row((@researcher, @ancestor_id, entry_id)) is not none { return none }
  if state.spec_repeats_a_rejection(@researcher, @ancestor_id, row.entry) { return none }
  @score(state, row.entry, role)
}

spec fn Search.has_best_role(self, state: State, lead: Lead) -> Bool {
  opaque
  every role: Role {
    if @lead_score(state, lead.entry_id, role) is some(points) {
      is_preferred(lead.role, lead.verdict.score, role, points)
    }
  }
}

// Weighs one entry that hasn't been decided. The lead is in whichever role fits best. `among` may
// leave out roles that are known not to reach `min_score`.
pub fn Search.lead(
  self,
  edit census: Census,
  entry_id: Str,
  entry: Entry,
  min_score: Int = Int.min_value(),
  among: [Role] = Role.all,
) -> Lead? {
  proved require every role: Role {
    if @lead_score(census.state, entry_id, role) is some(points) and points >= min_score {
      among.has(role)
    }
  }

  // A rejected entry is never a lead, and nor is one that the known dates rule out.
  claim if result is some(lead) {
    lead.entry_id == entry_id
      and lead.ancestor_id == @ancestor_id
      and census.state.decisions.row((@researcher, @ancestor_id, entry_id)) != :rejected
      and @allows(entry, lead.role)
  }

  // Nor is one that says what a rejected entry said.
  claim result is none
    or not census.state.spec_repeats_a_rejection(@researcher, @ancestor_id, entry)

  spec is_stored = identical((old census.state).entries.row(entry_id)?.entry, some(entry))
  claim if is_stored and result is some(lead) { @may_offer(census.state, lead, min_score) }
  claim every role: Role {
    if is_stored
        and @lead_score(census.state, entry_id, role) is some(points)
        and points >= min_score {
      result is some(lead) and lead.verdict.score >= points
    }
  }

  if census.state.decisions.has((@researcher, @ancestor_id, entry_id)) { return none }

  prove every other: Role {
    if is_stored and @lead_score(census.state, entry_id, other) is some(points) {
      (points < min_score or among.has(other)) and @score(census.state, entry, other) == points
    }
  }

  (role, verdict) = try @weigh_roles(edit census, entry, among)
  if verdict.score < min_score { return none }

  // This comes last, so that only the few entries that get here need a fingerprint.
  if census.state.repeats_a_rejection(@researcher, @ancestor_id, entry) { return none }

  Lead { ancestor_id: @ancestor_id, entry_id, role, verdict, leeway: @leeway }
}

fn Search.index_keys(self) -> List<NameKey> {
  claim every role: Role { @is_covered(role, result) }

  var keys = List<NameKey>()
  for at, role in Role.all {
    invariant every done: Role {
      if Int(done) < at { @is_covered(done, keys) }
    }

    keys += @keys_for(role)
  }

  keys
}

// A forename can only make a lead by itself where the entry's surname is borrowed, or either
// side's is blank.
fn Search.keys_for(self, role: Role) -> List<NameKey> {
  claim @is_covered(role, result)

  if not @roles.has(role) { return [] }

  has_surname = not @profile.surnames.at_birth.is_empty()
  @profile.name_keys().map(((field, key)) => {
    if field is :forename and has_surname {
      NameKey.without_surname(key, role)
    } else {
      NameKey.of(field, key, role)
    }
  })
}

spec fn Search.is_covered(self, role: Role, keys: [NameKey]) -> Bool {
  not @roles.has(role) or covers_names(keys, @profile, role)
}

spec fn covers_names(keys: [NameKey], profile: Profile, role: Role) -> Bool {
  (every word in profile.surnames.at_birth { keys.has(NameKey.of(:surname, word.key, role)) })
    and (every word in profile.surnames.married { keys.has(NameKey.of(:surname, word.key, role)) })
    and every word in profile.known(:forename) {
      keys.has(
        if profile.surnames.at_birth.size > 0 {
          NameKey.without_surname(word.key, role)
        } else {
          NameKey.of(:forename, word.key, role)
        }
      )
    }
}

// The ids of the entries that are worth weighing, and in which roles.
fn Search.candidates(self, state: State) -> Map<Text, List<Role>> {
  claim every id: Text, role: Role {
    if @lead_score(state, id, role) is not none { is_candidate(result, id, role) }
  }

  var found = Map<Text, List<Role>>()
  for at, role in Role.all {
    invariant every id: Text, done: Role {
      if Int(done) < at and @lead_score(state, id, done) is not none {
        is_candidate(found, id, done)
      }
    }

    keys = @keys_for(role)
    proof @every_lead_is_found(state, keys, role)
    add_candidates(edit found, state, keys, role)
  }

  found
}

fn add_candidates(edit found: Map<Text, List<Role>>, state: State, keys: [NameKey], role: Role) {
  claim every id: Text, other: Role {
    if is_candidate(old found, id, other) { is_candidate(found, id, other) }
  }

  claim every id: Text {
    if any key in keys { state.is_under(key, id) } { is_candidate(found, id, role) }
  }

  for key in keys {
    spec before = found
    ids = state.ids_under(key)
    for count, id in ids {
      invariant every done in ids[..count] { is_candidate(found, done, role) }
      invariant every done: Text, other: Role {
        if is_candidate(before, done, other) { is_candidate(found, done, other) }
      }

      found.get_or_insert(id, []).push_unique(role)
    }
  }
}

spec fn is_candidate(found: Map<Text, List<Role>>, id: Text, role: Role) -> Bool {
  found.get(id) is some(roles) and roles.has(role)
}

// Whether the lead may be shown: it's of a stored entry that hasn't been decided, its role is
// possible and the best, and its score is right and high enough.
spec fn Search.may_offer(self, state: State, lead: Lead, min_score: Int) -> Bool {
  opaque
  lead.ancestor_id == @ancestor_id
    and lead.leeway == @leeway
    and @lead_score(state, lead.entry_id, lead.role) == lead.verdict.score
    and lead.verdict.score >= min_score
    and @has_best_role(state, lead)
    and state.entries.row(lead.entry_id) is some(row)
    and @allows(row.entry, lead.role)
}

pub data BestLeads { leads: List<Lead>, total: Int }

// The leads that score highest. Of two that tie, the entry that was posted earlier comes first.
pub fn Search.best_leads(self, state: State, min_score: Int, limit: Size) -> BestLeads {
  claim every lead in result.leads { @may_offer(state, lead, min_score) }

  // No entry comes twice, in one role or in several.
  claim every id: Text { times_listed(result.leads, id) <= 1 }

  // A lead is only left out of a list that is full of leads that score as much.
  claim every id: Text, role: Role {
    if @lead_score(state, id, role) is some(score) and score >= min_score {
      is_listed_or_outscored(result.leads, id, score, limit)
    }
  }

  var leads = List<Lead>(), total = 0, census = Census(state)
  ids = @candidates(state)
  for id, roles in ids {
    invariant identical(census.state, state)
    invariant every lead in leads { @may_offer(state, lead, min_score) }
    invariant every done: Text {
      times_listed(leads, done) <= if _rest.has(done) { 0 } else { 1 }
    }

    invariant every done: Text, role: Role {
      if ids.has(done)
          and not _rest.has(done)
          and @lead_score(state, done, role) is some(score)
          and score >= min_score {
        is_listed_or_outscored(leads, done, score, limit)
      }
    }

    lead = @lead(edit census, id, state.entry(id).entry, min_score, roles) else continue
    total += 1
    add_to_best(edit leads, lead, limit)
  }

  keep_best(edit leads, limit)
  BestLeads { leads, total }
}

spec fn times_listed(leads: [Lead], entry_id: Text) -> Int {
  leads.count(lead => lead.entry_id == entry_id)
}

spec fn is_listed_or_outscored(leads: [Lead], entry_id: Text, score: Int, limit: Int) -> Bool {
  opaque
  leads.any(lead => lead.entry_id == entry_id and lead.verdict.score >= score)
    or leads.count(lead => lead.verdict.score >= score) >= limit
}

// Sorts and trims the list only now and then.
fn add_to_best(edit leads: List<Lead>, take new: Lead, limit: Size) {
  claim every lead in leads { (old leads).has(lead) or lead == old new }
  claim every id: Text {
    times_listed(leads, id) <= times_listed(old leads, id) + Int(id == (old new).entry_id)
  }

  claim every score: Int {
    if score <= (old new).verdict.score {
      is_listed_or_outscored(leads, (old new).entry_id, score, limit)
    }
  }

  claim every id: Text, score: Int {
    if is_listed_or_outscored(old leads, id, score, limit) {
      is_listed_or_outscored(leads, id, score, limit)
    }
  }

  leads.push(new)
  if leads.size > 2 * limit { keep_best(edit leads, limit) }
}

fn keep_best(edit leads: List<Lead>, limit: Size) {
  claim every lead in leads { (old leads).has(lead) }
  claim every id: Text { times_listed(leads, id) <= times_listed(old leads, id) }
  claim every id: Text, score: Int {
    if is_listed_or_outscored(old leads, id, score, limit) {
      is_listed_or_outscored(leads, id, score, limit)
    }
  }

  leads.sort_by(lead => (-lead.verdict.score, lead.entry_id[..]))
  leads.truncate(limit)
}
