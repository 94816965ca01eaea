// Lists the leads of all of a researcher's ancestors, a page at a time and newest entry first.
part of search

import ./effort
import ./merge { Merge }

// A lead's place in the inbox. Ids rise with time, and the inbox lists the highest place first.
pub data Place is Ordered { entry_id: Text, ancestor_id: Text }

pub fn Lead.place(self) -> Place { Place { entry_id: @entry_id, ancestor_id: @ancestor_id } }

type Limit = Int where it >= 1

// Asks for the first `limit` leads that score enough and are below the place `after`.
pub data PageQuery { min_score: Int, after: Place?, limit: Limit }

fn PageQuery.reaches(self, place: Place) -> Bool {
  if @after is some(start) { place < start } else { true }
}

// `next` is the `after` of the following page, and is none only at the end of the inbox.
pub data Page { leads: List<Lead>, next: Place? }

pub fn inbox(state: State, viewer: Viewer, query: PageQuery, roles: Roles = :all) -> Page {
  // However much is transcribed, one page weighs only so much of it.
  claim state.entries.size() <= 1_000 or Search.lead.calls.size <= 1_000_000

  claim if succeeds { result.answers(query) }

  // On a small server, only the last page isn't full.
  claim if succeeds and state.entries.size() <= 1_000 { result.is_full_or_last(query) }

  claim if succeeds {
    every lead in result.leads {
      Search(state, viewer, lead.ancestor_id, roles) returns search
        and search.may_list(state, lead, query)
    }
  }

  // A lead is only left off a page if it's below `next`.
  claim if succeeds {
    every ancestor_id: Text, id: Text, role: Role {
      if Search(state, viewer, ancestor_id, roles) returns search
          and search.is_due(state, id, role, query) {
        result.covers(search.place_of(id))
      }
    }
  }

  keys = state.ancestors.all().under(viewer.member_id()).keys()
  searches = keys.map(key => Search(state, viewer, key.1, roles))
  budget: Size? = if state.entries.size() > 1_000 { effort.per_page } else { none }
  fill(budget, state, searches, query)
}

// Weighs the candidates of all of the searches in the inbox's own order, so that the page can end
// anywhere. It ends early once it has spent the `budget`, if there is one.
fn fill(budget: Size?, state: State, searches: [Search], query: PageQuery) -> Page {
  proved require every i in 0..searches.size {
    every j in i + 1..searches.size { searches[i].ancestor_id < searches[j].ancestor_id }
  }

  claim if budget is some(most) {
    effort.least_per_weighing * (Search.lead.calls.size - 1) < max(most, 1)
  }

  claim result.answers(query) and (budget is not none or result.is_full_or_last(query))
  claim every lead in result.leads {
    any search in searches { search.may_list(state, lead, query) }
  }

  claim every search in searches {
    every id: Text, role: Role {
      if search.is_due(state, id, role, query) { result.covers(search.place_of(id)) }
    }
  }

  seekers = Seekers(state, searches)
  var merge = Merge(state, seekers.by_key.keys(), query.after?.entry_id)
  var leads = List<Lead>(), census = Census(state), spent = 0
  loop {
    invariant leads.size <= query.limit and is_in_order(leads)
    invariant every lead in leads {
      merge.has_passed(lead.entry_id)
        and any search in searches { search.may_list(state, lead, query) }
    }

    // Every lead is on the page already, or the merge is still to meet its entry.
    invariant every at in 0..searches.size {
      every id: Text, role: Role {
        if searches[at].is_due(state, id, role, query) {
          is_listed(leads, searches[at].place_of(id)) or any key: NameKey {
            seekers.has(key, at)
              and key.is_for(role)
              and state.is_under(key, id)
              and merge.awaits(key, id)
          }
        }
      }
    }

    found = merge.next() else break
    entry = state.entry(found.entry_id).entry
    (seeks, roles) = (seekers.of(found.keys), roles_of(found.keys))
    weighing = effort.to_weigh(entry, roles)
    spent += effort.per_entry
    for at, search in reverse searches {
      invariant identical(census.state, state)
      invariant effort.least_per_weighing * Search.lead.calls.size <= spent
      invariant if budget is some(most) {
        effort.least_per_weighing * Search.lead.calls.size < max(most, 1)
      }

      invariant leads.size <= query.limit and is_in_order(leads)
      invariant every lead in leads {
        merge.has_passed(lead.entry_id)
          and (every i in 0..at { lead.place() > searches[i].place_of(found.entry_id) })
          and lead.entry_id >= found.entry_id
          and any search in searches { search.may_list(state, lead, query) }
      }

      invariant every i in 0..searches.size {
        every id: Text, role: Role {
          if searches[i].is_due(state, id, role, query) {
            is_listed(leads, searches[i].place_of(id))
              or (id == found.entry_id and i < at and seeks[i] and roles.has(role))
              or (id < found.entry_id and any key: NameKey {
                seekers.has(key, i)
                  and key.is_for(role)
                  and state.is_under(key, id)
                  and merge.awaits(key, id)
              })
          }
        }
      }

      if not seeks[at] { continue }
      place = search.place_of(found.entry_id)
      if not query.reaches(place) { continue }

      if search.lead(edit census, found.entry_id, entry, query.min_score, roles) is some(lead) {
        // One more than fits shows that there's another page.
        if leads.size == query.limit { return Page { next: leads[query.limit - 1].place(), leads } }
        leads.push(lead)
      }

      spent += weighing
      if budget is some(most) and spent + census.effort >= most {
        return Page { leads, next: place }
      }
    }
  }

  Page { leads, next: none }
}

// ## What a page has to be

fn Search.place_of(self, entry_id: Str) -> Place { Place { entry_id, ancestor_id: @ancestor_id } }

spec fn Search.may_list(self, state: State, lead: Lead, query: PageQuery) -> Bool {
  @may_offer(state, lead, query.min_score) and query.reaches(lead.place())
}

// Whether the entry is a lead, in this role, that belongs on this page or a later one.
spec fn Search.is_due(self, state: State, entry_id: Text, role: Role, query: PageQuery) -> Bool {
  @lead_score(state, entry_id, role) is some(score)
    and score >= query.min_score
    and query.reaches(@place_of(entry_id))
}

// `next` moves on, and is past every lead on the page, so none of them comes again.
spec fn Page.answers(self, query: PageQuery) -> Bool {
  @leads.size <= query.limit
    and is_in_order(@leads)
    and (@next is not some(next)
      or (query.reaches(next) and every lead in @leads { lead.place() >= next }))
}

spec fn Page.is_full_or_last(self, query: PageQuery) -> Bool {
  @next is none or (@leads.size == query.limit and @next == @leads.last()?.place())
}

spec fn Page.covers(self, place: Place) -> Bool {
  is_listed(@leads, place) or (@next is some(next) and place < next)
}

spec fn is_listed(leads: [Lead], place: Place) -> Bool { leads.any(lead => lead.place() == place) }

spec fn is_in_order(leads: [Lead]) -> Bool {
  every i in 0..leads.size {
    every j in i + 1..leads.size { leads[i].place() > leads[j].place() }
  }
}

// ## Which searches look under which keys

// An entry need only be weighed in the roles under which it was found.
fn roles_of(keys: [NameKey]) -> List<Role> {
  claim every key in keys {
    every role: Role {
      if key.is_for(role) { result.has(role) }
    }
  }

  Role.all.filter(role => keys.any(key => key.is_for(role)))
}

// Each of `count` searches is known by its position.
type Seekers { count: Size, by_key: Map<NameKey, List<Int>> }

spec fn Seekers.has(self, key: NameKey, at: Int) -> Bool {
  @by_key.get(key) is some(positions) and positions.has(at)
}

fn Seekers.new(state: State, searches: [Search]) -> Seekers {
  claim result.count == searches.size
  claim every at in 0..searches.size {
    every id: Text, role: Role {
      if searches[at].lead_score(state, id, role) is not none {
        any key: NameKey {
          result.has(key, at) and key.is_for(role) and state.is_under(key, id)
        }
      }
    }
  }

  var seekers = Seekers { count: searches.size, by_key: Map() }
  for at, search in searches {
    invariant every done in 0..at {
      every id: Text, role: Role {
        if searches[done].lead_score(state, id, role) is not none {
          any key: NameKey {
            seekers.has(key, done) and key.is_for(role) and state.is_under(key, id)
          }
        }
      }
    }

    keys = search.index_keys()
    prove every id: Text, role: Role {
      if search.lead_score(state, id, role) is not none {
        any key in keys { key.is_for(role) and state.is_under(key, id) }
      }
    } by {
      search.every_lead_is_found(state, keys, role)
    }

    seekers.add(at, keys)
  }

  seekers
}

fn Seekers.add(edit self, at: Int, keys: [NameKey]) {
  claim @count == old @count
  claim every key in keys { @has(key, at) }
  claim every key: NameKey, other: Int {
    if (old self).has(key, other) { @has(key, other) }
  }

  for key in keys { @by_key.get_or_insert(key, []).push(at) }
}

// Whether each search looks under any of these keys.
fn Seekers.of(self, keys: [NameKey]) -> List<Bool> {
  claim result.size == @count
  claim every key in keys {
    every at in 0..@count {
      if @has(key, at) { result[at] }
    }
  }

  var seeks = List.filled(@count, false)
  for key in keys {
    for at in @by_key[key] { seeks[at] = true }
  }

  seeks
}
