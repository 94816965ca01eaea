// Lists the leads of all of a researcher's ancestors, a page at a time and newest entry first.
part of search

// A lead's place in the inbox. Ids rise with time, and the inbox lists the highest place first.
pub data Place is Ordered { entry_id: Text, ancestor_id: Text }

pub fn Lead.place(self) -> Place { Place { entry_id: @entry_id, ancestor_id: @ancestor_id } }

// Asks for the first `limit` leads that score enough and are below the place `after`.
pub data PageQuery { min_score: Int, after: Place?, limit: Size }

fn PageQuery.reaches(self, place: Place) -> Bool {
  if @after is some(start) { place < start } else { true }
}

pub fn inbox(state: State, viewer: Viewer, query: PageQuery) -> List<Lead> {
  // However much is transcribed, one page weighs only so much of it.
  claim state.entries.size() <= 1_000 or Search.lead.calls.size <= 1_000_000

  claim if succeeds { result.size <= query.limit and is_in_order(result) }

  claim if succeeds {
    every lead in result {
      Search(state, viewer, lead.ancestor_id) returns search and search.may_list(state, lead, query)
    }
  }

  // A lead is only left off a page that is full of newer ones.
  claim if succeeds {
    every ancestor_id: Text, id: Text {
      if Search(state, viewer, ancestor_id) returns search and search.is_due(state, id, query) {
        is_listed_or_later(result, search.place_of(id), query.limit)
      }
    }
  }

  var page = Page { query, leads: [] }, census = Census(state)
  keys = state.ancestors.all().under(viewer.member_id()).keys()
  for at, key in keys {
    invariant every lead in page.leads {
      Search(state, viewer, lead.ancestor_id) returns search and search.may_list(state, lead, query)
    }

    invariant every done in keys[..at] {
      every entry_id: Text {
        if Search(state, viewer, done.1) returns search and search.is_due(state, entry_id, query) {
          page.covers(search.place_of(entry_id))
        }
      }
    }

    Search(state, viewer, key.1).fill(edit page, edit census)
  }

  page.leads
}

// ## One ancestor's part of a page

fn Search.place_of(self, entry_id: Str) -> Place { Place { entry_id, ancestor_id: @ancestor_id } }

spec fn Search.may_list(self, state: State, lead: Lead, query: PageQuery) -> Bool {
  @may_offer(state, lead, query.min_score) and query.reaches(lead.place())
}

// Whether the entry is a lead that belongs on this page or a later one.
spec fn Search.is_due(self, state: State, entry_id: Text, query: PageQuery) -> Bool {
  @lead_score(state, entry_id) is some(score)
    and score >= query.min_score
    and query.reaches(@place_of(entry_id))
}

// Whether `page` is `earlier` with some of this search's leads added.
spec fn Search.has_extended(self, state: State, earlier: Page, page: Page) -> Bool {
  page.query == earlier.query
    and (every lead in page.leads {
      earlier.leads.has(lead) or @may_list(state, lead, page.query)
    })
    and every place: Place {
      if earlier.covers(place) { page.covers(place) }
    }
}

fn Search.fill(self, edit page: Page, edit census: Census) {
  claim @has_extended(census.state, old page, page)
  claim every id: Text {
    if @is_due(census.state, id, page.query) { page.covers(@place_of(id)) }
  }

  keys = @index_keys()
  for at, key in keys {
    invariant every id: Text {
      if census.state.entries.row(id) is some(row)
          and keys[..at].any(done => done.finds(row.entry))
          and @is_due(census.state, id, page.query) {
        page.covers(@place_of(id))
      }
    }

    @fill_from(key, edit page, edit census)
  }

  proof @every_lead_is_found(census.state, keys)
}

fn Search.fill_from(self, key: NameKey, edit page: Page, edit census: Census) {
  claim @has_extended(census.state, old page, page)
  claim every id: Text {
    if census.state.entries.row(id) is some(row)
        and key.finds(row.entry)
        and @is_due(census.state, id, page.query) {
      page.covers(@place_of(id))
    }
  }

  state = census.state
  var rows = state.entries.all_with_key(it => it.name, key).reversed()
  prove every id: Text {
    if state.entries.row(id) is some(row) and key.finds(row.entry) { rows.rows_left().has(id) }
  }

  spec named = rows.rows_left()
  if page.query.after is some(start) { rows = rows.through(start.entry_id) }
  spec all = rows.rows_left()
  prove every id: Text {
    if named.has(id) and page.query.reaches(@place_of(id)) { all.has(id) }
  }

  for row in take rows {
    invariant identical(census.state, state)
    invariant @has_extended(state, old page, page)
    invariant every id: Text {
      if all.has(id) and not _rest.rows_left().has(id) and @is_due(state, id, page.query) {
        page.covers(@place_of(id))
      }
    }

    // The rest of this walk is older still, so none of it would get onto a full page.
    if page.ends_before(@place_of(row.key())) { break }
    @offer(row.key(), row.value().entry, edit page, edit census)
  }
}

fn Search.offer(self, entry_id: Str, entry: Entry, edit page: Page, edit census: Census) {
  proved require identical(census.state.entries.row(entry_id)?.entry, some(entry))

  claim @has_extended(census.state, old page, page)
  claim if @is_due(census.state, entry_id, page.query) { page.covers(@place_of(entry_id)) }

  place = @place_of(entry_id)
  if not page.query.reaches(place) { return }
  if page.has(place) { return }  // It was found by another name.

  if @lead(edit census, entry_id, entry, page.query.min_score) is some(lead) { page.add(lead) }
}

// ## Pages

// The highest places that have been found so far.
type Page { query: PageQuery, leads: List<Lead> }
  claim @leads.size <= @query.limit and is_in_order(@leads)

spec fn is_in_order(leads: [Lead]) -> Bool {
  every i in 0..leads.size {
    every j in i + 1..leads.size { leads[i].place() > leads[j].place() }
  }
}

spec fn is_listed_or_later(leads: [Lead], place: Place, limit: Int) -> Bool {
  leads.any(lead => lead.place() == place) or is_later(leads, place, limit)
}

spec fn is_later(leads: [Lead], place: Place, limit: Int) -> Bool {
  leads.size == limit and every lead in leads { lead.place() > place }
}

spec fn Page.covers(self, place: Place) -> Bool { is_listed_or_later(@leads, place, @query.limit) }

fn Page.ends_before(self, place: Place) -> Bool {
  claim result == is_later(@leads, place, @query.limit)

  @position(place) == @query.limit
}

fn Page.has(self, place: Place) -> Bool {
  claim result == @leads.any(lead => lead.place() == place)

  @leads.get(@position(place))?.place() == place
}

fn Page.position(self, place: Place) -> Int {
  claim 0 <= result <= @leads.size
  claim every i in 0..@leads.size { (i < result) == (@leads[i].place() > place) }

  @leads.partition_point(lead => lead.place() > place)
}

fn Page.add(edit self, take new: Lead) {
  proved require not @has(new.place())

  claim every lead in @leads { (old @leads).has(lead) or lead == old new }
  claim @covers((old new).place())
  claim every place: Place {
    if (old self).covers(place) { @covers(place) }
  }

  @leads.insert(@position(new.place()), new)
  @leads.truncate(@query.limit)
}
