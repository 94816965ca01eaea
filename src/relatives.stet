// What an event in someone's life says about the lives of their parents and their spouse.
import ./dates { Span, any_day, no_day, years_later }
import ./lifespan { childbearing_years, youngest_spouse, youngest_years }
import ./timeline { Event, Life, Timeline, is_lifelike, is_part_of }

// The days on which someone who had this event could have been born.
fn birth_of(event: Event) -> Span {
  claim every life: Life {
    if is_lifelike(life) and is_part_of(event, life) { result.low <= life.born <= result.high }
  }

  // Neither end could be any nearer.
  claim result == no_day
    or (can_be_born_on(result.low, event) and can_be_born_on(result.high, event))

  Timeline.of([event]).bounds()?.born else no_day
}

spec fn can_be_born_on(day: Int, event: Event) -> Bool {
  any life: Life {
    is_lifelike(life) and is_part_of(event, life) and life.born == day
  }
}

// A timeline counts ages in days, so these two also give the parent's birth by the calendar.
pub fn fatherhood(child: Event) -> Event {
  date = birth_of(child)
  Event {
    kind: :fatherhood,
    date,
    born: Span { ..any_day, high: years_later(date.high, -youngest_years) },
  }
}

pub fn motherhood(child: Event) -> Event {
  date = birth_of(child)
  Event { kind: :motherhood, date, born: born_between(youngest_years, childbearing_years, date) }
}

// The births of those who were at least one age, and under another, on one of the days in `on`.
pub fn born_between(at_least: i8, under: i8, on: Span) -> Span {
  Span { low: years_later(on.low, -under) + 1, high: years_later(on.high, -at_least) }
}

// The same event, for someone who was old enough to have married.
fn of_age(event: Event) -> Event { Event { ..event, age: event.age.from(youngest_spouse) } }

// The wedding has no day at all if the partner can't have been old enough yet.
pub fn wedlock(partner: Event) -> Event {
  born = birth_of(of_age(partner))
  if born.is_empty() { return Event { kind: :wedlock, date: no_day } }
  Event {
    kind: :wedlock,
    date: Span { low: years_later(born.low, youngest_years), high: partner.date.high },
  }
}

// ## An entry that says less

spec fn covers(wide: Span, narrow: Span) -> Bool {
  wide.low <= narrow.low and narrow.high <= wide.high
}

pub spec fn is_vaguer(vague: Event, full: Event) -> Bool {
  vague.kind == full.kind
    and covers(vague.date, full.date)
    and covers(vague.age, full.age)
    and covers(vague.born, full.born.overlap(any_day))
}

proof fn a_vaguer_event_allows_more_births(vague: Event, full: Event) {
  require is_vaguer(vague, full)

  claim birth_of(full) == no_day or covers(birth_of(vague), birth_of(full))

  prove every life: Life {
    if is_lifelike(life) and is_part_of(full, life) { is_part_of(vague, life) }
  }
}

pub proof fn a_vaguer_child_allows_more_parents(vague: Event, full: Event, life: Life) {
  require is_vaguer(vague, full)

  claim if is_part_of(fatherhood(full), life) { is_part_of(fatherhood(vague), life) }
  claim if is_part_of(motherhood(full), life) { is_part_of(motherhood(vague), life) }

  a_vaguer_event_allows_more_births(vague, full)
}

pub proof fn a_vaguer_partner_allows_more_spouses(vague: Event, full: Event, life: Life) {
  require is_vaguer(vague, full)

  claim if is_part_of(wedlock(full), life) { is_part_of(wedlock(vague), life) }

  a_vaguer_event_allows_more_births(of_age(vague), of_age(full))
}
