// What an event in someone's life says about the lives of their parents and their spouse.
import ./dates { Span, any_day, no_day, years_later }
import ./timeline { Event, Life, Timeline, is_lifelike, is_part_of }

// The days on which someone who had this event could have been born.
fn birth_of(event: Event) -> Span {
  claim every life: Life {
    if is_lifelike(life) and is_part_of(event, life) { result.low <= life.born <= result.high }
  }

  Timeline.of([event]).bounds()?.born else no_day
}

// A timeline counts ages in days, so these two also give the parent's birth by the calendar.
pub fn fatherhood(child: Event) -> Event {
  date = birth_of(child)
  Event { kind: :fatherhood, date, born: Span { ..any_day, high: years_later(date.high, -12) } }
}

pub fn motherhood(child: Event) -> Event {
  date = birth_of(child)
  Event { kind: :motherhood, date, born: born_between(12, 56, date) }
}

// The births of those who were at least one age, and under another, on one of the days in `on`.
pub fn born_between(at_least: i8, under: i8, on: Span) -> Span {
  Span { low: years_later(on.low, -under) + 1, high: years_later(on.high, -at_least) }
}

// The wedding has no day at all if the partner can't have been 12 yet.
pub fn wedlock(partner: Event) -> Event {
  born = birth_of(Event { ..partner, age: partner.age.from(timeline.youngest_spouse) })
  if born.is_empty() { return Event { kind: :wedlock, date: no_day } }
  Event { kind: :wedlock, date: Span { low: years_later(born.low, 12), high: partner.date.high } }
}
