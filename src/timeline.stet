// Whether some dated events could all belong to one life.
import ./dates { Span, any_age, any_day, years_later }
import ./lifespan {
  childbearing, infancy, infancy_years, lifetime, pregnancy, until_burial, youngest_parent,
  youngest_spouse, youngest_years,
}

// ## What a life allows
//
// This section is the rule, with the limits in src/lifespan.stet. A `Timeline` is proved to follow
// it. The next section, on stated ages, takes no part in that and is only tested.

// A `baptism` is an infant's, and a `late_baptism` can be at any age. The last three are known from
// someone else's entry: the birth of a man's or a woman's child, and the wedding of a spouse.
pub type Kind =
  | birth
  | baptism
  | late_baptism
  | marriage
  | death
  | burial
  | fatherhood
  | motherhood
  | wedlock

pub fn Kind.is_as_relative(self) -> Bool { self is :fatherhood | :motherhood | :wedlock }

// Something that happened on one of the days in `date`. A stated age gives `age` and `born`. For a
// burial, that's the age at death.
pub data Event { kind: Kind, date: Span, age: Span = any_age, born: Span = any_day }

// The days on which things really happened. Nobody is baptized or buried twice, but they may marry
// any number of times.
pub spec data Life { born: Int, baptized: Int, died: Int, buried: Int }

spec fn is_in(day: Int, span: Span) -> Bool { span.low <= day <= span.high }

pub spec fn is_lifelike(life: Life) -> Bool {
  life.born <= life.baptized <= life.died
    and is_in(life.died - life.born, lifetime)
    and is_in(life.buried - life.died, until_burial)
    and is_in(life.born, any_day)
    and is_in(life.buried, any_day)
}

// Whether the event could have happened on `day` of this life.
spec fn happens_on(day: Int, event: Event, life: Life) -> Bool {
  age = (if event.kind is :burial { life.died } else { day }) - life.born
  is_in(day, event.date)
    and is_in(age, event.age)
    and is_in(life.born, event.born)
    and match event.kind {
      :birth => day == life.born
      :baptism => day == life.baptized and is_in(age, infancy)
      :late_baptism => day == life.baptized
      :marriage | :wedlock => age >= youngest_spouse and day <= life.died
      :death => day == life.died
      :burial => day == life.buried
      :fatherhood => age >= youngest_parent and day <= life.died + pregnancy
      :motherhood => is_in(age, childbearing) and day <= life.died
    }
}

// If any day will do for the event, this one will. A wedding or a child comes as early as it can.
spec fn best_day(event: Event, life: Life) -> Int {
  claim every day: Int {
    if happens_on(day, event, life) { happens_on(result, event, life) }
  }

  match event.kind {
    :birth => life.born
    :baptism | :late_baptism => life.baptized
    :marriage | :wedlock => max(event.date.low, life.born + max(event.age.low, youngest_spouse))
    :fatherhood | :motherhood =>
      max(event.date.low, life.born + max(event.age.low, youngest_parent))
    :death => life.died
    :burial => life.buried
  }
}

pub spec fn is_part_of(event: Event, life: Life) -> Bool {
  happens_on(best_day(event, life), event, life)
}

// ## What a stated age adds

// The births that the age gives, for someone under 3 at a `baptism` or at least 12 at a wedding.
// It's for showing and scoring, and has no say in what's possible.
pub fn Event.birth_range(self) -> Span {
  if @born == any_day { return any_day }

  match @kind {
    :baptism => @born.from(years_later(@date.low, -infancy_years) + 1)
    :marriage => Span { ..@born, high: min(@born.high, years_later(@date.high, -youngest_years)) }
    else => @born
  }
}

// Whether it's a baptism whose age says no more than that it's an infant's.
pub fn Event.is_any_infant(self) -> Bool { @kind is :baptism and @age.overlap(infancy) == infancy }

// ## Timelines

// All that some events say about a life, in a form that doesn't grow with their number.
pub type Timeline {
  born: Span = any_day,
  baptized: Span = any_day,
  baptism_age: Span = any_age,
  died: Span = any_day,
  death_age: Span = lifetime,
  buried: Span = any_day,
  is_contradictory: Bool = false,
}

pub spec fn Timeline.admits(self, life: Life) -> Bool {
  is_lifelike(life)
    and not @is_contradictory
    and is_in(life.born, @born)
    and is_in(life.baptized, @baptized)
    and is_in(life.baptized - life.born, @baptism_age)
    and is_in(life.died, @died)
    and is_in(life.died - life.born, @death_age)
    and is_in(life.buried, @buried)
}

pub spec fn Timeline.is_blank(self) -> Bool { self == Timeline {} }

pub fn Timeline.of(events: [Event]) -> Timeline {
  claim every life: Life {
    result.admits(life) == (is_lifelike(life) and every event in events { is_part_of(event, life) })
  }

  claim if events.size == 0 { result.is_blank() }

  var timeline = Timeline {}
  for event in events { timeline = timeline.including(event) }

  timeline
}

pub fn Timeline.including(self, event: Event) -> Timeline {
  claim every life: Life {
    result.admits(life) == (@admits(life) and is_part_of(event, life))
  }

  Event { kind, date, age, born } = event
  var next = Timeline { ..self, born: @born.overlap(born) }
  match kind {
    :birth => {
      next.born = next.born.overlap(date)
      if not age.has(0) { next.is_contradictory = true }
    }
    :baptism | :late_baptism => {
      next.baptized = @baptized.overlap(date)
      next.baptism_age =
        @baptism_age.overlap(if kind is :baptism { age.overlap(infancy) } else { age })
    }
    :marriage | :wedlock => next = next.alive_on(date, age.from(youngest_spouse))
    :death => (next.died, next.death_age) = (@died.overlap(date), @death_age.overlap(age))
    :burial => (next.buried, next.death_age) = (@buried.overlap(date), @death_age.overlap(age))
    :fatherhood => {
      // He need only have lived until `pregnancy` days before, when he was that much younger.
      gap = Span { low: pregnancy, high: pregnancy }
      next = next.alive_on(date.earlier_by(gap), age.from(youngest_parent).earlier_by(gap))
    }
    :motherhood => next = next.alive_on(date, age.overlap(childbearing))
  }

  next
}

// Adds that the person was alive on one of the days in `date`, at one of the ages in `age`.
fn Timeline.alive_on(self, date: Span, age: Span) -> Timeline {
  Timeline {
    ..self,
    born: @born.overlap(date.earlier_by(age)),
    died: Span { ..@died, low: max(@died.low, date.low) },
    death_age: Span { ..@death_age, low: max(@death_age.low, age.low) },
    is_contradictory: @is_contradictory or date.is_empty() or age.is_empty(),
  }
}

// The earliest and latest days of birth and of death.
pub data Bounds { born: Span, died: Span }

// Returns none if the events can't all belong to one life.
pub fn Timeline.bounds(self) -> Bounds? {
  claim (result is not none) == any life: Life { @admits(life) }
  claim every life: Life {
    if @admits(life) {
      result is some(bounds) and is_in(life.born, bounds.born) and is_in(life.died, bounds.died)
    }
  }

  // The range of births is no wider than it has to be.
  claim if result is some(bounds) {
    (any life: Life { @admits(life) and life.born == bounds.born.low })
      and any life: Life { @admits(life) and life.born == bounds.born.high }
  }

  // The baptism and the burial are folded into the birth and the death, which then limit each
  // other.
  baptism_age = Span { ..@baptism_age, low: max(@baptism_age.low, 0) }
  living = @alive_on(@baptized, baptism_age)
  buried = @buried.overlap(any_day)
  death_age = living.death_age.overlap(lifetime)
  died = living.died.overlap(buried.earlier_by(until_burial))
  born = living.born.overlap(any_day).overlap(died.earlier_by(death_age))
  if living.is_contradictory
      or buried.is_empty()
      or death_age.is_empty()
      or died.is_empty()
      or born.is_empty() {
    return none
  }

  // Here are the lives that begin first and last.
  prove @admits(@shortest_life(born.low, died, death_age))
  prove @admits(@shortest_life(born.high, died, death_age))

  Bounds { born, died: died.overlap(born.later_by(death_age)) }
}

spec fn Timeline.shortest_life(self, born: Int, died: Span, death_age: Span) -> Life {
  death = max(died.low, born + death_age.low)
  Life {
    born,
    baptized: max(@baptized.low, born + max(@baptism_age.low, 0)),
    died: death,
    buried: max(@buried.low, death),
  }
}

// ## What a researcher must never see
//
// These would catch a mistake in the rule at the top, which the code would faithfully share. So
// they use none of its constants.

// Apart from the birth of a child whom he had already fathered.
pub proof fn nothing_follows_a_burial(life: Life, burial: Event, later: Event) {
  require burial.kind is :burial
  require later.date.low > burial.date.high + if later.kind is :fatherhood { 300 } else { 0 }

  claim not (is_lifelike(life) and is_part_of(burial, life) and is_part_of(later, life))
}

pub proof fn nothing_precedes_a_birth(life: Life, birth: Event, earlier: Event) {
  require birth.kind is :birth and earlier.date.high < birth.date.low

  claim not (is_lifelike(life) and is_part_of(birth, life) and is_part_of(earlier, life))
}

// An event that is known from a relative's entry says nothing of their baptism or burial, and
// allows any later death.
pub proof fn a_relative_keeps_their_own_dates(event: Event, life: Life, other: Life) {
  require event.kind.is_as_relative() and other.born == life.born and other.died >= life.died

  claim if is_part_of(event, life) { is_part_of(event, other) }
}
