// README.md's table of points, which `compare` is proved to follow. Each function here is given
// only what its own topic is about, so a blank in one field can't move the points for another.
part of scoring

// All of a topic's points, apart from those for an own name that agrees.
spec fn fixed_points(topic: Topic, profile: Profile, sighting: Sighting, nearby: Set<Text>) -> Int {
  match topic {
    :field(:surname) => borrowed_points(
      profile.wanted_surnames(sighting),
      sighting.person.words(:surname),
      sighting.lender,
    )
    :field(:forename) =>
      field_points(profile.known(:forename), sighting.person.words(:forename), 0, -60)
    :field(field) => detail_points(field, profile.known(field), sighting.person.words(field))
    :parish => parish_points(profile.parishes, sighting.parish, nearby)
    :date =>
      date_points(profile.timeline, profile.weddings, sighting.event.kind, sighting.event.date)
    :age => age_points(profile.timeline, sighting.event)
  }
}

spec fn field_points(wanted: [Word], found: [Word], agrees: Int, differs: Int) -> Int {
  if wanted.size == 0 or found.size == 0 { return 0 }
  if has_agreement(wanted, found) { agrees } else { differs }
}

pub spec fn borrowed_points(wanted: [Word], found: [Word], lender: Role?) -> Int {
  if lender is none { 0 } else { field_points(wanted, found, 0, -20) }
}

spec fn detail_points(field: Field, wanted: [Word], found: [Word]) -> Int {
  match field {
    :surname | :forename => 0
    :trade => field_points(wanted, found, 10, -3)
    :father_forename | :mother_forename => field_points(wanted, found, 12, -25)
    :father_surname => field_points(wanted, found, 2, -10)
    :mother_surname => field_points(wanted, found, 6, -2)
    :spouse_forename => field_points(wanted, found, 12, -10)
    :spouse_surname => field_points(wanted, found, 10, -5)
    :father_trade | :mother_trade | :spouse_trade => field_points(wanted, found, 6, -2)
  }
}

spec fn parish_points(known: [Text], parish: Text, nearby: Set<Text>) -> Int {
  if known.size == 0 { return 0 }
  if known.has(parish) { 15 } else if nearby.has(parish) { 8 } else { -10 }
}

// These two share their arithmetic with the code, and say only what it depends on.
spec fn date_points(known: Timeline, weddings: List<Span>, kind: timeline.Kind, date: Span) -> Int {
  bounds = known.bounds() else return 0
  fit_of_date(known, bounds, weddings, kind, date).0
}

spec fn age_points(known: Timeline, event: Event) -> Int {
  if event.kind.is_as_relative() or event.is_any_infant() { return 0 }
  bounds = known.bounds() else return 0
  closeness(bounds.born, event.birth_range())
}
