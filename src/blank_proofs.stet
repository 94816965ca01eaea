// What happens to a lead when one side says less. Each proof compares a `full` entry or search with
// a `blank` one.
part of scoring

// ## A blank name or trade

spec fn is_blank_in_entry(blank: Sighting, field: Field, full: Sighting) -> Bool {
  blank.event == full.event
    and blank.parish == full.parish
    and blank.person.sex == full.person.sex
    and blank.person.words(field).size == 0
    and (field is :surname or (blank.lender is none) == (full.lender is none))
    and every other: Field {
      other == field or blank.person.words(other) == full.person.words(other)
    }
}

spec fn is_blank_in_search(blank: Profile, field: Field, full: Profile) -> Bool {
  blank.timeline == full.timeline
    and blank.weddings == full.weddings
    and blank.parishes == full.parishes
    and blank.sex == full.sex
    and (if field is :surname {
      blank.surnames.is_blank()
    } else {
      blank.known(field).size == 0 and blank.surnames == full.surnames
    })
    and every other: Field {
      other is :surname or other == field or blank.known(other) == full.known(other)
    }
}

// Whether `blank` has no points for the field, and the same as `full` for everything else.
spec fn has_other_points(blank: Match, field: Field, full: Match) -> Bool {
  every topic: Topic, shares: Shares {
    blank.points_on(topic, shares)
      == if topic == :field(field) { 0 } else { full.points_on(topic, shares) }
  }
}

// Whether one of the ancestor's own names agrees, apart from this field.
spec fn Match.has_name_besides(self, field: Field) -> Bool {
  (field is not :surname and @surnames.size > 0) or (field is not :forename and @forenames.size > 0)
}

pub proof fn a_blank_in_an_entry_loses_only_its_own_points(
  profile: Profile,
  full: Sighting,
  blank: Sighting,
  field: Field,
  nearby: Set<Text>,
) {
  require is_blank_in_entry(blank, field, full)

  claim if compare(profile, full, nearby) returns some(before)
      and compare(profile, blank, nearby) returns after {
    (after is not none) == before.has_name_besides(field)
      and if after is some(kept) { has_other_points(kept, field, before) }
  }
}

pub proof fn a_blank_in_a_search_loses_only_its_own_points(
  full: Profile,
  blank: Profile,
  sighting: Sighting,
  field: Field,
  nearby: Set<Text>,
) {
  require is_blank_in_search(blank, field, full)

  claim if compare(full, sighting, nearby) returns some(before)
      and compare(blank, sighting, nearby) returns after {
    (after is not none) == before.has_name_besides(field)
      and if after is some(kept) { has_other_points(kept, field, before) }
  }

  prove every topic: Topic {
    fixed_points(topic, blank, sighting, nearby)
      == if topic == :field(field) { 0 } else { fixed_points(topic, full, sighting, nearby) }
  } by {
    cases topic
  }
}

// ## A blank date, age or parish

// Whether the same names and trades are known, and so the same leads are suggested.
spec fn has_same_words(a: Profile, b: Profile) -> Bool {
  a.sex == b.sex
    and a.surnames == b.surnames
    and every field: Field { field is :surname or a.known(field) == b.known(field) }
}

spec fn has_same_field_points(a: Match, b: Match) -> Bool {
  every field: Field, shares: Shares {
    a.points_on(:field(field), shares) == b.points_on(:field(field), shares)
  }
}

// A blank date or age leaves open every life that the full one does.
pub proof fn a_vaguer_entry_is_still_a_lead(
  profile: Profile,
  full: Sighting,
  blank: Sighting,
  nearby: Set<Text>,
) {
  require blank.parish == full.parish
    and blank.event.kind == full.event.kind
    and blank.person.sex == full.person.sex
    and blank.lender == full.lender
  require every field: Field { blank.person.words(field) == full.person.words(field) }
  require every life: Life {
    if timeline.is_lifelike(life) and is_part_of(full.event, life) { is_part_of(blank.event, life) }
  }

  claim if compare(profile, full, nearby) returns some(before)
      and compare(profile, blank, nearby) returns after {
    after is some(kept)
      and has_same_field_points(kept, before)
      and points_on(:parish, kept.reasons) == points_on(:parish, before.reasons)
      and if blank.event.date == full.event.date {
        points_on(:date, kept.reasons) == points_on(:date, before.reasons)
      }
  }
}

// So does a blank among the researcher's dates. The parishes may differ in any way.
pub proof fn a_vaguer_search_keeps_its_leads(
  full: Profile,
  blank: Profile,
  sighting: Sighting,
  full_nearby: Set<Text>,
  blank_nearby: Set<Text>,
) {
  require has_same_words(blank, full)
  require every life: Life {
    if full.timeline.admits(life) { blank.timeline.admits(life) }
  }

  claim if compare(full, sighting, full_nearby) returns some(before)
      and compare(blank, sighting, blank_nearby) returns after {
    after is some(kept) and has_same_field_points(kept, before)
  }
}
