// Why every entry that would be a lead is in the index under one of its search's keys.
part of search

import ./entry { OwnName, Sighting }
import ./names { Word }

spec fn gives_all(
  entry: Entry,
  surnames: [Word],
  forenames: [Word],
  lender: Role?,
  role: Role,
) -> Bool {
  has_surname = lender is none and surnames.size > 0
  (every word in surnames {
    entry.gives(OwnName { field: :surname, key: word.key, has_surname, role })
  })
    and every word in forenames {
      entry.gives(OwnName { field: :forename, key: word.key, has_surname, role })
    }
}

proof fn a_shared_name_is_found(
  keys: [NameKey],
  profile: Profile,
  entry: Entry,
  surnames: [Word],
  forenames: [Word],
  lender: Role?,
  role: Role,
) {
  require covers_names(keys, profile, role), gives_all(entry, surnames, forenames, lender, role)
  require scoring.shares_a_name(profile, surnames, forenames, lender)

  claim any key in keys { key.is_for(role) and key.finds(entry) }

  // Each way of sharing a name has its own kind of key.
  if scoring.has_agreement(profile.surnames.at_birth, surnames)
      or scoring.has_agreement(profile.surnames.married, surnames) {
    prove any word in surnames { keys.has(NameKey.of(:surname, word.key, role)) }
  } else if profile.surnames.at_birth.size > 0 {
    prove any word in forenames { keys.has(NameKey.without_surname(word.key, role)) }
  } else {
    prove any word in forenames { keys.has(NameKey.of(:forename, word.key, role)) }
  }
}

proof fn Search.a_match_is_found(self, state: State, keys: [NameKey], entry: Entry, role: Role) {
  require @is_covered(role, keys)

  claim if @score(state, entry, role) is not none {
    any key in keys { key.is_for(role) and key.finds(entry) }
  }

  if @score(state, entry, role) is not none {
    Sighting { person, lender, .. } = entry.sighting(role, @leeway)
    a_shared_name_is_found(
      keys,
      @profile,
      entry,
      person.words(:surname),
      person.words(:forename),
      lender,
      role,
    )
  }
}

proof fn Search.every_lead_is_found(self, state: State, keys: [NameKey], role: Role) {
  require @is_covered(role, keys)

  claim every id: Text {
    if @lead_score(state, id, role) is not none {
      any key in keys { key.is_for(role) and state.is_under(key, id) }
    }
  } by {
    if state.entries.row(id) is some(row) and @lead_score(state, id, role) is not none {
      @a_match_is_found(state, keys, row.entry, role)
    }
  }
}
