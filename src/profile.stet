// All that is known of a wanted ancestor: what the researcher said, and what the entries that they
// accepted add. It's worked out afresh for each use, so it can't be stale.
import ./ancestor { Ancestor }
import ./dates { Span }
import ./entry { Sighting }
import ./names { Word, distinct }
import ./people { Field, Person, Sex }
import ./surnames { KnownSurnames, is_vouched_for }
import ./timeline { Event, Life, Timeline, is_lifelike, is_part_of }

// `words` has every field but the surname, which is of two kinds and so is kept apart.
pub type Profile {
  words: Map<Field, List<Word>>,
  pub readonly surnames: KnownSurnames,
  pub readonly sex: Sex?,
  pub readonly parishes: List<Text>,
  pub readonly weddings: List<Span>,
  pub readonly timeline: Timeline,
}

// Whether this life has all of the dates that the researcher gave and accepted.
pub spec fn has_known_dates(life: Life, stated: [Event], accepted: [Sighting]) -> Bool {
  is_lifelike(life)
    and (every event in stated { is_part_of(event, life) })
    and (every sighting in accepted { is_part_of(sighting.event, life) })
}

pub fn Profile.of(ancestor: Ancestor, accepted: [Sighting]) -> Profile {
  claim every life: Life {
    result.timeline.admits(life) == has_known_dates(life, ancestor.events(), accepted)
  }

  // Nothing is known that neither the researcher nor an accepted entry says.
  claim if accepted.size == 0 and ancestor.events().size == 0 { not result.has_dates() }
  claim if accepted.size == 0 and ancestor.parish_id() is none { result.parishes.size == 0 }
  claim every field: Field {
    if field is not :surname and result.known(field).size > 0 {
      ancestor.person().words(field).size > 0
        or any sighting in accepted { sighting.person.words(field).size > 0 }
    }
  }

  // A birth surname rules out other surnames, so a relative's guess at one is taken only for a man.
  claim every word in result.surnames.at_birth {
    is_vouched_for(word, ancestor, accepted, result.sex)
  }

  events = ancestor.events() + accepted.map(sighting => sighting.event)
  people = [ancestor.person()] + accepted.map(sighting => sighting.person)
  sex = people.filter_map(person => person.sex).first()

  var words = Map<Field, List<Word>>()
  for field in Field.all {
    invariant every done, found in words {
      if found.size > 0 {
        any person in people { person.words(done).size > 0 }
      }
    }

    if field is :surname { continue }
    words[field] = distinct(people.flat_map(person => person.words(field)))
  }

  surnames = KnownSurnames.of(ancestor, accepted, sex)

  var parishes = List<Text>()
  if ancestor.parish_id() is some(id) { parishes.push(id) }
  for sighting in accepted { parishes.push_unique(sighting.parish) }

  weddings = events.filter(event => event.kind is :marriage | :wedlock).map(event => event.date)
  Profile { words, surnames, sex, parishes, weddings, timeline: Timeline.of(events) }
}

pub spec fn Profile.has_dates(self) -> Bool { not @timeline.is_blank() or @weddings.size > 0 }

// The words that are known for a field. It's blank if there are none.
pub fn Profile.known(self, field: Field) -> [Word] {
  proved require field is not :surname

  @words.get(field) else []
}

// The surnames under which the ancestor could appear in this entry.
pub fn Profile.wanted_surnames(self, sighting: Sighting) -> List<Word> {
  @surnames.wanted_in(sighting, @sex)
}

// The key of each of the ancestor's own names, with the field in which an entry would have it.
pub fn Profile.name_keys(self) -> Set<(Field, Text)> {
  claim every word in @surnames.at_birth { result.has((Field.surname, word.key)) }
  claim every word in @surnames.married { result.has((Field.surname, word.key)) }
  claim every word in @known(:forename) { result.has((Field.forename, word.key)) }

  var keys = Set<(Field, Text)>()
  keys.extend((@surnames.at_birth + @surnames.married).map(word => (Field.surname, word.key)))
  keys.extend(@known(:forename).map(word => (Field.forename, word.key)))
  keys
}
