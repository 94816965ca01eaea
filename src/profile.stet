// All that is known of a wanted ancestor: what the researcher said, and what the entries that they
// accepted add. It's worked out afresh for each use, so it can't be stale.
import ./ancestor { Ancestor }
import ./dates { Span }
import ./entry { Sighting }
import ./names { Word }
import ./people { Field, Person, Sex }
import ./timeline { Event, Life, Timeline, is_lifelike, is_part_of }

// The surnames in `words` are those that they may have been born with. `married_names` are those
// that they may have taken later.
pub type Profile {
  words: Map<Field, List<Word>>,
  pub readonly married_names: List<Word>,
  pub readonly sex: Sex?,
  pub readonly parishes: List<Text>,
  pub readonly weddings: List<Span>,
  pub readonly timeline: Timeline,
}

// Whether this life has all of the dates that the researcher gave and accepted.
pub spec fn has_known_dates(life: Life, stated: [Event], accepted: [Sighting]) -> Bool {
  is_lifelike(life)
    and (every event in stated { is_part_of(event, life) })
    and (every sighting in accepted { is_part_of(sighting.event, life) })
}

// Whether the researcher gave this surname, or an accepted entry has it for someone other than a
// relative who only borrows it and isn't known to be male.
spec fn is_vouched_for(surname: Word, ancestor: Ancestor, accepted: [Sighting], sex: Sex?) -> Bool {
  ancestor.surnames().has(surname) or any sighting in accepted {
    sighting.person.words(:surname).has(surname)
      and (not sighting.event.kind.is_as_relative()
        or sighting.lender is none
        or (sighting.person.sex else sex) == :male)
  }
}

pub fn Profile.of(ancestor: Ancestor, accepted: [Sighting]) -> Profile {
  claim every life: Life {
    result.timeline.admits(life) == has_known_dates(life, ancestor.events(), accepted)
  }

  // Nothing is known that neither the researcher nor an accepted entry says.
  claim if accepted.size == 0 and ancestor.events().size == 0 { not result.has_dates() }
  claim if accepted.size == 0 and ancestor.parish_id() is none { result.parishes.size == 0 }
  claim every field: Field {
    if field is not :surname and result.known(field).size > 0 {
      ancestor.person().words(field).size > 0
        or any sighting in accepted { sighting.person.words(field).size > 0 }
    }
  }

  // A birth surname rules out other surnames, so a relative's guess at one is taken only for a man.
  claim every word in result.known(:surname) {
    is_vouched_for(word, ancestor, accepted, result.sex)
  }

  events = ancestor.events() + accepted.map(sighting => sighting.event)
  people = [ancestor.person()] + accepted.map(sighting => sighting.person)
  sex = people.filter_map(person => person.sex).first()

  var words = Map<Field, List<Word>>()
  for field in Field.all {
    invariant every done, found in words {
      if found.size > 0 {
        any person in people { person.words(done).size > 0 }
      }
    }

    words[field] = distinct(people.flat_map(person => person.words(field)))
  }

  (birth_names, married_names) = sort_surnames(ancestor, accepted, sex)
  words[:surname] = birth_names

  var parishes = List<Text>()
  if ancestor.parish_id() is some(id) { parishes.push(id) }
  for sighting in accepted { parishes.push_unique(sighting.parish) }

  weddings = events.filter(event => event.kind is :marriage | :wedlock).map(event => event.date)
  Profile { words, married_names, sex, parishes, weddings, timeline: Timeline.of(events) }
}

// Returns the surnames that the ancestor may have been born with, and those taken by marriage.
fn sort_surnames(ancestor: Ancestor, accepted: [Sighting], sex: Sex?) -> (List<Word>, List<Word>) {
  claim every word in result.0 { is_vouched_for(word, ancestor, accepted, sex) }

  var at_birth = ancestor.surnames(), husbands = List<Word>()
  if sex != :male {
    husbands = ancestor.person().words(:spouse_surname)
      + accepted.flat_map(sighting => sighting.person.words(:spouse_surname))
  }

  var later = List<Word>()
  for sighting in accepted {
    invariant every known in at_birth { is_vouched_for(known, ancestor, accepted, sex) }

    for word in sighting.person.words(:surname) {
      is_from_birth = match sighting.event.kind {
        :birth | :baptism => true
        :marriage | :late_baptism => not husbands.any(married => married.key == word.key)
        :death | :burial => sex == :male
        :fatherhood | :motherhood | :wedlock => is_born_with(word, sighting, sex) else continue
      }

      if is_from_birth { at_birth.push(word) } else { later.push(word) }
    }
  }

  (distinct(at_birth), distinct(husbands + later))
}

// Whether a relative was born with this surname, as opposed to marrying into it. Returns none if it
// may be neither, as when a mother borrows that of her married daughter.
fn is_born_with(surname: Word, relative: Sighting, sex: Sex?) -> Bool? {
  if (relative.person.sex else sex) == :male { return true }
  if relative.person.words(:spouse_surname).all(other => other.key == surname.key) { return false }
  if relative.lender is none { true } else { none }
}

fn distinct(words: [Word]) -> List<Word> {
  var seen = Set<Text>()
  words.filter(word => seen.add(word.letters))
}

pub spec fn Profile.has_dates(self) -> Bool { not @timeline.is_blank() or @weddings.size > 0 }

// The words that are known for a field. It's blank if there are none.
pub fn Profile.known(self, field: Field) -> [Word] { @words.get(field) else [] }

// The key of each of the ancestor's own names, with the field in which an entry would have it.
pub fn Profile.name_keys(self) -> Set<(Field, Text)> {
  claim every word in @known(:surname) { result.has((Field.surname, word.key)) }
  claim every word in @married_names { result.has((Field.surname, word.key)) }
  claim every word in @known(:forename) { result.has((Field.forename, word.key)) }

  var keys = Set<(Field, Text)>()
  keys.extend((@known(:surname) + @married_names).map(word => (Field.surname, word.key)))
  keys.extend(@known(:forename).map(word => (Field.forename, word.key)))
  keys
}
