import json
import ./entry { Entry, Role }
import ./people { Name, Person, Relative }
import ./relatives

fn wanted(fields: Str) -> Ancestor { json.decode<Ancestor>("\{{fields}}") }

fn seen(role: Role, fields: Str) -> Sighting {
  json.decode<Entry>("\{\"parish\":\"keighley\",{fields}}").sighting(role)
}

fn written(words: [Word]) -> Text { words.map(word => word.written).join(" ") }

test "an accepted baptism adds the parents, the parish and the sex, and narrows the birth" {
  mary = wanted(`"forename":"Mary","surname":"Thackeray","born":"1780/1800","parish":"haworth"`)
  baptism = seen(
    :person,
    `"kind":"baptism","date":"1790-03-14",`
      + `"person":{"forename":"MARY Ann","surname":"Thackray","sex":"female","father":{"forename":"Wm"}}`,
  )

  profile = Profile.of(mary, [baptism])
  expect written(profile.known(:forename)) == "Mary Ann"
  expect written(profile.surnames.at_birth) == "Thackeray Thackray"
  expect written(profile.known(:father_forename)) == "Wm" and profile.known(:trade).is_empty()
  expect profile.parishes == ["haworth", "keighley"] and profile.sex == :female
  expect profile.timeline.bounds()?.born.to_text() == "1787-03-16/1790-03-14"
}

test "a bride takes her husband's surname, and a groom doesn't take his wife's" {
  wedding = `"kind":"marriage","groom":{"surname":"Holt"},"bride":{"surname":"Thackeray"}`
  bride = Profile.of(wanted(`"forename":"Mary"`), [seen(:bride, wedding)])
  expect written(bride.surnames.at_birth) == "Thackeray"
    and written(bride.surnames.married) == "Holt"

  groom = Profile.of(wanted(`"forename":"John"`), [seen(:groom, wedding)])
  expect written(groom.surnames.at_birth) == "Holt" and groom.surnames.married.is_empty()
}

test "a woman's burial, or a widow's wedding, doesn't give the name that she was born with" {
  sighting = each(
    seen(:person, `"kind":"burial","person":{"surname":"Holt"}`),
    seen(:bride, `"kind":"marriage","groom":{},"bride":{"surname":"Holt"}`),
  )

  profile = Profile.of(wanted(`"forename":"Mary","spouse":{"surname":"Holt"}`), [sighting])
  expect profile.surnames.at_birth.is_empty() and written(profile.surnames.married) == "Holt"
}

test "a person's borrowed surname is added as a written one is" {
  (role, start) = each(
    (Role.person, `"kind":"baptism","person":`),
    (Role.person, `"kind":"burial","person":`),
    (Role.bride, `"kind":"marriage","groom":{},"bride":`),
  )

  mary = wanted(`"forename":"Mary"`)
  [borrowed, own] = [`{`, `{"surname":"Holt",`].map(opening => {
    Profile.of(mary, [seen(role, start + opening + `"father":{"surname":"Holt"}}`)])
  }) else panic("there are two")

  expect borrowed == own and written(own.surnames.at_birth + own.surnames.married) == "Holt"
}

// Returns the birth surnames and the married names that accepting this spouse gives.
fn surnames_from(sex: Sex?, relative: Person, lender: Role?) -> (Text, Text) {
  event = relatives.wedlock(timeline.event(:burial, "1850"))
  sighting = Sighting { person: relative, lender, event, parish: "haworth" }
  profile = Profile.of(Ancestor { forename: "Mary", sex }, [sighting])
  (written(profile.surnames.at_birth), written(profile.surnames.married))
}

fn holt(sex: Sex?, spouse: Str) -> Person {
  Person { surname: "Holt", sex, spouse: Person { surname: spouse }.as_relative() }
}

test "a relative's surname is from birth if the entry or the search makes him a man" {
  (said, found) = each<(Sex?, Sex?)>((Sex.male, none), (Sex.male, Sex.male), (none, Sex.male))
  expect surnames_from(said, holt(found, each("", "Hoult", "Hill")), each(none, Role.person)).0
    == "Holt"
}

test "anyone else's is from birth only if it's written, and another is written for their spouse" {
  (said, found) = (each(none, Sex.female), each(none, Sex.female))
  for lender in [none, some(Role.person)] {
    expect surnames_from(said, holt(found, ""), lender) == ("", "Holt")
    expect surnames_from(said, holt(found, "Hoult"), lender) == ("", "Hoult Holt")
  }

  expect surnames_from(said, holt(found, "Hill"), none) == ("Holt", "Hill")
  expect surnames_from(said, holt(found, "Hill"), Role.person) == ("", "Hill")
}

type Family = holt | hill | wood

// An entry that has been accepted for Mary.
data Accepted { kind: entry.Kind, surname: Family?, spouse: Family? }

fn Accepted.sighting(self) -> Sighting {
  mary = Person { forename: "Mary", surname: @surname?.name }
  husband = Person { surname: @spouse?.name }
  base = Entry { kind: @kind, parish: @kind.name }
  if @kind is :marriage {
    return Entry { ..base, groom: husband, bride: mary }.sighting(:bride)
  }

  Entry { ..base, person: Person { ..mary, spouse: husband.as_relative() } }.sighting(:person)
}

fn letters(words: [Word]) -> Set<Text> { Set.of(words.map(word => word.letters)) }

test "what is known doesn't depend on the order of the accepted entries" (
  accepted: [Accepted; 4],
  said: Accepted,
) {
  mary = Ancestor {
    forename: "Mary",
    surname: said.surname?.name,
    spouse: Person { surname: said.spouse?.name }.as_relative(),
  }

  sightings = accepted.map(one => one.sighting())
  (one, other) = (Profile.of(mary, sightings), Profile.of(mary, sightings.reversed()))
  for field in Field.all.filter(field => field is not :surname) {
    expect letters(one.known(field)) == letters(other.known(field))
  }

  expect letters(one.surnames.at_birth) == letters(other.surnames.at_birth)
  expect letters(one.surnames.married) == letters(other.surnames.married)
  expect Set.of(one.parishes) == Set.of(other.parishes)
  expect one.sex == other.sex and one.timeline == other.timeline
}

test "each of the researcher's dates is its own event, unless it's blank" {
  events = wanted(`"born":"1790","married":"1815","died":"1850"`).events()
  expect events.map(event => "{event.kind} {event.date.to_text()[..4]}")
    == ["birth 1790", "marriage 1815", "death 1850"]

  blank = wanted(`"born":"","married":" ","died":null,"parish":"","surname":"?"`)
  profile = Profile.of(blank, [])
  expect blank.events().is_empty()
    and profile.parishes.is_empty()
    and profile.name_keys().is_empty()
}

test "initials are blank in each of the researcher's surnames" {
  initials = "\"surname\":\"{each("N N", "J-W", "N.N.")}\""
  kin = ["father", "mother", "spouse"].map(tie => "\"{tie}\":\{{initials}}").join(",")
  ancestor = wanted("\"forename\":\"Mary\",\"other_surnames\":[\"J W\"],{initials},{kin}")
  expect Profile.of(ancestor, []) == Profile.of(wanted(`"forename":"Mary"`), [])
}

// Every name and trade is its field's name, apart from `blank`, which is left out.
fn wanted_without(blank: Field?) -> Ancestor {
  said: List<Name?> = Field.all.map(field => if field == blank { none } else { field.name })
  relatives =
    [3, 6, 9].map(at => Relative { forename: said[at], surname: said[at + 1], trade: said[at + 2] })
  Ancestor {
    ..wanted(`"born":"1790","married":"1815","died":"1850","parish":"haworth","sex":"female"`),
    surname: said[0],
    forename: said[1],
    trade: said[2],
    father: relatives[0],
    mother: relatives[1],
    spouse: relatives[2],
  }
}

test "a blank name or trade takes nothing else from the search" {
  field = each(Field.all)
  (full, blank) = (Profile.of(wanted_without(none), []), Profile.of(wanted_without(field), []))
  var expected = copy full
  if field is :surname {
    expect written(full.surnames.at_birth) == field.name
    expected.surnames.at_birth = []
  } else {
    expect written(full.known(field)) == field.name
    expected.words[field] = []
  }

  if field is :spouse_surname { expected.surnames.married = [] }
  expect blank == expected
}

test "a blank date or parish takes no name from the search, and only widens its dates" {
  ancestor = wanted_without(none)
  vaguer = each(
    Ancestor { ..ancestor, born: none },
    Ancestor { ..ancestor, married: none },
    Ancestor { ..ancestor, died: none },
    Ancestor { ..ancestor, parish: none },
  )

  (full, blank) = (Profile.of(ancestor, []), Profile.of(vaguer, []))
  expect blank.words == full.words and blank.surnames == full.surnames and blank.sex == full.sex
  expect vaguer.events().all(event => ancestor.events().has(event))
}
