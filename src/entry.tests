import codec
import unicode

fn read(fields: Str) -> Entry { json.decode<Entry>(`{"parish":"p",` + fields + "}") }

fn problem_of(fields: Str) -> Problem? { read(fields).problem(time.date(Moment.epoch())) }

test "a bride and a groom are each other's spouse" {
  wedding = read(
    `"kind":"marriage","groom":{"forename":"John","trade":"weaver"},"bride":{"surname":"Holt"}`
  )
  (groom, bride) = (wedding.subject(:groom), wedding.subject(:bride))
  expect groom.sex == :male and groom.written(:spouse_surname) == "Holt"
  expect bride.sex == :female and bride.written(:spouse_trade) == "weaver"
}

test "each field is read from its own place" {
  entry = read(
    `"kind":"burial","person":{"surname":"surname","forename":"forename","trade":"trade",`
      + `"father":{"forename":"father_forename","surname":"father_surname","trade":"father_trade"},`
      + `"mother":{"forename":"mother_forename","surname":"mother_surname","trade":"mother_trade"},`
      + `"spouse":{"forename":"spouse_forename","surname":"spouse_surname","trade":"spouse_trade"}}`
  )
  for field in Field.all {
    expect entry.subject(:person).words(field)[0].written == field.name
  }
}

test "each spouse's age gives their own birth range" {
  wedding = read(`"kind":"marriage","date":"1815-06-10","groom":{"age":25},"bride":{"age":"minor"}`)
  expect wedding.event(:groom).born.to_text() == "1789-06-11/1790-06-10"
  expect wedding.event(:bride).born.to_text() == "1794-06-11/1815-06-10"
}

test "a baby's age at burial is counted to the death" {
  baptism = read(`"kind":"baptism","date":"1790-03-01","person":{}`)
  burial = read(`"kind":"burial","date":"1790-03-06","person":{"age":"2 days"}`)
  expect Timeline.of([baptism.event(:person), burial.event(:person)]).bounds() is not none
}

fn names_in(entry: Entry, role: Role) -> Text {
  person = entry.subject(role)
  said = Field.all.map(field => person.written(field)).filter(text => not text.is_empty())
  "{person.sex?.name else "?"} {said.join(" ")}"
}

test "a father and a mother are each other's spouse, in their own child's family" {
  parents =
    `{"surname":"X","father":{"forename":"Wm","trade":"weaver"},"mother":{"surname":"Holt"}}`
  (fields, father, mother) = each(
    (`"kind":"baptism","person":`, Role.father, Role.mother),
    (`"kind":"marriage","bride":{},"groom":`, Role.groom_father, Role.groom_mother),
    (`"kind":"marriage","groom":{},"bride":`, Role.bride_father, Role.bride_mother),
  )

  entry = read(fields + parents)
  expect names_in(entry, father) == "male Wm weaver Holt"
  expect names_in(entry, mother) == "female Holt Wm weaver"
  expect entry.subject(father).written(:spouse_surname) == "Holt"
}

test "a spouse is married to the person, and has the opposite sex if theirs is given" {
  for (sex, opposite) in [(`"male"`, "female"), (`"female"`, "male"), ("null", "?")] {
    person = `{"surname":"Holt","father":{"forename":"Wm"},"spouse":{"forename":"Jo"},"sex":`
    entry = read(`"kind":"burial","person":` + person + sex + "}")
    expect names_in(entry, :spouse) == "{opposite} Jo Holt"
    expect entry.subject(:spouse).written(:spouse_surname) == "Holt"
  }
}

test "each spouse's age dates their own parents, who get no birth range" {
  wedding = read(`"kind":"marriage","date":"1815-06-10","groom":{"age":25},"bride":{"age":20}`)
  for (role, kind, birth) in [
    (Role.groom_father, "fatherhood", "1789-06-11/1790-06-10"),
    (Role.groom_mother, "motherhood", "1789-06-11/1790-06-10"),
    (Role.bride_father, "fatherhood", "1794-06-11/1795-06-10"),
    (Role.bride_mother, "motherhood", "1794-06-11/1795-06-10"),
  ] {
    expect wedding.event(role).kind.name == kind and wedding.event(role).date.to_text() == birth
    expect wedding.shown_birth_range(role) is none
  }
}

test "in every kind of entry and every role, a leeway of 3 gives the dates that `about` does" {
  for kind in Kind.all {
    for years in [0, 2, 11, 14, 60, 110] {
      [plain, about] = ["{years}", "about {years}"].map(written => {
        someone = Person { age: dates.age(written) }
        date = dates.when("1850-06-10")
        Entry { kind, parish: "p", date, person: someone, groom: someone, bride: someone }
      }) else panic("there are two")

      for role in Role.all {
        expect plain.sighting(role, 3).event == about.event(role)
        expect plain.shown_birth_range(role, 3) == about.shown_birth_range(role)
      }
    }
  }
}

// The surname that someone is matched by, and whose it is if it's borrowed.
fn surname_in(entry: Entry, role: Role) -> Text {
  sighting = entry.sighting(role)
  "{sighting.person.written(:surname)} {sighting.lender?.name else "own"}"
}

test "a blank surname is borrowed from the first of the person, father and mother who has one" {
  for (surnames, expected) in [
    (["Holt", "Hill", "Wood"], ["Holt own", "Hill own", "Wood own", "Holt person"]),
    (["Holt", "", "?"], ["Holt own", "Holt person", "Holt person", "Holt person"]),
    (["not known", "Hill", "Wood"], ["Hill father", "Hill own", "Wood own", "Hill father"]),
    (["", "N.N.", "Wood"], ["Wood mother", "Wood mother", "Wood own", "Wood mother"]),
    (["", "", ""], [" own", " own", " own", " own"]),
  ] {
    named = surnames.map(surname => Person { forename: "Jo", surname }.as_relative())
    spouse = Person { forename: "Jo" }.as_relative()
    person = Person { surname: surnames[0], father: named[1], mother: named[2], spouse }
    entry = Entry { kind: :burial, parish: "p", person }
    for at, role in [Role.person, Role.father, Role.mother, Role.spouse] {
      expect surname_in(entry, role) == expected[at]
    }
  }
}

test "a spouse lends no surname, and a relative with no forename borrows none" {
  widow = read(`"kind":"burial","person":{"forename":"Mary","spouse":{"surname":"Holt"}}`)
  expect widow.sighting(:person).lender is none

  father = each("null", `{}`, `{"forename":"J.","trade":"weaver"}`)
  child = read(`"kind":"baptism","person":{"surname":"Holt","father":` + father + "}")
  expect surname_in(child, :father) == " own"
}

test "a groom and a bride each borrow from their own family, and are written as they were" {
  wedding = read(
    `"kind":"marriage","groom":{"father":{"surname":"Holt"},"mother":{"forename":"Ann"}},`
      + `"bride":{"father":{"forename":"Wm"},"mother":{"surname":"Hill"}}`
  )

  for role in [Role.groom, Role.groom_mother] {
    expect surname_in(wedding, role) == "Holt groom_father"
  }

  for role in [Role.bride, Role.bride_father] {
    expect surname_in(wedding, role) == "Hill bride_mother"
  }

  for role in [Role.groom, Role.bride] {
    expect wedding.sighting(role).person.written(:spouse_surname) == ""
  }
}

test "an entry that can't be right has a problem" {
  expect problem_of(`"kind":"marriage","groom":{}`) == :wrong_people
  expect problem_of(`"kind":"marriage","groom":{},"bride":{},"person":{}`) == :wrong_people
  expect problem_of(`"kind":"burial","person":{},"bride":{}`) == :wrong_people
  expect problem_of(`"kind":"burial"`) == :wrong_people
  expect problem_of(`"kind":"marriage","groom":{"sex":"female"},"bride":{}`) == :contradicts_role
  expect problem_of(`"kind":"marriage","groom":{},"bride":{"spouse":{}}`) == :contradicts_role
  expect problem_of(`"kind":"burial","date":"1970-01-02","person":{}`) == :in_the_future
  expect problem_of(`"kind":"marriage","groom":{},"bride":{"age":11}`) == :too_young
  expect problem_of(`"kind":"baptism","person":{"age":3}`) == :too_old
}

test "an entry may leave everything blank, and give any age that suits its kind" {
  expect problem_of(`"kind":"burial","date":"","person":{"forename":null,"age":""}`) is none
  expect problem_of(`"kind":"burial","date":"1970","person":{"age":110}`) is none
  expect problem_of(`"kind":"baptism","date":"1790-03-14","person":{"age":2}`) is none
  expect problem_of(`"kind":"late_baptism","date":"1790-03-14","person":{"age":110}`) is none
  expect problem_of(`"kind":"marriage","date":"1790","groom":{"age":12},"bride":{}`) is none
}

test "a fingerprint depends on what an entry says, and not on how it was typed" {
  first = read(`"kind":"burial","date":"1790","person":{"surname":"Holt","age":60}`).fingerprint()
  again = `"kind":"burial","date":"1790/1790","person":{"surname":" HOLT.","age":"60 years","trade":""},"source":"p. 4"`
  expect read(again).fingerprint() == first
  expect read(again.replace(`"trade":""`, `"forename":"not stated"`)).fingerprint() == first

  other = each(
    `"kind":"burial","date":"1791","person":{"surname":"Holt","age":60}`,
    `"kind":"burial","date":"1790","person":{"surname":"Holt","age":61}`,
    `"kind":"burial","date":"1790","person":{"forename":"Holt","age":60}`,
    `"kind":"late_baptism","date":"1790","person":{"surname":"Holt","age":60}`,
  )
  expect read(other).fingerprint() != first
}

// If this changes, saved rejections no longer hide their wordings. See `Entry.fingerprint`.
test "a fingerprint is what version 2 of a rejected wording saves" {
  person = `{"forename":"John W.","surname":"Holt","sex":"male","age":60,"trade":"N/A"}`
  expect codec.hex(read(`"kind":"burial","date":"1790","person":` + person).fingerprint())
    == "eee7d9c3f30b9877414b4406c1e71485e5c2e52d33f67a078e1b975375ab87c8"
}

// Something that's typed in a field, and what a reader of the register would take from it.
table Typed     | text: Str | says: Str {
  ann           | "Ann"     | "ann"
  ann_shouted   | "ANN,"    | "ann"
  anne          | "Anne"    | "anne"
  j             | "J."      | "j"
  j_in_brackets | "[j]"     | "j"
  m             | "M."      | "m"
  o_with_stroke | "Ø."      | "ø"
  query         | "?"       | ""
}

fn burial_with(field: Field, typed: [Typed]) -> Entry {
  burial_saying(field, typed.map(one => one.text).join(" "))
}

fn burial_saying(field: Field, written: Str) -> Entry {
  text = json.quote(written)
  member = match field.name.cut('_') {
    (relation, some(name)) => "\"{relation}\":\{\"{name}\":{text}}"
    (name, none) => "\"{name}\":{text}"
  }

  read("\"kind\":\"burial\",\"person\":\{{member}}")
}

fn said_by(typed: [Typed]) -> Text { typed.map(one => one.says).join("") }

test "two entries are copies exactly when their names and trades say the same" (
  one: [Typed; 2],
  other: [Typed; 2],
) {
  for field in Field.all {
    expect (burial_with(field, one).fingerprint() == burial_with(field, other).fingerprint())
      == (said_by(one) == said_by(other))
  }
}

test "a missing word among forenames says nothing, but initials in place of a blank do" {
  [mary, unread, blank, initials] = ["Mary", "[illegible] Mary unknown", "", "N.N."].map(
    written => { burial_saying(:forename, written).fingerprint() }
  ) else panic("there are four")

  expect unread == mary and initials != blank
  expect burial_saying(:surname, "N.N.").fingerprint() != blank
}

// Some of these are blanks or initials, which are told by where a word ends.
type Piece = geo | w | th | mary | n | a | not_known | unknown | illegible

table Gap  | text: Str {
  nothing  | ""
  space    | " "
  stop     | "."
  hyphen   | "-"
  comma    | ","
  quote    | "'"
  bracket  | "]"
  no_break | "\u{a0}"
}

// How one letter is typed. Half of them have nothing after them.
data Keystroke { is_capital: Bool, gap: Gap? }

test "case, spaces and punctuation never matter, wherever they fall in a name or a trade" (
  pieces: [Piece; 3],
  keys: [Keystroke; 8],
) {
  for count in 1..=pieces.size {
    plain = pieces[..count].map(piece => piece.name).join(" ")
    var typed = ""
    for at, letter in plain.chars.filter(char => char is 'a'..='z') {
      key = keys[at % keys.size]
      typed.push_char(if key.is_capital { unicode.upper_char(letter) } else { letter })
      typed.add(key.gap?.text else "")
    }

    for field in Field.all {
      expect burial_saying(field, typed).fingerprint() == burial_saying(field, plain).fingerprint()
    }
  }
}

// Every character that has another case, or is a space or a punctuation mark.
test "nor do they matter in any other script" {
  field = each(Field.surname, Field.forename, Field.trade)
  plain = burial_saying(field, "MaryAnn").fingerprint()
  for code in 0..0x20000 {
    char = Char.of(u32(code)) else continue
    (text, label) = ("Mary{char}Ann", unicode.category(char).label)
    if label.starts_with("P") or label.starts_with("Z") {
      expect burial_saying(field, text).fingerprint() == plain
    }

    if unicode.is_lower(char) or unicode.is_upper(char) {
      expect burial_saying(field, unicode.upper(text)).fingerprint()
        == burial_saying(field, unicode.lower(text)).fingerprint()
    }
  }
}

// The digits of every script, leaving out those that are only another style of one.
fn all_digits() -> Text {
  var digits = ""
  for code in 0..0x20000 {
    char = Char.of(u32(code)) else continue
    if unicode.is_digit(char) and unicode.nfkd("{char}") == "{char}" { digits.push_char(char) }
  }

  digits
}

// The signs for vowels in Devanagari, Bengali, Tamil, Thai, Hebrew and Arabic. Some take up space,
// and some don't.
const vowel_signs = "\u{93e}\u{93f}\u{940}\u{941}\u{947}\u{9be}\u{9c1}\u{bbe}\u{bc0}\u{e34}\u{e38}"
  + "\u{5b4}\u{5b8}\u{64e}\u{650}"

test "each digit and vowel sign makes another entry, in any field that has a letter" {
  (field, around) = (each(Field.all), each("Twin #", "#th Foot", "J#", "Unknown #", "र#म"))
  signs = (all_digits() + vowel_signs).chars.map(char => "{char}") + ["", "11", "12", "21"]
  fingerprints = signs.map(sign => burial_saying(field, around.replace("#", sign)).fingerprint())
  expect Set.of(fingerprints).size == signs.size
}

test "a field with no letters is blank, and an accent makes no other entry" {
  (one, other) = each(("", "14"), ("", "? 2"), ("", "\u{93e}"), ("Muller", "Müller"))
  for field in Field.all {
    expect burial_saying(field, one).fingerprint() == burial_saying(field, other).fingerprint()
  }
}
