import ./ancestor { Ancestor }
import ./entry { Entry, Role }

// Weighs an entry from Haworth, which is next to Keighley. Every name is in 1 of 100 entries there.
fn verdict_on(wanted: Str, found: Str, role: Role = :person) -> Verdict? {
  profile = Profile.of(json.decode<Ancestor>("\{{wanted}}"), [])
  nearby: List<Text> = if profile.parishes.has("keighley") { ["haworth"] } else { [] }
  entry = json.decode<Entry>("\{\"parish\":\"haworth\",{found}}")
  compared = try compare(profile, entry.sighting(role), Set.of(nearby))
  share = Share { bearers: 1, total: 100 }
  shares = Shares {
    surnames: compared.surnames.map(_ => share),
    forenames: compared.forenames.map(_ => share),
  }

  compared.verdict(shares)
}

fn points(wanted: Str, found: Str, role: Role = :person) -> Text {
  verdict = verdict_on(wanted, found, role) else return "no lead"
  verdict.reasons.map(reason => "{reason.about} {reason.points}").join(", ")
}

fn burial(person: Str, date: Str = "") -> Text {
  "\"kind\":\"burial\",\"date\":\"{date}\",\"person\":\{{person}}"
}

fn baptism(person: Str, date: Str = "") -> Text {
  burial(person, date).replace("burial", "baptism")
}

const john = `"forename":"John","surname":"Holt"`

test "a lead is explained line by line" {
  verdict = verdict_on(
    john + `,"born":"1785/1795","died":"1850","parish":"keighley","trade":"weaver"`,
    burial(`"forename":"Jno","surname":"Holt","age":60,"trade":"tailor"`, "1850-06-10"),
  ) else panic("it's a lead")

  expect verdict.score == 91
  expect verdict.reasons.map(reason => "{reason.points}: {reason.why}") == [
    "40: Holt agrees. In and around this parish, it's in 1 of 100 entries.",
    "16: Jno is a form of John. In and around this parish, it's in 1 of 100 entries.",
    "-3: tailor isn't weaver.",
    "8: The ancestor is known in a neighboring parish.",
    "20: The burial fits a death in 1850-01-01/1850-12-31.",
    "10: The age gives a birth in 1789-05-12/1790-06-10, which fits 1785-01-01/1795-12-31.",
  ]
}

test "a perfect name doesn't make up for impossible dates or the other sex" {
  expect points(john + `,"born":"1790"`, burial(john, "1789")) == "no lead"
  expect points(john + `,"born":"1790"`, burial(john + `,"age":50`, "1850")) == "no lead"
  expect points(john + `,"sex":"male"`, burial(john + `,"sex":"female"`)) == "no lead"
}

test "another surname rules an entry out, and another forename counts heavily against it" {
  expect points(john, burial(`"forename":"John","surname":"Hill"`)) == "no lead"
  expect points(john, burial(`"forename":"James","surname":"Holt"`)) == "surname 40, forename -60"
  expect points(john + `,"other_surnames":["Hill"]`, burial(`"surname":"Hill"`)) == "surname 40"
}

test "either name is enough when the other is blank, but one of them has to agree" {
  expect points(john, burial(`"forename":"John","surname":"---"`)) == "forename 20"
  expect points(`"forename":"John"`, burial(john)) == "forename 20"
  expect points(`"surname":"Holt"`, burial(john)) == "surname 40"
  expect points(`"surname":"Holt"`, burial(`"forename":"John"`)) == "no lead"
}

test "a wife is buried under her husband's name, but isn't baptized under it" {
  mary = `"forename":"Mary","surname":"Thackeray","spouse":{"surname":"Holt"}`
  expect points(mary, burial(`"surname":"Holt"`)) == "surname 40"
  expect points(mary, baptism(`"surname":"Holt"`)) == "no lead"
  expect points(mary + `,"sex":"male"`, burial(`"surname":"Holt"`)) == "no lead"
}

test "a wife's unknown maiden name is a blank" {
  mary = `"forename":"Mary","spouse":{"forename":"John","surname":"Holt"}`
  wedding =
    `"kind":"marriage","groom":{` + john + `},"bride":{"forename":"Mary","surname":"Thackeray"}`
  expect points(mary, wedding, :bride) == "forename 20, spouse_forename 12, spouse_surname 10"
}

test "a person's borrowed surname is compared with birth surnames, and rules nothing out" {
  found = burial(`"forename":"Mary","father":{"surname":"Holt"}`)
  for (wanted, expected) in [
    (`"forename":"Mary","surname":"Hoult"`, "surname 32, forename 20"),
    (`"forename":"Ruth","surname":"Holt"`, "surname 40, forename -60"),
    (`"forename":"Mary","surname":"Hill","spouse":{"surname":"Holt"}`, "forename 20, surname -20"),
    (`"forename":"Mary","spouse":{"surname":"Holt"}`, "forename 20"),
    (`"forename":"Ruth","surname":"Hill"`, "no lead"),
  ] {
    expect points(wanted, found) == expected
  }
}

test "a female relative's borrowed surname is compared with married names alone" {
  found = baptism(`"surname":"Holt","mother":{"forename":"Mary"}`)
  for (wanted, expected) in [
    (`"surname":"Hill","spouse":{"surname":"Holt"}`, "surname 40, forename 20"),
    (`"surname":"Holt","spouse":{"surname":"Hill"}`, "forename 20, surname -20"),
    (`"surname":"Holt"`, "forename 20"),
  ] {
    expect points(`"forename":"Mary",` + wanted, found, :mother) == expected
  }
}

test "a spouse's borrowed surname is a married name if the entry or the search makes her a woman" {
  mary = `"forename":"Mary","surname":"Hill","sex":"female","spouse":{"surname":"Holt"}`
  husband = `"surname":"Holt","spouse":{"forename":"Mary"}`
  (sexless, male) = (mary.replace(`"female"`, "null"), husband + `,"sex":"male"`)
  for (wanted, found) in [(mary, male), (sexless, male), (mary, husband)] {
    expect points(wanted, burial(found), :spouse) == "surname 40, forename 20, spouse_surname 10"
  }

  for wanted in [sexless, mary.replace("female", "male")] {
    expect points(wanted, burial(husband), :spouse) == "forename 20, surname -20, spouse_surname 10"
  }
}

test "a relative's written surname may be a married name at a baptism, unless he's male" {
  found = baptism(`"father":{"surname":"Holt"},"mother":{"surname":"Holt"}`)
  wanted = `"surname":"Hill","spouse":{"surname":"Holt"}`
  expect points(wanted, found, :mother) == "surname 40, spouse_surname 10"
  expect points(wanted, found, :father) == "no lead"
  expect points(`"surname":"Holt"`, found, :mother) == "surname 40"
}

test "the reason says whose a borrowed surname is" {
  found = baptism(`"forename":"John","mother":{"surname":"Holt"}`)
  expect verdict_on(john, found)?.reasons[0].why
    == "Holt agrees. It's borrowed from the mother. In and around this parish, it's in 1 of 100 entries."
  expect verdict_on(john.replace("Holt", "Hill"), found)?.reasons[1].why
    == "Holt isn't Hill. It's borrowed from the mother."
}

test "the same parish counts most, then a neighbor, and any other counts against" {
  for (parish, expected) in [("haworth", 15), ("keighley", 8), ("york", -10)] {
    expect points(john + ",\"parish\":\"{parish}\"", burial(`"surname":"Holt"`))
      == "surname 40, parish {expected}"
  }
}

test "closer dates count for more" {
  cases = [("1790-03", 25), ("1790", 20), ("1788/1792", 15), ("1785/1795", 10), ("1775/1800", 5)]
  for (born, expected) in cases {
    expect points(john + ",\"born\":\"{born}\"", baptism(`"surname":"Holt"`, "1790-03-14"))
      == "surname 40, date {expected}"
  }

  expect points(john + `,"born":"1700/1800"`, baptism(`"surname":"Holt"`, "1790")) == "surname 40"
}

test "a wedding counts most on a known date, and a little at a usual age" {
  wedding = `"kind":"marriage","date":"1815-06-10","groom":{"surname":"Holt"},"bride":{}`
  expect points(john + `,"married":"1815"`, wedding, :groom) == "surname 40, date 20"
  expect points(john + `,"born":"1790","married":"1830"`, wedding, :groom) == "surname 40, date 5"
  expect points(john + `,"born":"1750"`, wedding, :groom) == "surname 40"
}

test "a blank date or age, on either side, gives no points" {
  dated = john + `,"born":"1790","died":"1850"`
  expect points(dated, burial(`"surname":"Holt"`, "1850")) == "surname 40, date 20"
  expect points(dated, burial(`"surname":"Holt","age":60`)) == "surname 40"
  expect points(john, burial(`"surname":"Holt","age":60`, "1850")) == "surname 40"
  expect points(john, baptism(`"surname":"Holt"`, "1790")) == "surname 40"
}

// An age as it's written, and the youngest and oldest whole years that it allows.
data Stated { text: Text, youngest: Int, oldest: Int }

fn stated_ages(leeway: Int) -> List<Stated> {
  var ages: List<Stated> = [
    Stated { text: "infant", youngest: 0, oldest: 2 },
    Stated { text: "minor", youngest: 0, oldest: 20 },
    Stated { text: "full age", youngest: 21, oldest: 110 },
  ]

  for years in 0..=20 {
    for (text, slack) in [("{years}", leeway), ("about {years}", 3)] {
      ages.push(Stated { text, youngest: max(years - slack, 0), oldest: years + slack })
    }
  }

  ages
}

table points_for_years(years: Int) -> Int {
  1..=2   => 20
  3..=5   => 15
  6..=12  => 10
  13..=30 => 5
  else    => 0
}

type Year = Int where 1690 <= it <= 1910

test "an age is shown and scored as just the years that both it and the kind of entry allow" (
  year: Year,
  leeway: dates.Leeway,
) {
  (kind, role, least, most) = each(
    (entry.Kind.baptism, Role.person, 0, 2),
    (entry.Kind.late_baptism, Role.person, 0, 110),
    (entry.Kind.marriage, Role.groom, 12, 110),
    (entry.Kind.marriage, Role.bride, 12, 110),
  )

  for age in stated_ages(leeway) {
    (youngest, oldest) = (max(age.youngest, least), min(age.oldest, most))
    if youngest > oldest { continue }

    someone = people.Person { age: dates.age(age.text) }
    date = dates.when("{year}-06-15")
    found = Entry { kind, parish: "p", date, person: someone, groom: someone, bride: someone }
    range = "{year - oldest - 1}-06-16/{year - youngest}-06-15"
    expect found.shown_birth_range(role, leeway)?.to_text() == range

    says_nothing = kind is :baptism and (youngest, oldest) == (0, 2)
    points = if says_nothing { 0 } else { points_for_years(oldest - youngest + 1) }
    profile = Profile.of(Ancestor { born: dates.when("{year - youngest}-01-01") }, [])
    reasons = weigh_dates(profile, found.event(role, leeway)).filter(it => it.about is :age)
    expect reasons.map(it => it.points) == if points > 0 { [points] } else { [] }
    expect reasons.all(it => it.why.contains(range))
  }
}

// The points for dates that an ancestor earns as the relative in this event.
fn date_points_for(wanted: Str, event: Event) -> List<Int> {
  profile = Profile.of(json.decode<Ancestor>("\{{wanted}}"), [])
  expect is_possible(profile, event)
  weigh_dates(profile, event).map(reason => reason.points)
}

test "a parent earns 5 for a child at 16 to 45, if both births are known to within 30 years" {
  for (wanted, birth, earns) in [
    (`"born":"1804-05-05"`, "1820-05-05", true),
    (`"born":"1804-05-06"`, "1820-05-05", false),
    (`"born":"1774-05-06"`, "1820-05-05", true),
    (`"born":"1774-05-05"`, "1820-05-05", false),
    (`"born":"1771/1800"`, "1801/1830", true),
    (`"born":"1770/1800"`, "1820", false),
    (`"born":"1790"`, "1800/1830", false),
    (`"born":"1790","died":"1804"`, "1803/1820", false),
  ] {
    child = timeline.event(:birth, birth)
    for event in [relatives.fatherhood(child), relatives.motherhood(child)] {
      expect date_points_for(wanted, event) == if earns { [5] } else { [] }
    }
  }
}

test "a spouse earns nothing for dates, even on a known date of marriage" {
  spouse = relatives.wedlock(timeline.event(:burial, "1815", "13"))
  expect date_points_for(`"born":"1790","married":"1815"`, spouse) == []
}

// What one side says in a field.
table Said  | json: Str {
  ann       | `"Ann"`
  ruth      | `"Ruth"`
  empty     | `""`
  null      | "null"
  illegible | `"[illegible]"`
}

// The members of a Holt who has these values in the fields of `Detail.all`, in order.
fn holt_with(details: [Said; 10]) -> Text {
  var members = "\"surname\":\"Holt\",\"trade\":{details[0].json}"
  for index, relation in ["father", "mother", "spouse"] {
    said = details[1 + 3 * index..].map(value => value.json)
    members.add(
      ",\"{relation}\":\{\"forename\":{said[0]},\"surname\":{said[1]},\"trade\":{said[2]}}"
    )
  }

  members
}

test "each detail moves the score by its own points, and not at all if either side is blank" (
  wanted: [Said; 10],
  found: [Said; 10],
) {
  var expected = 40
  for index, detail in Detail.all {
    if wanted[index] is :ann | :ruth and found[index] is :ann | :ruth {
      expected += if wanted[index] == found[index] { detail.agrees } else { detail.differs }
    }
  }

  expect verdict_on(holt_with(wanted), burial(holt_with(found)))?.score == expected
}
