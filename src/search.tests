// The index is only a shortcut. These tests compare it with weighing every entry.
import server/private_rows { Private }
import server/saved_state
import ./ancestor { Ancestor }
import ./dates { Age, Leeway, When }
import ./entry { Sighting }
import ./people { Field, Name, Person, Relative, Sex }
import ./state { EntryRow }

table Surname | text: Str {
  holt        | "Holt"
  hoult       | "Hoult"
  hill        | "Hill"
  blank       | ""
}

table Forename | text: Str {
  mary         | "Mary"
  mary_ann     | "Mary Ann"
  john         | "John"
  blank        | ""
}

table Year | text: Str {
  early    | "1790"
  middle   | "1815"
  late     | "1850"
  blank    | ""
}

// In one of those years, most adults are a few years out for a birth in another.
table Stated | adult: Str | infant: Str {
  young      | "23"       | "0"
  grown      | "37"       | "1"
  old        | "63"       | "2"
  about      | "about 56" | "6 months"
  blank      | ""         | ""
}

data Someone { forename: Forename, surname: Surname }

data Family {
  who: Someone,
  sex: Sex?,
  age: Stated,
  father: Someone?,
  mother: Someone?,
  spouse: Someone?,
}

data Sketch { kind: entry.Kind, year: Year, first: Family, second: Family }
data Wanted { who: Someone, sex: Sex?, born: Year, spouse: Surname, leeway: Leeway }

fn Someone.person(self) -> Person { Person { forename: @forename.text, surname: @surname.text } }

fn Family.with_parents(self, kind: entry.Kind) -> Person {
  Person {
    ..@who.person(),
    age: Age.read(if kind is :baptism { @age.infant } else { @age.adult }),
    father: @father?.person().as_relative(),
    mother: @mother?.person().as_relative(),
  }
}

fn Sketch.entry(self) -> Entry {
  base = Entry { kind: @kind, parish: "haworth", date: When.read(@year.text) }
  if @kind is :marriage {
    return Entry { ..base, groom: @first.with_parents(@kind), bride: @second.with_parents(@kind) }
  }

  spouse = @first.spouse?.person().as_relative()
  Entry { ..base, person: Person { ..@first.with_parents(@kind), sex: @first.sex, spouse } }
}

fn Wanted.ancestor(self) -> Ancestor {
  Ancestor {
    forename: @who.forename.text,
    surname: @who.surname.text,
    sex: @sex,
    born: When.read(@born.text),
    spouse: Relative { forename: none, surname: @spouse.text, trade: none },
    age_leeway: @leeway,
  }
}

fn state_with(wanted: [Wanted], sketches: [Sketch]) -> State {
  var state = State {}
  for index, one in wanted {
    state.ancestors.put(("ann", "a{index}"), Private("ann", one.ancestor()))
  }

  for index, sketch in sketches {
    row = EntryRow { transcriber: "vic", posted_at: Moment.epoch(), entry: sketch.entry() }
    state.entries.put("e{index.zero_pad(4)}", row)
  }

  state
}

fn ann() -> Viewer {
  access.writer_for(saved_state.fake_tx("ann", Moment.epoch()))
}

// Each entry is weighed with a new Census, so that nothing is remembered.
fn every_lead(state: State, ancestor_id: Str, min_score: Int, roles: Roles = :all) -> List<Lead> {
  search = Search(state, ann(), ancestor_id, roles)
  state.entries.all().keys().filter_map(id => {
    var census = Census(state)
    lead = try search.lead(edit census, id, state.entry(id).entry)
    if lead.verdict.score >= min_score { lead } else { none }
  })
}

type Few = Int where 1 <= it <= 4

test "the best leads are those that weighing every entry finds" (
  wanted: Wanted,
  sketches: [Sketch; 16],
  min_score: i8,
  limit: Few,
) {
  (state, roles) = (state_with([wanted], sketches), each(Roles.all, Roles.own))
  expected = every_lead(state, "a0", min_score, roles).sorted_by(lead => -lead.verdict.score)
  best = Search(state, ann(), "a0", roles).best_leads(state, min_score, limit)
  expect best.total == expected.size and best.leads == expected.first_items(limit)
}

test "the inbox's pages have each lead once, newest first" (
  wanted: [Wanted; 3],
  sketches: [Sketch; 12],
  min_score: i8,
  limit: Few,
) {
  (state, roles) = (state_with(wanted, sketches), each(Roles.all, Roles.own))
  all = ["a0", "a1", "a2"].flat_map(id => every_lead(state, id, min_score, roles))

  var paged = List<Lead>()
  loop {
    page = inbox(state, ann(), PageQuery { min_score, after: paged.last()?.place(), limit }, roles)
    expect page.leads.size == min(limit, all.size - paged.size)
    paged += page.leads
    expect page.next == if paged.size < all.size { paged.last()?.place() } else { none }
    if page.leads.is_empty() { break }
  }

  expect paged == all.sorted_by(lead => lead.place()).reversed()
}

// From nothing to about enough for the whole inbox.
type Budget = Int where 0 <= it <= 3_000

test "following `next` gives each lead once, newest first, wherever the pages stop" (
  wanted: [Wanted; 3],
  sketches: [Sketch; 12],
  min_score: i8,
  limit: Few,
  budgets: [Budget; 5],
) {
  state = state_with(wanted, sketches)
  all = ["a0", "a1", "a2"].flat_map(id => every_lead(state, id, min_score))

  searches = ["a0", "a1", "a2"].map(id => Search(state, ann(), id))
  var paged = List<Lead>(), after: Place? = none, pages = 0
  loop {
    page =
      fill(budgets[pages % budgets.size], state, searches, PageQuery { min_score, after, limit })
    expect page.leads.size <= limit
    paged += page.leads
    pages += 1
    after = page.next else break
    expect pages <= wanted.size * sketches.size
  }

  expect paged == all.sorted_by(lead => lead.place()).reversed()
}

// ## Leeway

fn whole_inbox(wanted: [Wanted], sketches: [Sketch], roles: Roles = :all) -> List<Lead> {
  query = PageQuery { min_score: Int.min_value(), after: none, limit: 200 }
  inbox(state_with(wanted, sketches), ann(), query, roles).leads
}

test "one ancestor's leeway changes no lead of another" (
  wanted: [Wanted; 2],
  sketches: [Sketch; 12],
) {
  // The one in the middle is a namesake, who is weighed against the same entries.
  others = [0, 1, 2, 3].map(leeway => {
    leads = whole_inbox([wanted[0], Wanted { ..wanted[0], leeway }, wanted[1]], sketches)
    leads.filter(lead => lead.ancestor_id != "a1")
  })

  expect others.all(leads => leads == others[0])
}

test "raising the leeway loses no lead in any role" (wanted: Wanted, sketches: [Sketch; 12]) {
  for role in Role.all {
    var before = Set<Text>()
    for leeway in 0..=3 {
      leads = whole_inbox([Wanted { ..wanted, leeway }], sketches, :just(role))
      after = Set.of(leads.map(lead => lead.entry_id))
      expect after.has_all(before)
      before = after
    }
  }
}

// ## Roles, against a plain model

// Someone in an entry, read straight from the rules in NOTES.md.
data Member { role: Text, who: Someone?, sex: Sex?, family: Family }

// In the order that settles a tie.
fn Sketch.members(self) -> List<Member> {
  (first, second) = (@first, @second)
  if @kind is not :marriage {
    spouse_sex = first.sex.map(sex => if sex is :male { Sex.female } else { Sex.male })
    spouse = if @kind is :baptism { none } else { first.spouse }  // An infant has none.
    return [
      Member { role: "person", who: first.who, sex: first.sex, family: first },
      Member { role: "father", who: first.father, sex: Sex.male, family: first },
      Member { role: "mother", who: first.mother, sex: Sex.female, family: first },
      Member { role: "spouse", who: spouse, sex: spouse_sex, family: first },
    ]
  }

  [
    Member { role: "groom", who: first.who, sex: Sex.male, family: first },
    Member { role: "bride", who: second.who, sex: Sex.female, family: second },
    Member { role: "groom_father", who: first.father, sex: Sex.male, family: first },
    Member { role: "groom_mother", who: first.mother, sex: Sex.female, family: first },
    Member { role: "bride_father", who: second.father, sex: Sex.male, family: second },
    Member { role: "bride_mother", who: second.mother, sex: Sex.female, family: second },
  ]
}

fn Surname.agrees_with(self, other: Surname) -> Bool {
  self is not :blank and other is not :blank and (self is :hill) == (other is :hill)
}

fn Forename.agrees_with(self, other: Forename) -> Bool {
  self is not :blank and other is not :blank and (self is :john) == (other is :john)
}

type Outcome = no_lead | surname_agrees | surname_costs_20 | surname_is_passed_over

// What comes of this member for an ancestor with no dates.
fn Member.outcome(self, wanted: Wanted, kind: entry.Kind) -> Outcome {
  who = @who else return :no_lead
  if @sex is not none and wanted.sex is not none and @sex != wanted.sex { return :no_lead }

  sex = if @role == "spouse" { @sex else wanted.sex } else { @sex }
  is_relative = @role is not "person" | "groom" | "bride"
  (born_as, married_as) =
    (wanted.who.surname, if wanted.sex == :male { Surname.blank } else { wanted.spouse })
  by_forename: Outcome = if who.forename.agrees_with(wanted.who.forename) {
    :surname_is_passed_over
  } else {
    :no_lead
  }

  if who.surname is not :blank {
    may_be_married = sex != :male and (is_relative or kind is not :baptism)
    if who.surname.agrees_with(born_as)
        or (may_be_married and who.surname.agrees_with(married_as)) {
      return :surname_agrees
    }

    return if born_as is :blank { by_forename } else { :no_lead }
  }

  if is_relative and who.forename is :blank { return :no_lead }

  surnames = [
    @family.who.surname,
    @family.father?.surname else :blank,
    @family.mother?.surname else :blank,
  ]
  borrowed = surnames.first_where(surname => surname is not :blank) else return by_forename
  compared = if is_relative and sex == :female { married_as } else { born_as }
  if borrowed.agrees_with(compared) { return :surname_agrees }
  if compared is :blank or by_forename is :no_lead { by_forename } else { :surname_costs_20 }
}

fn outcome_of(lead: Lead?) -> Outcome {
  reasons = lead?.verdict.reasons else return :no_lead
  match reasons.filter(reason => reason.about == :field(:surname)).map(reason => reason.points) {
    [] => :surname_is_passed_over
    [-20] => :surname_costs_20
    [10..=50] => :surname_agrees
    else => panic("a surname has the wrong points")
  }
}

test "each role is a lead when a plain model says so, and the first of the best is offered" (
  drawn: [Wanted; 4],
  sketch: Sketch,
) {
  for one in drawn {
    wanted = Wanted { ..one, born: :blank }
    state = state_with([wanted], [sketch])
    var leads = List<Lead>()
    for member in sketch.members() {
      role = Role.from_name(member.role) else panic("that's a role")
      found = Search(state, ann(), "a0", :just(role)).best_leads(state, -999, 9).leads
      expect outcome_of(found.first()) == member.outcome(wanted, sketch.kind)
      leads += found
    }

    expect Search(state, ann(), "a0").best_leads(state, -999, 9).leads
      == leads.sorted_by(lead => -lead.verdict.score).first_items(1)
  }
}

// ## Accepting a relative

// The leads of a Mary who has no birth surname yet, once she has accepted this sighting.
fn leads_after(accepted: Sighting, sex: Sex?, sightings: [Sighting]) -> List<Sighting> {
  profile = Profile.of(Ancestor { forename: "Mary", sex }, [accepted])
  sightings.filter(found => scoring.compare(profile, found, Set()) is not none)
}

test "a relative's surname that may not be from birth rules out no other entry" (
  sketches: [Sketch; 6],
) {
  sightings = sketches
    .map(sketch => Sketch { ..sketch, year: :blank }.entry())
    .flat_map(it => Role.all.filter(role => it.has(role)).map(role => it.sighting(role)))
  sex: Sex? = each(none, Sex.female, Sex.male)
  for accepted in sightings.filter(sighting => sighting.event.kind.is_as_relative()) {
    person = accepted.person
    may_be_maiden_name = accepted.lender is none
      and not person.words(:spouse_surname).is_empty()
      and person.words(:surname).first()?.key != person.words(:spouse_surname).first()?.key
    if may_be_maiden_name or (person.sex else sex) == :male { continue }

    nameless = Sighting { ..accepted, person: Person { ..person, surname: none } }
    leads = leads_after(accepted, sex, sightings)
    expect leads_after(nameless, sex, sightings).all(lead => leads.has(lead))
  }
}

// ## Blanks

// The blanks that README.md lists.
const blanks: List<Text> = [
  "not known",
  "not stated",
  "not given",
  "not recorded",
  "n a",
  "blank",
  "none",
  "unnamed",
  "unknown",
  "illegible",
  "x",
  "",
]

table Mark | text: Str {
  nothing  | ""
  space    | " "
  hyphen   | "-"
  slash    | "/"
  stop     | ". "
  bracket  | "]"
  no_break | "\u{a0}"
}

// How a blank is typed.
data Typing { around: Mark, between: Mark, is_upper_case: Bool }

fn Typing.of(self, blank: Str) -> Text {
  text = @around.text + blank.replace(" ", @between.text) + @around.text
  if @is_upper_case { text.upper_ascii() } else { text }
}

// Every name and trade is filled in, except that those marked in `gaps` have `blank`.
fn person_with(gaps: [Bool; 12], blank: Name?) -> Person {
  said = Field.all.map(field => if gaps[Int(field)] { blank } else { "Holt" })
  relatives = [3, 6, 9].map(at => {
    Relative { forename: said[at], surname: said[at + 1], trade: said[at + 2] }
  })

  Person {
    surname: said[0],
    forename: said[1],
    trade: said[2],
    father: relatives[0],
    mother: relatives[1],
    spouse: relatives[2],
  }
}

// The leads among a burial, a wedding and a full entry, whose points show how names were counted.
fn leads_with(wanted_gaps: [Bool; 12], found_gaps: [Bool; 12], blank: Name?) -> List<Lead> {
  (wanted, found) = (person_with(wanted_gaps, blank), person_with(found_gaps, blank))
  ancestor = Ancestor {
    surname: wanted.surname,
    other_surnames: if blank is some(name) { [name] } else { [] },
    forename: wanted.forename,
    trade: wanted.trade,
    father: wanted.father,
    mother: wanted.mother,
    spouse: wanted.spouse,
  }

  var state = State {}
  state.ancestors.put(("ann", "a0"), Private("ann", ancestor))
  for index, entry in [
    Entry { kind: :burial, parish: "haworth", person: found },
    Entry { kind: :marriage, parish: "haworth", groom: found, bride: found },
    Entry { kind: :baptism, parish: "haworth", person: person_with([false; 12], none) },
  ] {
    state.entries.put("e{index}", EntryRow { transcriber: "vic", posted_at: Moment.epoch(), entry })
  }

  inbox(state, ann(), PageQuery { min_score: Int.min_value(), after: none, limit: 3 }).leads
}

test "a blank, however it's typed, gives the same leads as leaving the field out" (
  wanted_gaps: [Bool; 12],
  found_gaps: [Bool; 12],
  typing: Typing,
) {
  left_out = leads_with(wanted_gaps, found_gaps, none)
  for blank in blanks {
    expect leads_with(wanted_gaps, found_gaps, typing.of(blank)) == left_out
  }
}
