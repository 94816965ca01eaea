// An entry from a parish register, and what it says of the people whom it's about.
import error
import json { Json }
import sha256
import time
import ./dates { Leeway, When, blank_age, blank_date }
import ./lifespan
import ./names
import ./people { Field, Person, Relative, Sex }
import ./relatives
import ./timeline { Event, Life, Timeline, is_lifelike, is_part_of }

pub type Kind = baptism | late_baptism | marriage | burial
pub type Source = Text where it.char_count() <= 500, "can have at most 500 characters"

// A marriage has a `groom` and a `bride`, and the other kinds have a `person`. `source` says where
// in the register to look.
pub data Entry is Json {
  kind: Kind,
  parish: Text,
  date: When? = none,
  person: Person? = none,
  groom: Person? = none,
  bride: Person? = none,
  source: Source? = none,
}

// Someone whom an entry is about, as opposed to a relative whom it mentions.
pub type Principal = person | groom | bride

// What someone is to a principal.
pub type Tie = own | father | mother | spouse

// Anyone in an entry. Of two roles that fit an ancestor equally well, the earlier is offered.
pub table Role | principal: Principal | tie: Tie | title: Str {
  person       | :person              | :own     | "the entry's person"
  groom        | :groom               | :own     | "the groom"
  bride        | :bride               | :own     | "the bride"
  father       | :person              | :father  | "the father"
  mother       | :person              | :mother  | "the mother"
  spouse       | :person              | :spouse  | "the spouse"
  groom_father | :groom               | :father  | "the groom's father"
  groom_mother | :groom               | :mother  | "the groom's mother"
  bride_father | :bride               | :father  | "the bride's father"
  bride_mother | :bride               | :mother  | "the bride's mother"
}

pub fn Role.is_relative(self) -> Bool { @tie is not :own }

// Whether the entry has someone in the role, though all that it says of them may be blank.
pub fn Entry.has(self, role: Role) -> Bool {
  (role.principal is :person) != (@kind is :marriage)
    and (not role.is_relative() or @relative(role) is not none)
}

// The roles of the baptized, married or buried.
pub fn Entry.own_roles(self) -> List<Role> {
  if @kind is :marriage { [:groom, :bride] } else { [:person] }
}

// A search reads up to six people in each of many entries, so these three copy nothing.
fn Entry.principal(self, who: Principal) -> read Person? {
  match who {
    :person => @person
    :groom => @groom
    :bride => @bride
  }
}

fn Entry.relative(self, role: Role) -> read Relative? {
  principal = try @principal(role.principal)
  match role.tie {
    :own => none
    :father => principal.father
    :mother => principal.mother
    :spouse => principal.spouse
  }
}

fn Entry.surname(self, role: Role) -> Str {
  if role.is_relative() {
    @relative(role)?.surname else ""
  } else {
    @principal(role.principal)?.surname else ""
  }
}

// What is written of someone, with what goes without saying, such as that a groom is a man and that
// the bride is his spouse.
pub fn Entry.subject(self, role: Role) -> Person {
  principal = @principal(role.principal)
  match role {
    :person => principal else Person {}
    :groom => Person { ..(principal else Person {}), sex: Sex.male, spouse: @bride?.as_relative() }
    :bride => Person {
      ..(principal else Person {}),
      sex: Sex.female,
      spouse: @groom?.as_relative(),
    }
    :father | :groom_father | :bride_father =>
      Person.of(principal?.father, Sex.male, principal?.mother)
    :mother | :groom_mother | :bride_mother =>
      Person.of(principal?.mother, Sex.female, principal?.father)
    :spouse => Person.of(principal?.spouse, principal?.sex?.opposite(), principal?.as_relative())
  }
}

// The family's surname is the first of theirs that isn't blank.
table family_of(who: Principal) -> [Role; 3] {
  :person => [:person, :father, :mother]
  :groom  => [:groom, :groom_father, :groom_mother]
  :bride  => [:bride, :bride_father, :bride_mother]
}

// Whose surname someone borrows, if their own is blank. A relative has to have a forename, or a
// father who was left out would borrow one too.
fn Entry.lender(self, role: Role) -> Role? {
  if names.is_surname(@surname(role)) { return none }
  if role.is_relative() and not names.has_forename(@relative(role)?.forename else "") {
    return none
  }

  family_of(role.principal).first_where(member => names.is_surname(@surname(member)))
}

fn Entry.stated_age(self, who: Principal) -> dates.Age { @principal(who)?.age else blank_age }

// `leeway` is a wanted ancestor's. With none, the age is taken as it's written.
pub fn Entry.event(self, role: Role, leeway: Leeway = 0) -> Event {
  // One entry that panicked here would break the inbox of everyone who wants that name.
  claim never panics

  // A relative isn't given the baptism, wedding, burial or age that the entry records.
  claim result.kind.is_as_relative() == role.is_relative()
  claim if role.is_relative() { result.age == dates.any_age }

  event = @own_event(role.principal, leeway)
  match role.tie {
    :own => event
    :father => relatives.fatherhood(event)
    :mother => relatives.motherhood(event)
    :spouse => relatives.wedlock(event)
  }
}

fn Entry.own_event(self, who: Principal, leeway: Leeway) -> Event {
  date = (@date else blank_date).span
  kind: timeline.Kind = match @kind {
    :baptism => :baptism
    :late_baptism => :late_baptism
    :marriage => :marriage
    :burial => :burial
  }

  // A burial gives the age at death, which matters for a baby who lived for days.
  age = @stated_age(who)
  aged_on = if @kind is :burial { date.earlier_by(lifespan.until_burial) } else { date }
  Event { kind, date, age: age.in_days(leeway), born: age.births_if_aged_on(aged_on, leeway) }
}

// Leaving out the date or the age rules out no life that the entry allowed.
pub proof fn a_blank_date_or_age_is_vaguer(
  full: Entry,
  blank: Entry,
  role: Role,
  leeway: Leeway,
  life: Life,
) {
  require blank.kind == full.kind and is_lifelike(life)
  require blank.date == full.date or (blank.date else blank_date) == blank_date
  require blank.stated_age(role.principal) == full.stated_age(role.principal)
    or blank.stated_age(role.principal) == blank_age

  claim if is_part_of(full.event(role, leeway), life) {
    is_part_of(blank.event(role, leeway), life)
  }

  (vague, exact) = (blank.own_event(role.principal, leeway), full.own_event(role.principal, leeway))
  relatives.a_vaguer_child_allows_more_parents(vague, exact, life)
  relatives.a_vaguer_partner_allows_more_spouses(vague, exact, life)
}

// Raising the leeway rules out no life that the entry allowed.
pub proof fn more_leeway_is_vaguer(
  entry: Entry,
  role: Role,
  less: Leeway,
  more: Leeway,
  life: Life,
) {
  require less <= more

  claim if is_part_of(entry.event(role, less), life) { is_part_of(entry.event(role, more), life) }

  (vague, exact) = (entry.own_event(role.principal, more), entry.own_event(role.principal, less))
  relatives.a_vaguer_child_allows_more_parents(vague, exact, life)
  relatives.a_vaguer_partner_allows_more_spouses(vague, exact, life)
}

// The event's `birth_range`, if a lead shows it. It doesn't for a relative, or unless the entry has
// both a date and an age.
pub fn Entry.shown_birth_range(self, role: Role, leeway: Leeway = 0) -> dates.Span? {
  if role.is_relative() or @stated_age(role.principal) == blank_age { return none }
  if (@date else blank_date) == blank_date { return none }
  @event(role, leeway).birth_range()
}

// A surname or a forename of someone in an entry. `has_surname` says whether they have one that
// isn't borrowed.
pub data OwnName { field: Field, key: Text, has_surname: Bool, role: Role }

pub fn Entry.own_names(self) -> List<OwnName> {
  claim every name: OwnName { result.has(name) == @gives(name) }

  var found = List<OwnName>()
  for at, role in Role.all {
    invariant every name: OwnName { found.has(name) == (Int(name.role) < at and @gives(name)) }

    if @has(role) { found += own_names_of(@sighting(role), role) }
  }

  found
}

pub spec fn Entry.gives(self, name: OwnName) -> Bool {
  @has(name.role) and name.is_of(@sighting(name.role))
}

spec fn OwnName.is_of(self, sighting: Sighting) -> Bool {
  @field is :surname | :forename
    and sighting.person.words(@field).any(word => word.key == @key)
    and @has_surname == (sighting.lender is none and sighting.person.words(:surname).size > 0)
}

fn own_names_of(sighting: Sighting, role: Role) -> List<OwnName> {
  claim every name: OwnName {
    result.has(name) == (name.role == role and name.is_of(sighting))
  }

  (surnames, forenames) = (sighting.person.words(:surname), sighting.person.words(:forename))
  has_surname = sighting.lender is none and not surnames.is_empty()
  surnames.map(word => OwnName { field: :surname, key: word.key, has_surname, role })
    + forenames.map(word => OwnName { field: :forename, key: word.key, has_surname, role })
}

// What one entry says of one person. If there's a `lender`, the person's surname is borrowed.
pub data Sighting { person: Person, lender: Role? = none, event: Event, parish: Text }

pub fn Entry.sighting(self, role: Role, leeway: Leeway = 0) -> Sighting {
  claim never panics
  claim terminates
  claim result.event == @event(role, leeway) and result.parish == @parish

  var person = @subject(role)
  lender = @lender(role)
  if lender is some(member) { person.surname = @surname(member) }
  Sighting { person, lender, event: @event(role, leeway), parish: @parish }
}

pub table Problem  | message: error.Sentence {
  wrong_people     | "A marriage has a groom and a bride, and any other entry has a person."
  contradicts_role | "A groom is male, a bride is female, and each is the other's spouse."
  in_the_future    | "The entry is dated in the future."
  too_young        | "Nobody marries before the age of 12."
  too_old          | "The baptism of someone who is 3 or older is a late_baptism."
}

// Returns why the entry can't be right, if it can't.
pub fn Entry.problem(self, today: time.Date) -> Problem? {
  is_marriage = @kind is :marriage
  if (@groom is none) == is_marriage
      or (@bride is none) == is_marriage
      or (@person is not none) == is_marriage {
    return :wrong_people
  }

  if @groom?.sex == :female
      or @bride?.sex == :male
      or @groom?.spouse is not none
      or @bride?.spouse is not none {
    return :contradicts_role
  }

  if (@date else blank_date).span.low > today.day_number() { return :in_the_future }

  if @own_roles().any(role => Timeline.of([@event(role)]).bounds() is none) {
    return if is_marriage { :too_young } else { :too_old }
  }

  none
}

pub type Fingerprint = [u8; 32]

// Two transcriptions that say the same have the same fingerprint, whatever their source, case,
// spaces and punctuation. It's saved in each `WordingRow`, so a change to it needs a new version of
// that, whose `upgrade` works it out again. Raise the number below too, so that no old row's key is
// made again.
pub fn Entry.fingerprint(self) -> Fingerprint {
  claim never panics
  claim terminates

  var content = "2 {@kind.name} {@parish}"
  for role in @own_roles() {
    (person, event) = (@subject(role), @event(role))
    content.add(
      " {person.sex?.name else ""} {event.date.to_text()} {event.age.low} {event.age.high}"
    )
    for field in Field.all { content.add("/" + person.gist(field)) }
  }

  sha256.sha256(content)
}
