// Weighs what an entry says of someone against what is known of a wanted ancestor.
part points, blank_proofs

import json { Json }
import ./dates { Span, any_day }
import ./entry { Role, Sighting }
import ./lifespan { usual_from_years, usual_parent_age, usual_under_years, usual_wedding_age }
import ./names { Word }
import ./people { Field }
import ./profile { Profile }
import ./rarity { Share }
import ./relatives
import ./timeline { Bounds, Event, Life, Timeline, is_part_of }

// What a reason is about. In JSON it's one word, such as "age" or "father_trade".
pub type Topic = field(Field) | parish | date | age

Topic is Shown {
  fn text(self) -> Text {
    match self {
      :field(field) => field.name
      :parish => "parish"
      :date => "date"
      :age => "age"
    }
  }
}

pub Topic is FromText {
  fn read(text: Str) -> Topic? {
    match text {
      "parish" => :parish
      "date" => :date
      "age" => :age
      else => :field(try Field.from_name(text))
    }
  }
}

pub data Reason is Json { about: Topic, points: Int, why: Text }

// A score and its explanation, which is sent to the researcher as it is.
pub type Verdict { pub readonly score: Int, pub readonly reasons: List<Reason> }
  claim @score == @reasons.sum(reason => reason.points)

pub Verdict is Json

pub spec fn points_on(topic: Topic, reasons: [Reason]) -> Int {
  reasons.sum(reason => if reason.about == topic { reason.points } else { 0 })
}

pub fn is_possible(profile: Profile, event: Event) -> Bool {
  claim result == any life: Life { profile.timeline.admits(life) and is_part_of(event, life) }

  profile.timeline.including(event).bounds() is not none
}

// Whether both the register and the researcher have something to say on the topic.
pub spec fn is_filled_in(topic: Topic, profile: Profile, sighting: Sighting) -> Bool {
  match topic {
    :field(field) => sighting.person.written(field).size > 0
      and sighting.person.words(field).size > 0
      and if field is :surname {
        not profile.surnames.is_blank()
      } else {
        profile.known(field).size > 0
      }
    :parish => profile.parishes.size > 0
    :date => sighting.event.date != any_day and profile.has_dates()
    :age => sighting.event.born != any_day and profile.has_dates()
  }
}

// One of the entry's names, and the ancestor's own name that it agrees with.
pub data Agreement { known: Word, found: Word }

// How someone in an entry compares with the ancestor. The names that agree have no points yet, as
// those depend on how common they are. `reasons` has everything else.
pub type Match {
  pub readonly lender: Role?,
  pub readonly surnames: List<Agreement>,
  pub readonly forenames: List<Agreement>,
  pub readonly reasons: List<Reason>,
}
  claim @surnames.size <= 1
  claim @surnames.size == 0 or every reason in @reasons { reason.about != :field(:surname) }

pub spec fn has_surname_in_common(profile: Profile, sighting: Sighting) -> Bool {
  has_agreement(profile.wanted_surnames(sighting), sighting.person.words(:surname))
}

// A forename agrees, and the surname is borrowed, or blank on one side or the other.
pub spec fn has_forename_alone(profile: Profile, sighting: Sighting) -> Bool {
  has_agreement(profile.known(:forename), sighting.person.words(:forename))
    and (sighting.lender is not none
      or sighting.person.words(:surname).size == 0
      or profile.surnames.at_birth.size == 0)
}

// This is a little wider than the two above, since it takes no account of who may have a married
// name.
pub spec fn shares_a_name(
  profile: Profile,
  surnames: [Word],
  forenames: [Word],
  lender: Role?,
) -> Bool {
  has_agreement(profile.surnames.at_birth, surnames)
    or has_agreement(profile.surnames.married, surnames)
    or (has_agreement(profile.known(:forename), forenames)
      and (lender is not none or surnames.size == 0 or profile.surnames.at_birth.size == 0))
}

// Returns none if this can't be the ancestor, or if neither of their own names suggests it.
// `nearby` has the neighbors of the ancestor's parishes.
pub fn compare(profile: Profile, sighting: Sighting, nearby: Set<Text>) -> Match? {
  // No name makes up for impossible dates.
  claim if result is not none {
    any life: Life {
      profile.timeline.admits(life) and is_part_of(sighting.event, life)
    }
  }

  // Nothing else rules an entry out, whatever is blank.
  claim (result is not none)
    == (is_possible(profile, sighting.event)
      and (profile.sex is none or sighting.person.sex is none or profile.sex == sighting.person.sex)
      and (has_surname_in_common(profile, sighting) or has_forename_alone(profile, sighting)))

  // The index of names rests on this.
  claim if result is not none {
    sighting.person.words(:surname) returns _
      and sighting.person.words(:forename) returns _
      and shares_a_name(
        profile,
        sighting.person.words(:surname),
        sighting.person.words(:forename),
        sighting.lender,
      )
  }

  claim if result is some(found) {
    found.surnames == agreements(profile.wanted_surnames(sighting), sighting.person.words(:surname))
      and found.forenames == agreements(profile.known(:forename), sighting.person.words(:forename))
  }

  // A blank field gives no points and takes none away.
  claim if result is some(found) {
    (found.surnames.size == 0 or is_filled_in(:field(:surname), profile, sighting))
      and (found.forenames.size == 0 or is_filled_in(:field(:forename), profile, sighting))
      and every reason in found.reasons { is_filled_in(reason.about, profile, sighting) }
  }

  // Each topic gets the points in README.md's table.
  claim if result is some(found) {
    every topic: Topic {
      points_on(topic, found.reasons) == fixed_points(topic, profile, sighting, nearby)
    }
  }

  if not is_possible(profile, sighting.event) { return none }
  if profile.sex is some(sex) and sighting.person.sex is some(other) and sex != other {
    return none
  }

  (found_surnames, found_forenames) =
    (sighting.person.words(:surname), sighting.person.words(:forename))
  wanted = profile.wanted_surnames(sighting)
  surnames = agreements(wanted, found_surnames)
  forenames = agreements(profile.known(:forename), found_forenames)

  // A married name that differs says nothing, as the entry may have her maiden name. A borrowed
  // one is only a guess.
  is_other_family =
    sighting.lender is none and found_surnames.size > 0 and profile.surnames.at_birth.size > 0
  if surnames.is_empty() and (is_other_family or forenames.is_empty()) { return none }

  var reasons = weigh_other_surname(wanted, found_surnames, sighting.lender)
  reasons += weigh_other_forename(profile.known(:forename), found_forenames)
  reasons += weigh_details(profile, sighting)
  reasons += weigh_parish(profile, sighting, nearby)
  reasons += weigh_dates(profile, sighting.event)
  Match { lender: sighting.lender, surnames, forenames, reasons }
}

// How common each of a Match's agreeing names is around the entry's parish, in the same order.
pub data Shares { surnames: List<Share>, forenames: List<Share> }

pub spec fn Match.score(self, surnames: [Share], forenames: [Share]) -> Int {
  name_points(:surname, @surnames, surnames)
    + name_points(:forename, @forenames, forenames)
    + @reasons.sum(reason => reason.points)
}

spec fn Match.points_on(self, topic: Topic, shares: Shares) -> Int {
  points_on(topic, @reasons) + match topic {
    :field(:surname) => name_points(:surname, @surnames, shares.surnames)
    :field(:forename) => name_points(:forename, @forenames, shares.forenames)
    else => 0
  }
}

pub fn Match.verdict(take self, shares: Shares) -> Verdict {
  require shares.surnames.size == @surnames.size and shares.forenames.size == @forenames.size

  claim result.score == (old self).score(shares.surnames, shares.forenames)
  claim every topic: Topic {
    points_on(topic, result.reasons) == (old self).points_on(topic, shares)
  }

  claim result.reasons
    == weigh_name(:surname, (old self).surnames, shares.surnames, (old self).lender)
      + weigh_name(:forename, (old self).forenames, shares.forenames, none)
      + (old self).reasons

  var reasons = weigh_name(:surname, @surnames, shares.surnames, @lender)
  reasons += weigh_name(:forename, @forenames, shares.forenames, none)
  reasons += take @reasons
  Verdict { score: reasons.sum(reason => reason.points), reasons }
}

// ## The ancestor's own names

pub spec fn has_agreement(wanted: [Word], found: [Word]) -> Bool {
  any word in found {
    any known in wanted { known.key == word.key }
  }
}

pub spec fn has_spelling(wanted: [Word], word: Word) -> Bool {
  any known in wanted { known.key == word.key and known.letters == word.letters }
}

fn agreements(wanted: [Word], found: [Word]) -> List<Agreement> {
  claim (result.size > 0) == has_agreement(wanted, found)
  claim result.size <= found.size
  claim every one in result {
    found.has(one.found)
      and wanted.has(one.known)
      and one.known.key == one.found.key
      and (one.known.letters == one.found.letters) == has_spelling(wanted, one.found)
  }

  found.filter_map(word => Agreement { known: try closest(wanted, word), found: word })
}

// Another spelling earns four fifths of what the same spelling would.
fn Agreement.points(self, field: Field, share: Share) -> Int {
  full = if field is :surname {
    rarity.surname_points(share)
  } else {
    rarity.forename_points(share)
  }

  if @known.letters == @found.letters { full } else { full * 4 / 5 }
}

// Of several names that agree, the one that earns most counts.
spec fn name_points(field: Field, agreeing: [Agreement], shares: [Share]) -> Int {
  each_name_points(field, agreeing, shares).max() else 0
}

spec fn each_name_points(field: Field, agreeing: [Agreement], shares: [Share]) -> [Int] {
  range_list(0, min(agreeing.size, shares.size)).map(at => agreeing[at].points(field, shares[at]))
}

fn weigh_name(field: Field, agreeing: [Agreement], shares: [Share], lender: Role?) -> List<Reason> {
  require agreeing.size == shares.size

  claim result.size == min(agreeing.size, 1)
  claim every reason in result {
    reason.about == :field(field) and reason.points == name_points(field, agreeing, shares)
  }

  points = List.filled_by(agreeing.size, at => agreeing[at].points(field, shares[at]))
  prove points == each_name_points(field, agreeing, shares)
  best = points.find_max_by(earned => earned) else return []
  (Agreement { known, found }, share) = (agreeing[best], shares[best])
  count = "{share.bearers} of {share.total.with_noun("entry", "entries")}"
  why = "{agreement(known, found)}.{whose(lender)} In and around this parish, it's in {count}."
  [Reason { about: :field(field), points: points[best], why }]
}

fn whose(lender: Role?) -> Text {
  if lender is some(role) { " It's borrowed from {role.title}." } else { "" }
}

// A written surname that differs rules the entry out, or else counts as a blank.
const other_borrowed_surname = -20

fn weigh_other_surname(wanted: [Word], found: [Word], lender: Role?) -> List<Reason> {
  claim result.size == 0
    or (wanted.size > 0 and found.size > 0 and not has_agreement(wanted, found))
  claim every reason in result { reason.about == :field(:surname) }
  claim every topic: Topic {
    points_on(topic, result)
      == if topic is :field(:surname) { borrowed_points(wanted, found, lender) } else { 0 }
  }

  if lender is none or not differ(wanted, found) { return [] }
  reason = disagreement(:surname, other_borrowed_surname, wanted, found)
  [Reason { ..reason, why: reason.why + whose(lender) }]
}

// Whether neither side is blank, and no two of their words agree.
fn differ(wanted: [Word], found: [Word]) -> Bool {
  not wanted.is_empty()
    and not found.is_empty()
    and not found.any(word => wanted.any(known => known.key == word.key))
}

// This is enough to sink most brothers and sisters, who agree in nearly everything else.
const other_forename = -60

fn weigh_other_forename(wanted: [Word], found: [Word]) -> List<Reason> {
  claim every reason in result { reason.about == :field(:forename) }
  claim every topic: Topic {
    points_on(topic, result)
      == if topic is :field(:forename) { field_points(wanted, found, 0, -60) } else { 0 }
  }

  if not differ(wanted, found) { return [] }
  [disagreement(:forename, other_forename, wanted, found)]
}

// The wanted word that agrees with this one, and if possible is spelled the same.
fn closest(wanted: [Word], word: Word) -> Word? {
  claim (result is not none) == wanted.any(known => known.key == word.key)

  agreeing = wanted.filter(known => known.key == word.key)
  agreeing.first_where(known => known.letters == word.letters) else agreeing.first()
}

fn agreement(known: Word, word: Word) -> Text {
  if known.letters == word.letters {
    "{word.written} agrees"
  } else {
    "{word.written} is a form of {known.written}"
  }
}

fn disagreement(field: Field, points: Int, wanted: [Word], found: [Word]) -> Reason {
  here = found.map(word => word.written).join(" ")
  Reason { about: :field(field), points, why: "{here} isn't {wanted[0].written}." }
}

// Of two entries that match alike, the one whose surname is rare around its parish scores more.
// Rare and common are as in `rarity.a_rare_surname_earns_more`.
pub proof fn a_rare_surname_scores_more(
  found: Match,
  rare: Share,
  common: Share,
  forenames: [Share],
) {
  require found.surnames.size == 1
  require rare.bearers <= 1 or 200 * rare.bearers <= rare.total
  require common.bearers >= 10 and 20 * common.bearers >= common.total

  claim found.score([rare], forenames) >= found.score([common], forenames) + 8

  rarity.a_rare_surname_earns_more(rare, common)
}

pub proof fn a_rarer_surname_never_scores_less(
  found: Match,
  rarer: Share,
  commoner: Share,
  forenames: [Share],
) {
  require found.surnames.size == 1
  require rarer.total == commoner.total and rarer.bearers <= commoner.bearers

  claim found.score([rarer], forenames) >= found.score([commoner], forenames)

  rarity.a_rarer_name_never_earns_less(rarer, commoner)
}

// ## Trades and relatives

// Trades change and the widowed remarry, so those cost little when they differ. A father's surname
// mostly repeats the child's, and a mother's may be either her maiden or her married name.
table Detail      | field: Field     | agrees: Int | differs: Int {
  trade           | :trade           | 10          | -3
  father_forename | :father_forename | 12          | -25
  father_surname  | :father_surname  | 2           | -10
  father_trade    | :father_trade    | 6           | -2
  mother_forename | :mother_forename | 12          | -25
  mother_surname  | :mother_surname  | 6           | -2
  mother_trade    | :mother_trade    | 6           | -2
  spouse_forename | :spouse_forename | 12          | -10
  spouse_surname  | :spouse_surname  | 10          | -5
  spouse_trade    | :spouse_trade    | 6           | -2
}

fn weigh_details(profile: Profile, sighting: Sighting) -> List<Reason> {
  claim every reason in result { is_filled_in(reason.about, profile, sighting) }
  claim every reason in result {
    reason.about is :field(field) and field is not :surname | :forename
  }

  claim every topic: Topic {
    points_on(topic, result)
      == if topic is :field(field) and field is not :surname {
        detail_points(field, profile.known(field), sighting.person.words(field))
      } else {
        0
      }
  }

  var reasons = List<Reason>()
  for at, detail in Detail.all {
    invariant every field: Field {
      points_on(:field(field), reasons)
        == if any done: Detail { done.field == field and Int(done) < at } {
          detail_points(field, profile.known(field), sighting.person.words(field))
        } else {
          0
        }
    }

    if weigh_detail(detail, profile, sighting) is some(reason) { reasons.push(reason) }
  }

  reasons
}

fn weigh_detail(detail: Detail, profile: Profile, sighting: Sighting) -> Reason? {
  claim if result is some(reason) {
    reason.about == :field(detail.field) and is_filled_in(reason.about, profile, sighting)
  }

  claim (result?.points else 0)
    == detail_points(detail.field, profile.known(detail.field), sighting.person.words(detail.field))

  wanted = profile.known(detail.field)
  if wanted.is_empty() { return none }
  found = sighting.person.words(detail.field)
  if found.is_empty() { return none }

  for word in found {
    known = closest(wanted, word) else continue
    return Reason {
      about: :field(detail.field),
      points: detail.agrees,
      why: "{agreement(known, word)}.",
    }
  }

  disagreement(detail.field, detail.differs, wanted, found)
}

// ## Place

fn weigh_parish(profile: Profile, sighting: Sighting, nearby: Set<Text>) -> List<Reason> {
  claim every reason in result { reason.about is :parish and profile.parishes.size > 0 }
  claim every topic: Topic {
    points_on(topic, result)
      == if topic is :parish { parish_points(profile.parishes, sighting.parish, nearby) } else { 0 }
  }

  if profile.parishes.is_empty() { return [] }

  (points, why) = if profile.parishes.has(sighting.parish) {
    (15, "The ancestor is known in this parish.")
  } else if nearby.has(sighting.parish) {
    (8, "The ancestor is known in a neighboring parish.")
  } else {
    (-10, "The ancestor isn't known in or next to this parish.")
  }

  [Reason { about: :parish, points, why }]
}

// ## Dates

// Two ranges that overlap may do so by chance, and the wider of them says how easily.
fn closeness(a: Span, b: Span) -> Int {
  claim if a == any_day or b == any_day { result == 0 }

  points_for_width(max(a.days(), b.days()))
}

table points_for_width(days: Int) -> Int {
  0..=92         => 25  // 3 months
  93..=731       => 20  // 2 years
  732..=1_827    => 15  // 5 years
  1_828..=4_383  => 10  // 12 years
  4_384..=10_958 => 5   // 30 years
  else           => 0
}

// The event has been found possible, so what's left is how close the fit is.
fn weigh_dates(profile: Profile, event: Event) -> List<Reason> {
  claim every reason in result {
    (reason.about is :date and event.date != any_day)
      or (reason.about is :age and event.born != any_day)
  }

  claim points_on(:date, result)
    == date_points(profile.timeline, profile.weddings, event.kind, event.date)
  claim profile.has_dates() or result.size == 0
  claim every topic: Topic { topic is :date | :age or points_on(topic, result) == 0 }
  claim points_on(:age, result) == age_points(profile.timeline, event)

  known = profile.timeline.bounds() else panic("a timeline that has room for an event is possible")
  (for_date, why) = fit_of_date(profile.timeline, known, profile.weddings, event.kind, event.date)
  born = event.birth_range()
  for_age = if event.kind.is_as_relative() or event.is_any_infant() {
    0
  } else {
    closeness(known.born, born)
  }

  var reasons = List<Reason>()
  if for_date > 0 { reasons.push(Reason { about: :date, points: for_date, why }) }

  if for_age > 0 {
    reasons.push(Reason {
      about: :age,
      points: for_age,
      why: "The age gives a birth in {born.to_text()}, which fits {known.born.to_text()}.",
    })
  }

  reasons
}

// `known` is the bounds of `life`.
fn fit_of_date(
  life: Timeline,
  known: Bounds,
  weddings: [Span],
  kind: timeline.Kind,
  date: Span,
) -> (Int, Text) {
  claim if date == any_day { result.0 == 0 }

  match kind {
    :birth | :baptism =>
      (closeness(known.born, date), "The baptism fits a birth in {known.born.to_text()}.")
    :late_baptism => (0, "")
    :death | :burial =>
      (closeness(known.died, date), "The burial fits a death in {known.died.to_text()}.")
    :marriage => fit_of_wedding(known, weddings, date)
    :fatherhood | :motherhood => fit_of_child(life, known, kind, date)
    :wedlock => (0, "")
  }
}

fn fit_of_child(life: Timeline, known: Bounds, kind: timeline.Kind, birth: Span) -> (Int, Text) {
  claim result.0 is 0 | 5
  claim if birth == any_day { result.0 == 0 }

  if closeness(known.born, birth) == 0 { return (0, "") }

  born = relatives.born_between(usual_from_years, usual_under_years, birth)
  if life.including(Event { kind, date: birth, age: usual_parent_age, born }).bounds() is none {
    return (0, "")
  }

  (5, "A birth in {known.born.to_text()} puts the child's, in {birth.to_text()}, at a usual age.")
}

fn fit_of_wedding(known: Bounds, weddings: [Span], date: Span) -> (Int, Text) {
  claim if date == any_day { result.0 == 0 }

  same = weddings.filter(wedding => not wedding.overlap(date).is_empty())
  if same.min_by(wedding => wedding.days()) is some(wedding) and closeness(wedding, date) > 0 {
    return (closeness(wedding, date), "The date fits a marriage in {wedding.to_text()}.")
  }

  if known.born.later_by(usual_wedding_age).overlap(date).is_empty() { return (0, "") }
  (
    min(closeness(known.born, date), 5),
    "A birth in {known.born.to_text()} puts the marriage at a usual age.",
  )
}
