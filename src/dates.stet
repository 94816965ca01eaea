// Dates and ages as registers and researchers give them, which is seldom to the day.
import time { Date }
import ./lifespan { infancy_years, oldest_years }

// The days from `low` through `high`, or none at all if `low` is greater. These are day numbers, or
// for an age, days since birth.
pub data Span { low: Int, high: Int }

// An open end. It's far outside the calendar, and stays there when a lifetime is added to it.
const far = 10_000_000

pub const any_day: Span = Span { low: -far, high: far }
pub const no_day: Span = Span { low: far, high: -far }
pub const any_age: Span = Span { low: 0, high: far }

pub fn Span.has(self, day: Int) -> Bool { @low <= day <= @high }
pub fn Span.is_empty(self) -> Bool { @low > @high }
pub fn Span.days(self) -> Int { @high - @low + 1 }

pub fn Span.overlap(self, other: Span) -> Span {
  Span { low: max(@low, other.low), high: min(@high, other.high) }
}

pub fn Span.from(self, first: Int) -> Span { Span { ..self, low: max(@low, first) } }

// The days that are one of `gaps` after one of these.
pub fn Span.later_by(self, gaps: Span) -> Span {
  Span { low: @low + gaps.low, high: @high + gaps.high }
}

// The days that are one of `gaps` before one of these.
pub fn Span.earlier_by(self, gaps: Span) -> Span {
  Span { low: @low - gaps.high, high: @high - gaps.low }
}

// Returns none for an open end.
fn date_of(day: Int) -> Date? { Date.from_day_number(try time.DayNumber.of(day)) }

// The same date so many years later, or earlier if that's negative. Any day that's off the calendar
// counts as an open end.
pub fn years_later(day: Int, years: i8) -> Int {
  date = date_of(day) else return if day < 0 { -far } else { far }
  later = date.plus_months(12 * Int(years)) else return if years < 0 { -far } else { far }
  later.day_number()
}

// Writes the days as a `When` is written.
pub fn Span.to_text(self) -> Text {
  (first, last) = (date_of(@low).map(date => "{date}"), date_of(@high).map(date => "{date}"))
  if first is some(day) and @low == @high { day } else { "{first else ".."}/{last else ".."}" }
}

// A year, a month or a day, or a range of them such as 1785/1795, 1785/.. or ../1795-06. A blank
// one could be any day.
pub type When { written: Text = "", pub readonly span: Span = any_day }
  claim is_end(@span.low) and is_end(@span.high)

// An open end, or a day in the years 1000 to 9999.
spec fn is_end(day: Int) -> Bool { day == -far or day == far or -354_285 <= day <= 2_932_896 }

pub const blank_date: When = When {}

When is Shown {
  fn text(self) -> Text { @written }
}

pub When is FromText {
  misfit = "must be a date such as 1790, 1790-03 or 1790-03-14, or a range such as 1785/1795"

  fn read(text: Str) -> When? {
    written = text.trim()
    if written.is_empty() { return blank_date }

    (start, end) = written.cut('/')
    span = Span { low: (try read_period(start)).low, high: (try read_period(end else start)).high }
    if span.is_empty() {
      none
    } else if span == any_day {
      blank_date
    } else {
      When { written, span }
    }
  }
}

fn read_period(text: Str) -> Span? {
  claim if result is some(span) { is_end(span.low) and is_end(span.high) }

  if text == ".." { return any_day }

  (first, last) = if text.size == 4 {
    (try Date.parse("{text}-01-01"), try Date.parse("{text}-12-31"))
  } else if time.YearMonth.parse(text) is some(month) {
    (month.first_day(), month.last_day())
  } else {
    (try Date.parse(text), try Date.parse(text))
  }

  // An earlier year is a slip of the finger.
  if first.year < 1000 { return none }
  Span { low: first.day_number(), high: last.day_number() }
}

// A length of time on the calendar.
data Period { months: Int = 0, days: Int = 0 }

// Short enough to take from any date that's written.
spec fn Period.is_short(self) -> Bool { 0 <= @months <= 12 * 120 and 0 <= @days <= 4_000 }

table Unit | months: Int | days: Int | most: Int {
  year     | 12          | 0         | oldest_years
  month    | 1           | 0         | 120
  week     | 0           | 7         | 520
  day      | 0           | 1         | 3_650
}

fn Unit.times(self, count: Int) -> Period {
  Period { months: @months * count, days: @days * count }
}

// The day that is this long before `day`. An open end stays open.
fn Period.before(self, day: Int) -> Int {
  date = date_of(day) else return day
  earlier = date.plus_months(-@months) else panic("dates start in 1000, and ages are shorter")
  earlier.day_number() - @days
}

// An age as a register states it. The person had lived for `at_least`, and not yet for `under`.
pub type Age {
  written: Text = "",
  at_least: Period = Period {},
  under: Period = Period { months: 12 * (oldest_years + 1) },
}
  claim @at_least.is_short() and @under.is_short()

pub const blank_age: Age = Age {}

Age is Shown {
  fn text(self) -> Text { @written }
}

pub Age is FromText {
  is_number = true
  misfit = "must be an age up to 110, such as 34, about 60, 6 months, infant, minor or full age"

  fn read(text: Str) -> Age? {
    lower = text.lower_ascii()
    words = lower.words().list()
    written = words.join(" ")
    match words {
      [] => blank_age
      ["infant"] => Age { written, under: Unit.year.times(infancy_years) }
      ["minor"] => Age { written, under: Unit.year.times(21) }
      ["full", "age"] | ["of", "full", "age"] => Age { written, at_least: Unit.year.times(21) }
      ["about", ..] => read_count(written, words[1..], margin: 3)
      else => read_count(written, words, margin: 0)
    }
  }
}

// Reads a number and its unit, which is years if it's left out. The register itself allows `margin`
// of those units either way, as by writing "about".
fn read_count(written: Str, words: [Str], margin: Int) -> Age? {
  require 0 <= margin <= 3

  (digits, unit) = match words {
    [number] => (number, Unit.year)
    [number, name] => (number, try Unit.from_name(name.trim_suffix("s")))
    else => return none
  }

  if digits.size > 4 { return none }
  count = try digits.to_int()
  if not 0 <= count <= unit.most { return none }

  Age {
    written,
    at_least: unit.times(max(count - margin, 0)),
    under: unit.times(count + margin + 1),
  }
}

// How many years a researcher lets an age be out, either way, for one of their ancestors.
pub type Leeway = Int where 0 <= it <= 3

// Returns `at_least` and `under`, with the leeway if the age is a plain number of years.
fn Age.limits(self, leeway: Leeway) -> (Period, Period) {
  // No other way of writing an age spans exactly one year.
  if @under.months != @at_least.months + 12 { return (@at_least, @under) }

  (
    Period { ..@at_least, months: max(@at_least.months - 12 * leeway, 0) },
    Period { ..@under, months: @under.months + 12 * leeway },
  )
}

// The days on which someone could have been born, if they were this age on one of the days in `on`.
// This goes by the age alone. `Event.birth_range` also keeps to the kind of entry.
pub fn Age.births_if_aged_on(self, on: Span, leeway: Leeway = 0) -> Span {
  if self == blank_age { return any_day }
  (at_least, under) = @limits(leeway)
  Span { low: under.before(on.low) + 1, high: at_least.before(on.high) }
}

// How many days old they could have been, however the months and leap years fell. This still says
// something when the date is vague or blank.
pub fn Age.in_days(self, leeway: Leeway = 0) -> Span {
  if self == blank_age { return any_age }
  (at_least, under) = @limits(leeway)
  (least_years, under_years) = (at_least.months / 12, under.months / 12)
  shortest = 365 * least_years + 28 * (at_least.months % 12) + at_least.days
  longest = 365 * under_years + under_years.ceil_div(4) + 31 * (under.months % 12) + under.days
  Span { low: shortest, high: longest - 1 }
}
