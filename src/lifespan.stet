// The limits of a life, and the usual ages in it. The messages in `Problem` and in `Age`'s `misfit`
// quote some of them.
//
// A limit is set in years, and a timeline counts in days. But the same number of years isn't always
// the same number of days, so each limit says which way it rounds. That's why one can be a day out.
// Where a date is at hand, code also applies the years themselves, by the calendar.
import ./dates { Span }

// So many years never have more days than this.
fn most_days_in(years: Int) -> Int { 365 * years + years.ceil_div(4) }

// Up to 100 years never have fewer, even if they take in 1800, which had no leap day.
fn fewest_days_in(years: Int) -> Int { 365 * years + max(years / 4 - 1, 0) }

// ## Infancy

// An infant is under this age, and so is anyone at a `baptism`.
pub const infancy_years = 3

// The fewest days, so that a `baptism` with an age of 3 is always refused. The price is that the
// day before a third birthday can be ruled out.
pub const infancy: Span = Span { low: 0, high: fewest_days_in(infancy_years) - 1 }

// ## Marrying and having children

// Nobody marries or has a child before this age.
pub const youngest_years = 12

// The most days, so that a wedding with an age of 11 is always refused. The price is that a twelfth
// birthday can be ruled out.
pub const youngest_spouse = most_days_in(youngest_years)

// The fewest days, so that no real parent is ruled out. src/relatives.stet does the rest by the
// calendar.
pub const youngest_parent = fewest_days_in(youngest_years)

// A mother is under this age.
pub const childbearing_years = 56

// Both ends are as wide as they can be, and src/relatives.stet does the rest here too.
pub const childbearing: Span = Span {
  low: youngest_parent,
  high: most_days_in(childbearing_years) - 1,
}

// A father may have died this many days before the birth.
pub const pregnancy = 300

// ## The usual ages

// A wedding or a child earns points at an age of 16 to 45.
pub const usual_from_years = 16
pub const usual_under_years = 46

// A wedding is judged only in days, and both ends take the most. So a sixteenth birthday can be a
// day short.
pub const usual_wedding_age: Span = Span {
  low: most_days_in(usual_from_years),
  high: most_days_in(usual_under_years) - 1,
}

// A parent is judged by the calendar too, so both ends are as wide as they can be.
pub const usual_parent_age: Span = Span {
  low: fewest_days_in(usual_from_years),
  high: most_days_in(usual_under_years) - 1,
}

// ## Death and burial

// The greatest age that a register may state.
pub const oldest_years = 110

// The most days, so that nobody of that age is ruled out.
pub const lifetime: Span = Span { low: 0, high: most_days_in(oldest_years + 1) - 1 }

// The days from a death to its burial.
pub const until_burial: Span = Span { low: 0, high: 30 }
