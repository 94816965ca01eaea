import time { Date }

test "the limits in days are these" {
  expect (infancy.high, lifetime.high) == (1_094, 40_542)
  expect (youngest_spouse, youngest_parent, childbearing.high) == (4_383, 4_382, 20_453)
  expect (usual_wedding_age.low, usual_wedding_age.high) == (5_844, 16_801)
  expect (usual_parent_age.low, usual_parent_age.high) == (5_843, 16_801)
}

// The calendar repeats every 400 years.
test "the fewest and the most days in so many years are the calendar's" {
  for years in 1..=100 {
    lengths = List.filled_by(400, at => {
      first = Date.parse("{1600 + at}-06-01") else panic("that isn't a date")
      last = first.plus_months(12 * years) else panic("it's on the calendar")
      last.day_number() - first.day_number()
    })

    expect lengths.max() == most_days_in(years)
    expect lengths.min() == fewest_days_in(years)
  }
}
