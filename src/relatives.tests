import time
import ./timeline { event, is_possible }

// The child was born on 1820-05-05.
fn baptism() -> Event { event(:baptism, "1820-05-07", "2 days") }

test "a parent is at least 12 on the day of the birth, to the day" {
  (child, twelve, eleven) =
    each(("1820-05-05", "1808-05-05", "1808-05-06"), ("1802-05-05", "1790-05-05", "1790-05-06"))
  parent = each(fatherhood(event(:birth, child)), motherhood(event(:birth, child)))
  expect is_possible([event(:birth, twelve), parent])
  expect not is_possible([event(:birth, eleven), parent])
}

test "a mother is under 56, to the day, and a father may be any age" {
  (child, younger, older) =
    each(("1820-05-05", "1764-05-06", "1764-05-05"), ("1780-05-05", "1724-05-06", "1724-05-05"))
  expect is_possible([event(:birth, younger), motherhood(event(:birth, child))])
  expect not is_possible([event(:birth, older), motherhood(event(:birth, child))])
  expect is_possible([event(:birth, "1720"), fatherhood(event(:birth, child))])
}

test "a mother lives to the birth, and a father to 300 days before it" {
  expect is_possible([event(:death, "1820-05-05"), motherhood(baptism())])
  expect not is_possible([event(:death, "1820-05-04"), motherhood(baptism())])
  expect is_possible([event(:death, "1819-07-10"), fatherhood(baptism())])
  expect not is_possible([event(:death, "1819-07-09"), fatherhood(baptism())])
}

test "the birth is on any day that the entry allows" {
  for (child, expected) in [
    (event(:baptism, "1790-03-14"), "1787-03-16/1790-03-14"),
    (event(:marriage, "1845-06-01", "25"), "1819-06-02/1820-06-01"),
    (event(:marriage, "1845-06-01", "minor"), "1824-06-02/1833-06-01"),
    (event(:burial, "../1850"), "../1850-12-31"),
    (event(:burial, "", "60"), "../.."),
  ] {
    expect fatherhood(child).date.to_text() == expected
    expect motherhood(child).date.to_text() == expected
  }
}

test "one day has to suit both a parent's age and their death" {
  child = event(:birth, each("1790/1810", ""))
  short_life = [event(:birth, "1790"), event(:death, "1800-06")]
  expect not is_possible(short_life + [each(fatherhood(child), motherhood(child))])
}

test "a spouse's wedding falls between the person's twelfth birthday and the entry's date" {
  spouse = wedlock(event(:marriage, "1850-06-10", "55"))
  expect spouse.date.to_text() == "1806-06-11/1850-06-10"
  expect is_possible([event(:death, "1806-06-11"), spouse])
  expect not is_possible([event(:death, "1806-06-10"), spouse])
  expect is_possible([event(:birth, "1838-06-10"), spouse])
  expect not is_possible([event(:birth, "1838-06-11"), spouse])
}

test "a child has no spouse, however vague the date" {
  date = each("1850-06-10", "1800/1850", "")
  expect not is_possible([wedlock(each(event(:baptism, date), event(:burial, date, "11")))])
  expect is_possible([wedlock(each(event(:late_baptism, date), event(:burial, date, "12")))])
}

// ## Against a plain model

type Month = Int where 0 <= it < 12 * 90
type Years = Int where 12 <= it <= 60

fn months_after(date: time.Date, months: Int) -> time.Date {
  date.plus_months(months) else panic("it's on the calendar")
}

fn date(text: Str) -> time.Date { time.Date.parse(text) else panic("that isn't a date") }

// The drawn days keep clear of the one by which counting in days can be out.
test "a relative is possible when some day of the person's birth suits the rules" (
  born_after: Month,
  lived: Month,
  age: Years,
  leeway: dates.Leeway,
) {
  born = months_after(date("1750-01-15"), born_after)
  died = months_after(date("1750-02-01"), born_after + lived)
  (twelve, fifty_six) = (months_after(born, 12 * 12), months_after(born, 12 * 56))
  on = date("1845-06-10")
  (first, last) =
    (months_after(on, -12 * (age + leeway + 1)), months_after(on, -12 * (age - leeway)))

  var as_father = false, as_mother = false, as_spouse = false
  for number in first.day_number() + 1..=last.day_number() {
    birth = time.Date.from_day_number(number)
    if twelve <= birth and number - died.day_number() <= 300 { as_father = true }
    if twelve <= birth < fifty_six and birth <= died { as_mother = true }
    if max(months_after(birth, 12 * 12), twelve) <= min(on, died) { as_spouse = true }
  }

  life = [event(:birth, "{born}"), event(:death, "{died}")]
  entry = event(:late_baptism, "{on}", "{age}", leeway)
  expect is_possible(life + [fatherhood(entry)]) == as_father
  expect is_possible(life + [motherhood(entry)]) == as_mother
  expect is_possible(life + [wedlock(entry)]) == as_spouse
}
