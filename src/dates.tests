pub fn when(text: Str) -> When { When.read(text) else panic("that isn't a date") }
pub fn age(text: Str) -> Age { Age.read(text) else panic("that isn't an age") }

fn born(stated: Str, on: Str) -> Text { age(stated).births_if_aged_on(when(on).span).to_text() }

test "a date covers every day that it could mean" {
  expect when("1790").span.to_text() == "1790-01-01/1790-12-31"
  expect when("1796-02").span.to_text() == "1796-02-01/1796-02-29"
  expect when(" 1790-03-14 ").span.to_text() == "1790-03-14"
  expect when("1785/1795-06").span.to_text() == "1785-01-01/1795-06-30"
  expect when("../1795").span.to_text() == "../1795-12-31"
  expect when("9999/..").span.to_text() == "9999-01-01/.."
  expect when(each("", " ", "../..")) == blank_date
}

test "a date that can't be is refused" {
  expect When.read(each("1790-02-30", "1795/1785", "1720/21", "179", "0999", "1790/", "soon"))
    is none
}

test "an age becomes a birth range" {
  expect born("60", "1850-06-10") == "1789-06-11/1790-06-10"
  expect born("60 Years", "1850") == "1789-01-02/1790-12-31"
  expect born("about 60", "1850-06-10") == "1786-06-11/1793-06-10"
  expect born("6 months", "1850-08-31") == "1850-02-01/1850-02-28"
  expect born("3 weeks", "1850-06-30") == "1850-06-03/1850-06-09"
  expect born("1 day", "1850-06-10") == "1850-06-09"
  expect born("infant", "1850-06-10") == "1847-06-11/1850-06-10"
  expect born("minor", "1850-06-10") == "1829-06-11/1850-06-10"
  expect born("of full age", "1850-06-10") == "1739-06-11/1829-06-10"
  expect born("60", "../1850") == "../1790-12-31"
  expect born("", "1850") == "../.." and born("60", "") == "../.."
}

test "an age that can't be is refused" {
  expect Age.read(each("-1", "111", "about", "6 moons", "1.5", "99999999999999999999")) is none
}

// 1690 to 1800, so that two centuries without a leap day are crossed.
type Birthday = Int where -102_000 <= it <= -62_000
type DaysOld = Int where 0 <= it <= 40_500

// Counts whole months as a clerk would, with none of the code's arithmetic.
fn months_between(birth: Date, day: Date) -> Int {
  12 * (day.year - birth.year) + day.month - birth.month - (if day.day < birth.day { 1 } else { 0 })
}

test "a birth range has just the days that give the stated age" (birth: Birthday, days: DaysOld) {
  today = birth + days
  months = months_between(Date.from_day_number(birth), Date.from_day_number(today))
  for unit in Unit.all {
    count = if unit.months > 0 { months / unit.months } else { days / unit.days }
    for stated in max(count - 1, 0)..=min(count + 1, unit.most) {
      said = age("{stated} {unit.name}s")
      expect said.births_if_aged_on(Span { low: today, high: today }).has(birth)
        == (stated == count)
      if stated == count { expect said.in_days().has(days) }
    }
  }
}

// The test above would pass however wide this range was.
test "an age in days is out by at most 32 days" (birth: Birthday) {
  for unit in [Unit.year, Unit.month] {
    for stated in 0..=unit.most {
      span = age("{stated} {unit.name}s").in_days()
      [soonest, latest] = [span.low + 32, span.high - 32].map(days => {
        months_between(Date.from_day_number(birth), Date.from_day_number(birth + days))
      }) else panic("there are two")

      expect soonest >= stated * unit.months and latest < (stated + 1) * unit.months
    }
  }
}

test "with leeway, a birth range has just the days that give an age so near" (
  birth: Birthday,
  days: DaysOld,
  leeway: Leeway,
) {
  today = birth + days
  years = months_between(Date.from_day_number(birth), Date.from_day_number(today)) / 12
  for stated in 0..=oldest_years {
    said = age("{stated}")
    is_near = (stated - years).abs() <= leeway
    expect said.births_if_aged_on(Span { low: today, high: today }, leeway).has(birth) == is_near
    if is_near { expect said.in_days(leeway).has(days) }
  }
}

// All that an age says on one day.
fn reading(written: Str, leeway: Leeway) -> (Span, Span) {
  (age(written).births_if_aged_on(when("1850-06-10").span, leeway), age(written).in_days(leeway))
}

test "a leeway of 3 makes a number of years what `about` does" {
  for count in 0..=oldest_years {
    for written in ["{count}", "{count} year", "{count} years"] {
      expect reading(written, 3) == reading("about {count}", 0)
    }
  }
}

test "no other age gets any leeway" {
  var others: List<Text> = ["", "infant", "minor", "full age", "of full age"]
  for unit in Unit.all {
    for count in 0..=unit.most {
      others.push("about {count} {unit.name}s")
      if unit is not :year { others.push("{count} {unit.name}s") }
    }
  }

  leeway = each(0..=3)
  for written in others { expect reading(written, leeway) == reading(written, 0) }
}

test "whatever is read can be saved and read back" (text: Text) {
  if When.read(text) is some(date) { expect When.read("{date}") == date }
  if Age.read(text) is some(stated) { expect Age.read("{stated}") == stated }
}
