import ./dates { Age, Leeway, When }

pub fn event(kind: Kind, date: Str, age: Str = "", leeway: Leeway = 0) -> Event {
  span = (When.read(date) else panic("that isn't a date")).span
  stated = Age.read(age) else panic("that isn't an age")
  Event {
    kind,
    date: span,
    age: stated.in_days(leeway),
    born: stated.births_if_aged_on(span, leeway),
  }
}

pub fn is_possible(events: [Event]) -> Bool { Timeline.of(events).bounds() is not none }

test "nothing happens before birth or after burial" {
  expect not is_possible([event(:birth, "1790"), event(each(Kind.all), "1789")])
  kind = each(Kind.all)
  too_late = if kind is :fatherhood { "1791-02-26" } else { "1790-05-02" }
  expect not is_possible([event(:burial, "1790-05-01"), event(kind, too_late)])
  expect is_possible([event(:baptism, "1790-05-01"), event(:burial, "1790-05-01")])
}

test "a child doesn't marry, and a widow may marry again" {
  birth = event(:birth, "1770-05-01")
  expect not is_possible([birth, event(:marriage, "1782-04-30")])
  expect is_possible([birth, event(:marriage, "1782-05-01"), event(:marriage, "1820")])
  expect not is_possible([event(:marriage, "1790", "11")])
}

test "only a late baptism can come long after the birth" {
  expect not is_possible([event(:baptism, "1790"), event(:marriage, "1795")])
  expect is_possible([event(:late_baptism, "1790"), event(:marriage, "1785")])
  expect not is_possible([event(:baptism, "1790", "3")])
}

test "nobody is baptized or buried twice, though one event may be recorded twice" {
  kind = each(Kind.baptism, Kind.late_baptism, Kind.burial)
  expect not is_possible([event(kind, "1790-05-01"), event(kind, "1790-05-02")])
  expect is_possible([event(kind, "1790-05-01"), event(kind, "1790")])
}

test "nobody lives past 111" {
  expect is_possible([event(:birth, "1700"), event(:death, "1810", "110")])

  // The limit is in days, and allows for the two more leap days that another 111 years could have.
  expect is_possible([event(:birth, "1700-06-01"), event(:death, "1811-06-02")])
  expect not is_possible([event(:birth, "1700-06-01"), event(:death, "1811-06-03")])
}

test "an age counts even when its date is blank" {
  child = [event(:birth, "1790"), event(:death, "1800")]
  expect not is_possible(child + [event(:burial, "", "70")])
  expect is_possible(child + [event(:burial, "", "10")])
}

test "events that each fit the birth can still clash with each other" {
  (birth, wedding) = (event(:birth, "1780/1800"), event(:marriage, "1800"))
  burial = event(:burial, "1845/1855", "50")
  expect is_possible([birth, wedding]) and is_possible([birth, burial])
  expect not is_possible([birth, wedding, burial])
}

test "each event narrows the birth and the death" {
  events = [event(:baptism, "1790-03-14"), event(:burial, "1850-06-10", "60")]
  bounds = Timeline.of(events).bounds() else panic("they fit")
  expect bounds.born.to_text() == "1789-06-11/1790-03-14"
  expect bounds.died.to_text() == "1850-05-11/1850-06-10"
}
