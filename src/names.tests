import ./copies

pub fn surname_keys(names: Str) -> Set<Text> {
  Set.of(names.split(',').map(name => surname(name)?.key else panic("it's blank")))
}

pub fn forename_keys(names: Str) -> Set<Text> { Set.of(forenames(names).map(word => word.key)) }

test "each of several forenames counts, but an initial doesn't" {
  expect forenames("Mary-Ann J. Rose").map(word => word.written) == ["Mary", "Ann", "Rose"]
}

table Given | text: Str {
  john      | "John"
  mary      | "Mary"
  wm        | "Wm."
  geo       | "Geo."
  j         | "J."
  w         | "W."
  e_acute   | "É."
}

// What's typed between two forenames. A `stop` adds nothing to one that ends in a full stop.
table Gap     | text: Str {
  space       | " "
  stop        | "."
  comma       | ","
  slash       | "/"
  hyphen      | "-"
  true_hyphen | "\u{2010}"
  no_break    | "\u{2011}"
  dash        | "\u{2013}"
}

fn typed_with(given: [Given], gaps: [Gap]) -> Text {
  var text = ""
  for at, one in given {
    if at > 0 and not (gaps[at - 1] is :stop and text.ends_with(".")) {
      text.add(gaps[at - 1].text)
    }

    text.add(one.text)
  }

  text
}

test "forenames and initials say the same, whatever is typed between them" (
  given: [Given; 3],
  gaps: [Gap; 2],
) {
  typed = typed_with(given, gaps)
  expect forenames(typed).map(word => word.letters)
    == given.filter(one => one is not :j | :w | :e_acute).map(one => letters_of(one.text))
  expect copies.gist_of_forenames(typed) == given.map(one => letters_of(one.text)).join("")
}

test "initials alone are never a name, however they're typed" (given: [Given; 3], gaps: [Gap; 2]) {
  typed = typed_with(given.filter(one => one is :j | :w | :e_acute), gaps)
  for text in [typed, unicode.lower(typed), unicode.nfd(typed)] {
    expect forenames(text).is_empty() and surname(text) is none
  }
}

table Initial | text: Str {
  j           | "j"
  n           | "n"
  e_acute     | "é"
  zhe         | "ж"
}

// An initial, and what's typed before it.
data Typed { gap: Gap, initial: Initial, is_capital: Bool }

fn Typed.letter(self) -> Text {
  if @is_capital { unicode.upper(@initial.text) } else { @initial.text }
}

test "initials are blank in a surname, whatever their case and whatever parts them" (
  first: Typed,
  rest: [Typed; 3],
) {
  var text = first.letter()
  for next in rest {
    text.add(next.gap.text + next.letter())
    expect surname(text) is none and not is_surname(text)
    expect surname(text + first.gap.text) is none

    // A whole word makes it a name.
    expect surname(text + first.gap.text + "Holt") is not none
  }
}

test "initials with nothing between them are a surname, and so is a name that begins with one" {
  expect surname(each("JW", "O Brien", "O'B", "D-Arcy", "李 王")) is not none
}

test "a full stop inside an abbreviation doesn't split it" {
  forms = each(
    "William W.m Will.m WILL.M",
    "Margaret Marg.t Marg.t. marg.t MARG.T",
    "Elizabeth Eliz.th",
    "John J.no Jn.o",
    "Daniel Dan.l",
  )

  expect forenames(forms).size == forms.words().count() and forename_keys(forms).size == 1
}

test "a digit or a vowel sign doesn't change which names and trades agree" {
  expect trade("Private, 14th Foot")?.key == trade("Private, 76th Foot")?.key
  expect forename_keys("Twin1 Twin2").size == 1 and surname_keys("राम,रीमा").size == 1
}

test "a trade may be written as initials" {
  expect trade("J.P.") is not none and trade("J.P.")?.key == trade("JP")?.key
  expect trade("J P")?.key == trade("JP")?.key
}

test "what stands in for a blank is blank" {
  blank = each("", "  ", "---", "?", "[illegible]", "Unknown", "X")
  expect surname(blank) is none and trade(blank) is none and forenames(blank).is_empty()
}

test "a bare initial is blank in any alphabet that has capitals" {
  initial = each("Ø", "Æ.", "Ł.", "þ", "Ж.", "Ω", "É.")
  expect surname(initial) is none and trade(initial) is none and forenames(initial).is_empty()
  expect forenames("Mary {initial}").map(word => word.written) == ["Mary"]
}

test "a name that is written as one character isn't an initial" {
  expect surname(each("李", "김")) is not none
}

test "a name that only contains or resembles a blank isn't one" {
  name = each("Blanke", "Nunn", "Nona", "Knott", "Nathan", "Na Young", "John not stated")
  expect surname(name) is not none and trade(name) is not none
  expect forenames(name).size == name.words().count()
}

test "an unknown forename beside another is left out" {
  expect forenames("Mary [illegible] unknown").map(word => word.written) == ["Mary"]
  expect forenames("J. R.").is_empty()
}

test "any word that isn't blank has a key" (text: Text) {
  if surname(text) is some(word) { expect not word.key.is_empty() }
}
