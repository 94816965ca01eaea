fn surname_keys(names: Str) -> Set<Text> {
  Set.of(names.split(',').map(name => surname(name)?.key else panic("it's blank")))
}

fn forename_keys(names: Str) -> Set<Text> { Set.of(forenames(names).map(word => word.key)) }

test "a surname's usual spellings agree" {
  spellings = each(
    "Smith,Smyth,SMYTHE",
    "Thackeray,Thackray,Thackwray,Thackery",
    "Clark,Clarke",
    "Taylor,Tailor,Tayler",
    "Thompson,Thomson",
    "Johnson,Jonson",
    "Phillips,Philips,Fillips",
    "Brown,Browne,Broun",
    "Reid,Read,Reade",
    "Bailey,Bayly,Baillie",
    "French,ffrench",
    "O'Brien,O Brien,OBryan",
    "Müller,Muller",
    "Иванов,ИВАНОВ",
  )

  expect surname_keys(spellings).size == 1
}

test "surnames that sound the same agree" {
  spellings = each(
    "Gray,Grey",
    "Stephens,Stevens",
    "Dixon,Dickson",
    "Hirst,Hurst",
    "Rogers,Rodgers",
    "Shepherd,Sheppard",
    "Pearson,Pierson",
    "Greenwood,Grenewood",
    "McDonald,MacDonald",
    "Hannah,Hanna",
  )

  expect surname_keys(spellings).size == 1
}

test "the spellings that README.md's table covers agree" {
  spellings = each(
    "Whitehead,Whithead",
    "McIntosh,MacIntosh,Mackintosh",
    "Phoebe,Phœbe",
    "Caesar,Cæsar",
    "Moller,Møller",
    "O'Brien,O\u{2bc}Brien",
  )

  expect surname_keys(spellings).size == 1
}

// Two ways of writing one sound, which README.md says are caught. In each, ^ stands for the
// consonants that begin a name, * for a syllable and $ for an ending.
table Habit    | one: Str   | other: Str {
  doubled      | "^atton"   | "^aton"
  i_or_y       | "^ill$"    | "^yll$"
  later_vowel  | "*ton"     | "*ten"
  silent_e     | "*"        | "*e"
  last_vowel   | "*ley"     | "*lie"
  last_vowel_e | "*ly"      | "*lye"
  last_h       | "*ah"      | "*a"
  ay_or_ey     | "^ay"      | "^ey"
  ir_or_ur     | "^irt$"    | "^urt$"
  ear_or_ier   | "^ears$"   | "^iers$"
  c_or_k       | "^acon"    | "^akon"
  s_or_z       | "^as$"     | "^az$"
  ph_or_f      | "^eph$"    | "^ef$"
  ph_or_v      | "^eph$"    | "^ev$"
  x_or_cks     | "^ox$"     | "^ocks$"
  ger_or_dger  | "^oger$"   | "^odger$"
  mps_or_ms    | "^omps$"   | "^oms$"
  herd         | "^epherd$" | "^eppard$"
  wood         | "*wood"    | "*ewood"
  mc_or_mac    | "Mc*$"     | "Mac*$"
  mc_or_mack   | "McI*$"    | "Macki*$"
  apostrophe   | "O'*$"     | "O\u{2bc}*$"
}

type Start = b | d | gr | h | k | m | sh | st | w
type Syllable = ald | ben | cam | gill | holm | kent | port | thorn
type Ending = nothing | ing | on | ley | s

// A made-up name, which can be written by any habit.
data Pattern { start: Start, syllable: Syllable, ending: Ending }

fn Pattern.written(self, habit: Str) -> Text {
  ending = if @ending is :nothing { "" } else { @ending.name }
  habit.replace("^", @start.name).replace("*", @syllable.name).replace("$", ending)
}

test "a habit of spelling never hides a surname" (pattern: Pattern) {
  for habit in Habit.all {
    expect surname(pattern.written(habit.one))?.key == surname(pattern.written(habit.other))?.key
  }
}

// Every run of three of these letters. They're all that a rule looks for beside another letter.
fn triples() -> List<Text> {
  letters = "acdeghilmoprstwxyþ".char_list()
  letters.flat_map(a => letters.flat_map(b => letters.map(c => "{a}{b}{c}")))
}

fn key_of(name: Str) -> Text { surname(name)?.key else panic("it's blank") }

test "a doubled consonant never matters, wherever it stands" {
  (head, tail) = (each("", "mc", "mac", "ba"), each("", "y", "od", "erd"))
  for middle in triples() {
    name = head + middle + tail
    for (at, char) in unicode.char_indices(name) {
      if not is_vowel(char) {
        expect key_of("{name[..at]}{char}{name[at..]}") == key_of(name)
      }
    }
  }
}

// Some of these agreed through their w or their e, and mustn't be parted by hearing the o.
test "o, oe and ow are one ending after any syllable, and it's heard" {
  head = each("Mc", "Mac", "Ba", "Pi")
  for middle in triples() {
    stem = head + middle
    for ending in ["oe", "ow", "owe", "aw"] { expect key_of(stem + ending) == key_of(stem + "o") }
    expect key_of(stem + "loe") != key_of(stem + "l")
  }
}

test "ay and ey agree after any consonants, but for Ley" {
  consonants = "bcdfghjklmnpqrstvwxz".chars.map(char => "{char}")
  for first in consonants + ["", "sc", "sch", "sp"] {
    for start in consonants.map(second => first + second) {
      if start == "mc" { continue }  // That's a syllable of its own.
      expect (key_of(start + "ay") == key_of(start + "ey")) == (start is not "l" | "ll")
    }
  }
}

// As README.md says, a vowel does matter beside c, p or w, or between two of the same sound.
test "a later vowel can be left out between any two consonants" (pattern: Pattern) {
  for first in "bdfgklmnrstvxz".chars {
    for second in "bdfhjklmnrst".chars {
      if "{first}{second}" is "vf" | "xs" | "zs" or first == second { continue }
      (head, tail) = (pattern.written("^al{first}"), pattern.written("{second}ill$"))
      for vowel in "aeiouy".chars {
        expect surname("{head}{vowel}{tail}")?.key == surname(head + tail)?.key
      }
    }
  }
}

// These are the letters that registers in western Europe and Poland use, beyond a to z.
test "a letter with an accent, a stroke or a join agrees with its plain form" (pattern: Pattern) {
  marked = "à á â ã ä å æ ç è é ê ë ì í î ï ð ñ ò ó ô õ ö ø ù ú û ü ý þ ÿ ß œ ą ć đ ę ł ń ś ź ż ſ"
  plain =
    "a a a a a a ae c e e e e i i i i d n o o o o o o u u u u y th y ss oe a c d e l n s z z s"
  for at, letter in marked.words() {
    bare = plain.words().get(at) else panic("each letter has a plain form")
    for habit in ["^#n$", "*#$"] {
      name = pattern.written(habit)
      expect surname(unicode.upper(name.replace("#", letter)))?.key
        == surname(name.replace("#", bare))?.key
    }
  }
}

// A rule that joins two spellings could easily part one of them from a third.
test "all of a surname's spellings agree with each other" {
  spellings = each(
    "Gray,Graye,Grey,Greye",
    "Lee,Lea,Ley",
    "Reynolds,Renolds",
    "Stephens,Stefens,Stevens,Steavens",
    "Dixon,Dixson,Dickson,Dikson",
    "Hirst,Hurst,Herst,Hyrste",
    "Myers,Miers,Mires",
    "Rogers,Roggers,Rodgers,Rodgars",
    "Shepherd,Shephard,Shepheard,Sheppherd,Sheppard,Shepard",
    "Greenwood,Grenewood,Grenewod,Grenwode",
    "Matthews,Mathewes",
    "Haworth,Hawarth",
    "McKay,McKaye,MacKay,Mackey,Mackie",
    "McRae,McRay,Macrae",
    "McInns,McIns,MacInns,Mackinns",
    "Macer,Macere,Maser",
    "Wardlaw,Wardlawe,Wardlow,Wardlowe,Wardloe,Wardlo",
    "Askew,Askewe,Askue",
  )

  expect surname_keys(spellings).size == 1
}

test "a last e that is heard isn't told from a silent one, as README.md says" {
  expect surname_keys(each("Montague,Montagu", "Phoebe,Phoeby", "Andrew,Androw")).size == 2
}

test "different surnames don't agree" {
  names = "Hall,Hill,Hull,Holt,Ball,Bailey,Smith,Sneed,Thacker,Thackeray,Baker,Barker,Иванов,王"
    + ",Bell,Wood,Ward,Bridges,Briggs,Macey,Mackey,Murray,Merry,Lee,Law,Vane,Fane,McDonald,McDougall"
  expect surname_keys(names).size == names.split(',').count()
}

test "a forename agrees with its abbreviations, its pet forms and its Latin" {
  forms = each(
    "William Wm. Gulielmus Willyam",
    "John Jno Johannes Jhon",
    "Mary Maria Marie Polly",
    "Elizabeth Elisabeth Eliz. Betty",
    "Catherine Katherine Kate",
    "Ann Anne Hannah",
  )

  expect forename_keys(forms).size == 1
}

test "each form of a forename agrees with its own other spellings" {
  forms = each(
    "Hannah Hanna Hanah Ann",
    "Ellen Elen Ellin Eleanor",
    "Helen Hellen",
    "Isabella Isabela",
    "Eliza Elisa Eliz. Elis.",
    "Betty Bettie Elizabeth",
    "Nancy Nancey",
    "Sally Salley",
    "Susannah Susana",
    "Johannes Johanes John Jno Jon",
    "Rebecca Rebekah",
    "Stephen Steven",
    "Joan Joanne Joanna Johannah Jane",
  )

  expect forename_keys(forms).size == 1
}

test "forenames that only sound a little alike don't agree" {
  names = each(
    "John Joan",
    "John Jane",
    "Mary Martha",
    "Edmund Edward",
    "Ellen Allen",
    "Joseph Joyce Josiah",
    "Elizabeth Elias",
    "Elizabeth Ellis",
    "John Jonas",
    "Jane Jonah",
    "Jane Johnny",
    "Eleanor Neil",
  )

  expect forename_keys(names).size == names.words().count()
}

test "of two forenames that sound alike, the exact spelling says which is meant" {
  (one, other) = each(
    ("Jane Joan Joane Joann Joanne Jone", "John Jon Johne"),
    ("John Johnny Johnnie Johny Jonny", "Jane Joanna Joana"),
    ("Jonah", "Jane Joannah"),
    ("Jonas Jonus", "John Johannes Joanes"),
    ("Joyce Joice Joyse Joise Joys", "Joseph Jos. Joss"),
    ("Elias Ellias Elyas Ellis Ellys Ellice", "Elizabeth Eliz. Elliz."),
    ("Neil Neill Neal Neale", "Eleanor Nell Nel"),
  )

  expect forename_keys(one).size == 1 and forename_keys(other).size == 1
  expect forename_keys(one) != forename_keys(other)
}

test "different forenames don't agree" {
  expect forename_keys("John Joan James Mary Mark Martha Margaret Ann Ellen Allen").size == 10
  expect forename_keys(usual_forenames.values().join(" ")).size
    == Set.of(usual_forenames.values()).size
}

test "each of several forenames counts, but an initial doesn't" {
  expect forenames("Mary-Ann J. Rose").map(word => word.written) == ["Mary", "Ann", "Rose"]
}

table Given | text: Str {
  john      | "John"
  mary      | "Mary"
  wm        | "Wm."
  geo       | "Geo."
  j         | "J."
  w         | "W."
  e_acute   | "É."
}

// What's typed between two forenames. A `stop` adds nothing to one that ends in a full stop.
table Gap     | text: Str {
  space       | " "
  stop        | "."
  comma       | ","
  slash       | "/"
  hyphen      | "-"
  true_hyphen | "\u{2010}"
  no_break    | "\u{2011}"
  dash        | "\u{2013}"
}

fn typed_with(given: [Given], gaps: [Gap]) -> Text {
  var text = ""
  for at, one in given {
    if at > 0 and not (gaps[at - 1] is :stop and text.ends_with(".")) {
      text.add(gaps[at - 1].text)
    }

    text.add(one.text)
  }

  text
}

test "forenames and initials say the same, whatever is typed between them" (
  given: [Given; 3],
  gaps: [Gap; 2],
) {
  typed = typed_with(given, gaps)
  expect forenames(typed).map(word => word.letters)
    == given.filter(one => one is not :j | :w | :e_acute).map(one => letters_of(one.text))
  expect gist_of_forenames(typed) == given.map(one => letters_of(one.text)).join("")
}

test "initials alone are never a name, however they're typed" (given: [Given; 3], gaps: [Gap; 2]) {
  typed = typed_with(given.filter(one => one is :j | :w | :e_acute), gaps)
  for text in [typed, unicode.lower(typed), unicode.nfd(typed)] {
    expect forenames(text).is_empty() and surname(text) is none
  }
}

table Initial | text: Str {
  j           | "j"
  n           | "n"
  e_acute     | "é"
  zhe         | "ж"
}

// An initial, and what's typed before it.
data Typed { gap: Gap, initial: Initial, is_capital: Bool }

fn Typed.letter(self) -> Text {
  if @is_capital { unicode.upper(@initial.text) } else { @initial.text }
}

test "initials are blank in a surname, whatever their case and whatever parts them" (
  first: Typed,
  rest: [Typed; 3],
) {
  var text = first.letter()
  for next in rest {
    text.add(next.gap.text + next.letter())
    expect surname(text) is none and not is_surname(text)
    expect surname(text + first.gap.text) is none

    // A whole word makes it a name.
    expect surname(text + first.gap.text + "Holt") is not none
  }
}

test "initials with nothing between them are a surname, and so is a name that begins with one" {
  expect surname(each("JW", "O Brien", "O'B", "D-Arcy", "李 王")) is not none
}

test "a full stop inside an abbreviation doesn't split it" {
  forms = each(
    "William W.m Will.m WILL.M",
    "Margaret Marg.t Marg.t. marg.t MARG.T",
    "Elizabeth Eliz.th",
    "John J.no Jn.o",
    "Daniel Dan.l",
  )

  expect forenames(forms).size == forms.words().count() and forename_keys(forms).size == 1
}

test "a digit or a vowel sign doesn't change which names and trades agree" {
  expect trade("Private, 14th Foot")?.key == trade("Private, 76th Foot")?.key
  expect forename_keys("Twin1 Twin2").size == 1 and surname_keys("राम,रीमा").size == 1
}

test "a trade may be written as initials" {
  expect trade("J.P.") is not none and trade("J.P.")?.key == trade("JP")?.key
  expect trade("J P")?.key == trade("JP")?.key
}

test "a trade agrees with its other names" {
  expect trade("Ag. Lab.")?.key == trade("laborer")?.key
  expect trade("Cordwainer")?.key == trade("shoe maker")?.key
  expect trade("weaver")?.key != trade("tailor")?.key
}

test "each name for a trade agrees with its own other spellings" {
  names = each(
    "joiner joyner carpenter",
    "cordwainer cordwayner",
    "sailor saylor",
    "victualler victualer",
  )

  expect Set.of(names.words().map(name => trade(name)?.key else panic("it's blank"))).size == 1
}

test "what stands in for a blank is blank" {
  blank = each("", "  ", "---", "?", "[illegible]", "Unknown", "X")
  expect surname(blank) is none and trade(blank) is none and forenames(blank).is_empty()
}

test "a bare initial is blank in any alphabet that has capitals" {
  initial = each("Ø", "Æ.", "Ł.", "þ", "Ж.", "Ω", "É.")
  expect surname(initial) is none and trade(initial) is none and forenames(initial).is_empty()
  expect forenames("Mary {initial}").map(word => word.written) == ["Mary"]
}

test "a name that is written as one character isn't an initial" {
  expect surname(each("李", "김")) is not none
}

test "a name that only contains or resembles a blank isn't one" {
  name = each("Blanke", "Nunn", "Nona", "Knott", "Nathan", "Na Young", "John not stated")
  expect surname(name) is not none and trade(name) is not none
  expect forenames(name).size == name.words().count()
}

test "an unknown forename beside another is left out" {
  expect forenames("Mary [illegible] unknown").map(word => word.written) == ["Mary"]
  expect forenames("J. R.").is_empty()
}

test "any word that isn't blank has a key" (text: Text) {
  if surname(text) is some(word) { expect not word.key.is_empty() }
}
