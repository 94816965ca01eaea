import unicode
import ./names { surname, surname_keys }

// A rule that joins two spellings could easily part one of them from a third, so each surname has
// all of its spellings in one list.
test "all of a surname's spellings agree with each other" {
  spellings = each(
    // Case, accents and punctuation.
    "O'Brien,O\u{2bc}Brien,O Brien,OBryan",
    "Müller,Muller",
    "Moller,Møller",
    "Phoebe,Phœbe",
    "Caesar,Cæsar",
    "Иванов,ИВАНОВ",

    // Vowels.
    "Smith,Smyth,SMYTHE",
    "Thackeray,Thackray,Thackwray,Thackery",
    "Taylor,Tailor,Tayler",
    "Brown,Browne,Broun",
    "Reid,Read,Reade",
    "Pearson,Pierson",
    "Whitehead,Whithead",
    "Reynolds,Renolds",
    "Hirst,Hurst,Herst,Hyrste",
    "Myers,Miers,Mires",
    "Matthews,Mathewes",
    "Haworth,Hawarth",

    // Consonants.
    "Thompson,Thomson",
    "Johnson,Jonson",
    "Phillips,Philips,Fillips",
    "French,ffrench",
    "Stephens,Stefens,Stevens,Steavens",
    "Dixon,Dixson,Dickson,Dikson",
    "Rogers,Roggers,Rodgers,Rodgars",
    "Shepherd,Shephard,Shepheard,Sheppherd,Sheppard,Shepard",
    "Greenwood,Grenewood,Grenewod,Grenwode",

    // Endings.
    "Clark,Clarke",
    "Bailey,Bayly,Baillie",
    "Hannah,Hanna",
    "Gray,Graye,Grey,Greye",
    "Lee,Lea,Ley",
    "Wardlaw,Wardlawe,Wardlow,Wardlowe,Wardloe,Wardlo",
    "Askew,Askewe,Askue",

    // Mc and Mac.
    "McDonald,MacDonald",
    "McIntosh,MacIntosh,Mackintosh",
    "McKay,McKaye,MacKay,Mackey,Mackie",
    "McRae,McRay,Macrae",
    "McInns,McIns,MacInns,Mackinns",
    "Macer,Macere,Maser",
  )

  expect surname_keys(spellings).size == 1
}

// Two ways of writing one sound, which README.md says are caught. In each, ^ stands for the
// consonants that begin a name, * for a syllable and $ for an ending.
table Habit    | one: Str   | other: Str {
  doubled      | "^atton"   | "^aton"
  i_or_y       | "^ill$"    | "^yll$"
  later_vowel  | "*ton"     | "*ten"
  silent_e     | "*"        | "*e"
  last_vowel   | "*ley"     | "*lie"
  last_vowel_e | "*ly"      | "*lye"
  last_h       | "*ah"      | "*a"
  ay_or_ey     | "^ay"      | "^ey"
  ir_or_ur     | "^irt$"    | "^urt$"
  ear_or_ier   | "^ears$"   | "^iers$"
  c_or_k       | "^acon"    | "^akon"
  s_or_z       | "^as$"     | "^az$"
  ph_or_f      | "^eph$"    | "^ef$"
  ph_or_v      | "^eph$"    | "^ev$"
  x_or_cks     | "^ox$"     | "^ocks$"
  ger_or_dger  | "^oger$"   | "^odger$"
  mps_or_ms    | "^omps$"   | "^oms$"
  herd         | "^epherd$" | "^eppard$"
  wood         | "*wood"    | "*ewood"
  mc_or_mac    | "Mc*$"     | "Mac*$"
  mc_or_mack   | "McI*$"    | "Macki*$"
  apostrophe   | "O'*$"     | "O\u{2bc}*$"
}

type Start = b | d | gr | h | k | m | sh | st | w
type Syllable = ald | ben | cam | gill | holm | kent | port | thorn
type Ending = nothing | ing | on | ley | s

// A made-up name, which can be written by any habit.
data Pattern { start: Start, syllable: Syllable, ending: Ending }

fn Pattern.written(self, habit: Str) -> Text {
  ending = if @ending is :nothing { "" } else { @ending.name }
  habit.replace("^", @start.name).replace("*", @syllable.name).replace("$", ending)
}

test "a habit of spelling never hides a surname" (pattern: Pattern) {
  for habit in Habit.all {
    expect surname(pattern.written(habit.one))?.key == surname(pattern.written(habit.other))?.key
  }
}

// Every run of three of these letters. They're all that a rule looks for beside another letter.
fn triples() -> List<Text> {
  letters = "acdeghilmoprstwxyþ".char_list()
  letters.flat_map(a => letters.flat_map(b => letters.map(c => "{a}{b}{c}")))
}

fn key_of(name: Str) -> Text { surname(name)?.key else panic("it's blank") }

test "a doubled consonant never matters, wherever it stands" {
  (head, tail) = (each("", "mc", "mac", "ba"), each("", "y", "od", "erd"))
  for middle in triples() {
    name = head + middle + tail
    for (at, char) in unicode.char_indices(name) {
      if not is_vowel(char) {
        expect key_of("{name[..at]}{char}{name[at..]}") == key_of(name)
      }
    }
  }
}

// Some of these agreed through their w or their e, and mustn't be parted by hearing the o.
test "o, oe and ow are one ending after any syllable, and it's heard" {
  head = each("Mc", "Mac", "Ba", "Pi")
  for middle in triples() {
    stem = head + middle
    for ending in ["oe", "ow", "owe", "aw"] { expect key_of(stem + ending) == key_of(stem + "o") }
    expect key_of(stem + "loe") != key_of(stem + "l")
  }
}

test "ay and ey agree after any consonants, but for Ley" {
  consonants = "bcdfghjklmnpqrstvwxz".chars.map(char => "{char}")
  for first in consonants + ["", "sc", "sch", "sp"] {
    for start in consonants.map(second => first + second) {
      if start == "mc" { continue }  // That's a syllable of its own.
      expect (key_of(start + "ay") == key_of(start + "ey")) == (start is not "l" | "ll")
    }
  }
}

// As README.md says, a vowel does matter beside c, p or w, or between two of the same sound.
test "a later vowel can be left out between any two consonants" (pattern: Pattern) {
  for first in "bdfgklmnrstvxz".chars {
    for second in "bdfhjklmnrst".chars {
      if "{first}{second}" is "vf" | "xs" | "zs" or first == second { continue }
      (head, tail) = (pattern.written("^al{first}"), pattern.written("{second}ill$"))
      for vowel in "aeiouy".chars {
        expect surname("{head}{vowel}{tail}")?.key == surname(head + tail)?.key
      }
    }
  }
}

// These are the letters that registers in western Europe and Poland use, beyond a to z.
test "a letter with an accent, a stroke or a join agrees with its plain form" (pattern: Pattern) {
  marked = "à á â ã ä å æ ç è é ê ë ì í î ï ð ñ ò ó ô õ ö ø ù ú û ü ý þ ÿ ß œ ą ć đ ę ł ń ś ź ż ſ"
  plain =
    "a a a a a a ae c e e e e i i i i d n o o o o o o u u u u y th y ss oe a c d e l n s z z s"
  for at, letter in marked.words() {
    bare = plain.words().get(at) else panic("each letter has a plain form")
    for habit in ["^#n$", "*#$"] {
      name = pattern.written(habit)
      expect surname(unicode.upper(name.replace("#", letter)))?.key
        == surname(name.replace("#", bare))?.key
    }
  }
}

test "a last e that is heard isn't told from a silent one, as README.md says" {
  expect surname_keys(each("Montague,Montagu", "Phoebe,Phoeby", "Andrew,Androw")).size == 2
}

test "different surnames don't agree" {
  names = "Hall,Hill,Hull,Holt,Ball,Bailey,Smith,Sneed,Thacker,Thackeray,Baker,Barker,Иванов,王"
    + ",Bell,Wood,Ward,Bridges,Briggs,Macey,Mackey,Murray,Merry,Lee,Law,Vane,Fane,McDonald,McDougall"
  expect surname_keys(names).size == names.split(',').count()
}
