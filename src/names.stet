// Clerks spelled as they heard, abbreviated freely and often wrote in Latin. So names and trades
// are compared by a key, which their usual spellings share.
import unicode

// Keeps just the letters, in lower case and without accents.
fn letters_of(text: Str) -> Text {
  if text.is_ascii() { return ascii_letters_of(text) }

  var letters = ""
  for char in unicode.fold_full(unicode.nfkd(text)).chars {
    if is_letter(char) { letters.push_char(char) }
  }

  letters
}

// Unicode counts these two apostrophes as letters.
fn is_letter(char: Char) -> Bool {
  unicode.is_letter(char) and char is not '\u{2bb}' | '\u{2bc}'
}

fn ascii_letters_of(text: Str) -> Text {
  var letters = ""
  letters.reserve(text.size)
  for byte in text.bytes {
    if byte.is_letter() { letters.push(byte.lower_ascii()) }
  }

  letters
}

// A word that says something. Two words agree if they have the same `key`, and are spelled alike if
// they also have the same `letters`.
pub data Word { written: Text, letters: Text, key: Text }

// Takes the letters of a word such as "---" or "[illegible]".
fn is_missing_word(letters: Str) -> Bool {
  letters.is_empty() or letters is "unknown" | "illegible"
}

// These are missing only as a whole field, since Na can be one of several forenames.
fn is_missing_field(letters: Str) -> Bool {
  is_missing_word(letters)
    or letters is "notknown" | "notstated" | "notgiven" | "notrecorded"
    or letters is "na" | "blank" | "none" | "unnamed"
}

// In a script that has no capitals, such as Chinese, one character can be a whole name.
fn is_initial(letters: Str) -> Bool {
  letters.bytes.decode_char(0) is some((letter, size))
    and size == letters.size
    and unicode.is_lower(letter)
}

fn word_of(written: Str, take letters: Text, usual_forms: Map<Text, Text>) -> Word {
  sound = sound_of(letters)
  Word { written: unicode.trim(written), letters, key: usual_forms.get(sound) else sound }
}

// Reads a whole field as one word, and returns none if it's blank.
fn read_field(written: Str, usual_forms: Map<Text, Text>) -> Word? {
  letters = letters_of(written)
  if is_blank_field(letters) { return none }
  word_of(written, letters, usual_forms)
}

fn is_blank_field(letters: Str) -> Bool { is_missing_field(letters) or is_initial(letters) }

pub fn surname(written: Str) -> Word? {
  if is_only_initials(written) { none } else { read_field(written, no_forms) }
}

// This and `has_forename` save working out how a name sounds.
pub fn is_surname(written: Str) -> Bool {
  claim result == (surname(written) is not none)

  not written.is_empty()
    and not is_only_initials(written)
    and not is_blank_field(letters_of(written))
}

pub fn has_forename(written: Str) -> Bool {
  claim result == (forenames(written).size > 0)

  split_forenames(written).any(part => not is_blank_forename(letters_of(part)))
}

fn is_blank_forename(letters: Str) -> Bool { is_missing_word(letters) or is_initial(letters) }

// As in N.N., N N or J-W. No surname is abbreviated as W.m is, so here any full stop parts them.
fn is_only_initials(written: Str) -> Bool {
  written.chars.any(parts_initials)
    and unicode.split_where(written, parts_initials)
      .all(part => is_blank_forename(letters_of(part)))
}

fn parts_initials(char: Char) -> Bool { char == '.' or is_separator(char) }

// Initials such as J.P. can be a real trade.
pub fn trade(written: Str) -> Word? { read_field(written, usual_trades) }

// Someone who was baptized Mary Ann may be buried as either.
pub fn forenames(written: Str) -> List<Word> {
  split_forenames(written).filter_map(part => forename(part))
}

fn split_forenames(written: Str) -> List<Str> {
  if is_missing_field(letters_of(written)) { return [] }

  var parts = List<Str>()
  for word in unicode.split_where(written, is_separator) {
    var start = 0
    for at, byte in word.bytes {
      if byte == '.' and not is_abbreviation(word[start..at], word[at + 1..].cut('.').0) {
        parts.push(word[start..at + 1])
        start = at + 1
      }
    }

    parts.push(word[start..])
  }

  parts
}

// The range has Unicode's hyphens and dashes.
fn is_separator(char: Char) -> Bool {
  char.is_space() or char is ',' | '/' | '-' | '\u{2010}'..='\u{2015}'
}

// Whether the texts on either side of a full stop are one name, as in Marg.t or W.m, where the
// clerk raised the last letters. They're two in J.W., Geo.W. and Wm.Henry.
fn is_abbreviation(start: Str, ending: Str) -> Bool {
  if letters_of(ending).char_count() > 2 { return false }

  both = start + ending
  if both.chars.any(unicode.is_upper) and both.chars.any(unicode.is_lower) {
    not ending.chars.any(unicode.is_upper)
  } else {
    not is_initial(letters_of(start))
  }
}

// What a field says, however it's typed. An initial, a digit or a vowel sign is too little to match
// by, but it does tell two people apart, so here it's kept.
pub fn gist(written: Str) -> Text {
  if written.is_empty() { return "" }

  folded = if written.is_ascii() {
    written.lower_ascii()
  } else {
    unicode.fold_full(unicode.nfkd(written))
  }

  var said = ""
  for char in folded.chars {
    // The capital of a dotless i is a plain I.
    if is_letter(char) or is_digit_or_sign(char) {
      said.push_char(if char == 'ı' { 'i' } else { char })
    }
  }

  if is_missing_field(said) or not said.chars.any(is_letter) { "" } else { said }
}

fn is_digit_or_sign(char: Char) -> Bool {
  match unicode.category(char) {
    :decimal_number | :letter_number | :other_number | :spacing_mark => true
    :nonspacing_mark => not is_accent(char) and not unicode.is_default_ignorable(char)
    else => false
  }
}

// Unicode's blocks of diacritical marks.
fn is_accent(char: Char) -> Bool {
  char is '\u{300}'..='\u{36f}' | '\u{1ab0}'..='\u{1aff}' | '\u{1dc0}'..='\u{1dff}'
    or char is '\u{20d0}'..='\u{20ff}' | '\u{fe20}'..='\u{fe2f}'
}

// Passes over a missing word among several forenames. That has to be wherever its letters stand,
// since spaces don't matter.
pub fn gist_of_forenames(written: Str) -> Text {
  var said = ""
  for char in gist(written).chars {
    said.push_char(char)
    if (said.strip_suffix("unknown") else said.strip_suffix("illegible")) is some(start) {
      said = copy start
    }
  }

  said
}

fn forename(written: Str) -> Word? {
  letters = letters_of(written)
  if is_blank_forename(letters) { return none }
  word = word_of(written, letters, usual_forenames)
  name = name_spelled(word.letters) else return word
  Word { ..word, key: sound_of(name) }
}

// These sound like a form of another forename, so only their exact spelling tells which is meant.
table name_spelled(letters: Str) -> Str? {
  "joan" or "joane" or "joann" or "joanne" or "jone" => "jane"                 // not John
  "johnny" or "johnnie" or "johny" or "jonny" => "john"                        // not Joanna
  "jonah"                                     => "jonah"                       // not Joanna
  "jonas" or "jonus"                          => "jonas"                       // not Johannes
  "joyce" or "joice" or "joyse" or "joise" or "joys" => "joyce"                // not Jos.
  "elias" or "ellias" or "elyas" or "ellis" or "ellys" or "ellice" => "elias"  // not Eliz.
  "neil" or "neill" or "neal" or "neale"      => "neil"                        // not Nell
  else                                        => none
}

// The lists of other forms never part two spellings that agree as surnames.
pub proof fn a_trade_agrees_by_sound(a: Str, b: Str) {
  require surname(a) is not none

  claim if surname(a)?.key == surname(b)?.key { trade(a)?.key == trade(b)?.key }
}

pub proof fn a_forename_agrees_by_sound(a: Str, b: Str) {
  require surname(a) is not none
  require not is_exception(letters_of(a)) and not is_exception(letters_of(b))

  claim if surname(a)?.key == surname(b)?.key { forename(a)?.key == forename(b)?.key }
}

// The forenames that README.md names as exceptions.
spec fn is_exception(letters: Str) -> Bool {
  letters is "joan" | "joane" | "joann" | "joanne" | "jone"
    or letters is "johnny" | "johnnie" | "johny" | "jonny"
    or letters is "elias" | "ellias" | "elyas" | "ellis" | "ellys" | "ellice"
    or letters is "jonah" | "jonas" | "jonus"
    or letters is "joyce" | "joice" | "joyse" | "joise" | "joys"
    or letters is "neil" | "neill" | "neal" | "neale"
}

fn is_vowel(char: Char) -> Bool { char is 'a' | 'e' | 'i' | 'o' | 'u' | 'y' }

// Keeps the consonants that are heard, the first vowel, and whether the word ends in a vowel. That
// joins Smith with Smythe and Thackeray with Thackray, and unlike Soundex it keeps Hall from Hill.
fn sound_of(letters: Str) -> Text {
  chars = spelled_out(letters)
  var sound = "", last = ' ', has_vowel = false
  for at, char in chars {
    before = chars.get(at - 1) else ' '
    after = chars.get(at + 1) else ' '
    rest = chars[at + 1..]
    heard = match char {
      'c' if chars[..at] is ['m', 'a'] and after != 'h' and is_name_after_mac(rest) => 'k'
      'c' => if after is 'e' | 'i' | 'y' { 's' } else if after == 'h' { 'c' } else { 'k' }
      'd' if after == 'g' and next_consonants_are(rest, "gr") => continue  // Rodgers
      'p' if after == 'h' and not next_consonants_are(rest, "hrd") => 'f'  // Phillips, not Shepherd
      'p' if before == 'm' and after == 's' => continue
      // An h is heard after s or t, even across a vowel, as in Whitehead and Whithead.
      'h' if at > 0 and sound.chars.last() is not some('s' | 't') => continue
      'w' if after == 'o' and next_consonants_are(rest, "d") => 'w'  // Grenewood
      'w' if after == 'r' or is_vowel(before) => continue
      'q' => 'k'
      'v' if at > 0 => 'f'
      'z' => 's'
      'y' => 'i'
      else => char
    }

    if not is_vowel(heard) {
      if heard != last { add_consonant(edit sound, heard) }
    } else if not has_vowel {
      sound.push_char(heard)
      has_vowel = true
    } else if rest.is_empty()
        and (heard != 'e' or before is 'a' | 'e' | 'i' | 'y')
        and sound.chars.last() is some(end)
        and not is_vowel(end) {
      sound.push('y')
    }

    last = heard
  }

  if sound.is_empty() { letters } else { sound }
}

// As in McIver or McInns, but not in Macey, Macer or Macere.
fn is_name_after_mac(rest: [Char]) -> Bool {
  rest.size > 3 or (rest is [_, middle, end] and not is_vowel(middle) and end != 'e')
}

// Writes Mc as Mac, a doubled consonant once, and each letter and ending in its plain form.
fn spelled_out(letters: Str) -> List<Char> {
  var chars = List<Char>(), last = ' '
  chars.reserve(letters.size)
  for char in letters.chars {
    if char == last and not is_vowel(char) { continue }
    last = char
    if char == 'c' and chars is ['m'] { chars.push('a') }
    if plain_form(char) is some(plain) { chars += plain.char_list() } else { chars.push(char) }
  }

  simplify_ending(edit chars)
  chars
}

fn simplify_ending(edit chars: List<Char>) {
  // Hannah, Munroe, Barlowe and Wardlaw each end in a vowel that's heard.
  if chars is [.., vowel, 'h'] and is_vowel(vowel) { _ = chars.pop() }
  if chars is [.., 'o', 'e'] | [.., 'a' | 'o', 'w', 'e'] { _ = chars.pop() }
  if chars is [.., 'a' | 'o', 'w'] { _ = chars.pop() }

  // Grey is Gray and Cley is Clay, but Ley is Lee.
  at = chars.find_where(is_vowel) else return
  if chars[at..] is ['e', 'y'] | ['e', 'y', 'e'] and chars[..at] is not ['l'] { chars[at] = 'a' }
}

// Apart from x, these are the letters that have no accent for `letters_of` to take off.
table plain_form(letter: Char) -> Str? {
  'x'        => "ks"
  'æ'        => "ae"
  'œ'        => "oe"
  'ø'        => "o"
  'ł'        => "l"
  'đ' or 'ð' => "d"
  'þ'        => "th"
  else       => none
}

fn next_consonants_are(chars: [Char], consonants: Str) -> Bool {
  chars.filter(char => not is_vowel(char)).first_items(consonants.size) == consonants.char_list()
}

// Before another consonant, er, ir and ur are one sound, as in Herst, Hirst and Hurst.
fn add_consonant(edit sound: Text, consonant: Char) {
  if (sound.strip_suffix("ir") else sound.strip_suffix("ur")) is some(start) {
    sound = start + "er"
  }

  sound.push_char(consonant)
}

// Maps the sound of each word in a group to that of the group's first.
fn usual_forms(groups: [Text]) -> Map<Text, Text> {
  var usual = Map<Text, Text>()
  for group in groups {
    sounds = group.words().map(word => sound_of(word))
    for sound in sounds {
      if usual.get(sound) is some(other) and other != sounds[0] {
        panic("two groups share a sound")
      }

      usual[sound] = sounds[0]
    }
  }

  usual
}

const no_forms: Map<Text, Text> = Map()

const usual_forenames: Map<Text, Text> = usual_forms([
  "alice alicia alce",
  "ann anna annie hannah nancy",
  "benjamin benj benjn ben",
  "catherine katharina catharina kate kitty",
  "charles chas carolus",
  "edward edw edwd edwardus ned",
  "eleanor ellen elena helen helena nell",
  "elizabeth eliz elizth eliza elizabetha betty betsy bess",
  "george geo georgius",
  "henry hy henricus harry",
  "isabel isabella",
  "james jas jacobus",
  "jane joanna johanna jenny",
  "john jno johannes johannis joannes jack",
  "joseph jos josephus",
  "margaret margt margareta peggy",
  "martha patty",
  "mary molly polly",
  "peter petrus",
  "ralph radulphus rafe",
  "richard rich richd ricardus dick",
  "robert robt robertus",
  "samuel saml sam",
  "sarah sara sally",
  "susan susanna susannah",
  "thomas thos tho tom",
  "william wm will willm gulielmus willelmus",
])

const usual_trades: Map<Text, Text> = usual_forms([
  "blacksmith smith",
  "carpenter joiner",
  "collier coalminer miner",
  "farmer yeoman husbandman",
  "innkeeper publican victualler",
  "labourer lab labr aglab agriculturallabourer farmlabourer",
  "mariner sailor seaman",
  "shoemaker cordwainer",
  "weaver webster",
])
