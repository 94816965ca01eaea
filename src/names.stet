// Reads a name or a trade as words that can be compared, or as a blank. A word's key is its sound
// (src/sounds.stet), or that of the name which it's a form of (src/name_forms.stet).
import unicode
import ./name_forms { name_spelled, usual_forenames, usual_trades }
import ./sounds { sound_of }

// ## Letters

// The text in lower case, with each accent parted from its letter.
pub fn folded(text: Str) -> Text {
  if text.is_ascii() { text.lower_ascii() } else { unicode.fold_full(unicode.nfkd(text)) }
}

// Keeps just the letters, in lower case and without accents.
fn letters_of(text: Str) -> Text {
  if text.is_ascii() { return ascii_letters_of(text) }

  var letters = ""
  for char in folded(text).chars {
    if is_letter(char) { letters.push_char(char) }
  }

  letters
}

// Unicode counts these two apostrophes as letters.
pub fn is_letter(char: Char) -> Bool {
  unicode.is_letter(char) and char is not '\u{2bb}' | '\u{2bc}'
}

fn ascii_letters_of(text: Str) -> Text {
  var letters = ""
  letters.reserve(text.size)
  for byte in text.bytes {
    if byte.is_letter() { letters.push(byte.lower_ascii()) }
  }

  letters
}

// ## Blanks

// These stand in for a name, even among several forenames.
pub const missing_words = ["unknown", "illegible"]

// Takes the letters of a word such as "---" or "[illegible]".
fn is_missing_word(letters: Str) -> Bool { letters.is_empty() or missing_words.has(letters) }

// These are missing only as a whole field, since Na can be one of several forenames.
pub fn is_missing_field(letters: Str) -> Bool {
  is_missing_word(letters)
    or letters is "notknown" | "notstated" | "notgiven" | "notrecorded"
    or letters is "na" | "blank" | "none" | "unnamed"
}

// In a script that has no capitals, such as Chinese, one character can be a whole name.
fn is_initial(letters: Str) -> Bool {
  letters.bytes.decode_char(0) is some((letter, size))
    and size == letters.size
    and unicode.is_lower(letter)
}

fn is_blank_field(letters: Str) -> Bool { is_missing_field(letters) or is_initial(letters) }

fn is_blank_forename(letters: Str) -> Bool { is_missing_word(letters) or is_initial(letters) }

// As in N.N., N N or J-W. No surname is abbreviated as W.m is, so here any full stop parts them.
fn is_only_initials(written: Str) -> Bool {
  written.chars.any(parts_initials)
    and unicode.split_where(written, parts_initials)
      .all(part => is_blank_forename(letters_of(part)))
}

fn parts_initials(char: Char) -> Bool { char == '.' or is_separator(char) }

// ## Words

// A word that says something. Two words agree if they have the same `key`, and are spelled alike if
// they also have the same `letters`.
pub data Word { written: Text, letters: Text, key: Text }

// Keeps the first word in each spelling.
pub fn distinct(words: [Word]) -> List<Word> {
  var seen = Set<Text>()
  words.filter(word => seen.add(word.letters))
}

fn word_of(written: Str, take letters: Text, usual_forms: Map<Text, Text>) -> Word {
  sound = sound_of(letters)
  Word { written: unicode.trim(written), letters, key: usual_forms.get(sound) else sound }
}

// Reads a whole field as one word, and returns none if it's blank.
fn read_field(written: Str, usual_forms: Map<Text, Text>) -> Word? {
  letters = letters_of(written)
  if is_blank_field(letters) { return none }
  word_of(written, letters, usual_forms)
}

const no_forms: Map<Text, Text> = Map()

pub fn surname(written: Str) -> Word? {
  if is_only_initials(written) { none } else { read_field(written, no_forms) }
}

// This and `has_forename` save working out how a name sounds.
pub fn is_surname(written: Str) -> Bool {
  claim result == (surname(written) is not none)

  not written.is_empty()
    and not is_only_initials(written)
    and not is_blank_field(letters_of(written))
}

pub fn has_forename(written: Str) -> Bool {
  claim result == (forenames(written).size > 0)

  split_forenames(written).any(part => not is_blank_forename(letters_of(part)))
}

// Initials such as J.P. can be a real trade.
pub fn trade(written: Str) -> Word? { read_field(written, usual_trades) }

// Someone who was baptized Mary Ann may be buried as either.
pub fn forenames(written: Str) -> List<Word> {
  split_forenames(written).filter_map(part => forename(part))
}

fn forename(written: Str) -> Word? {
  letters = letters_of(written)
  if is_blank_forename(letters) { return none }
  word = word_of(written, letters, usual_forenames)
  name = name_spelled(word.letters) else return word
  Word { ..word, key: sound_of(name) }
}

// ## Splitting forenames

fn split_forenames(written: Str) -> List<Str> {
  if is_missing_field(letters_of(written)) { return [] }

  var parts = List<Str>()
  for word in unicode.split_where(written, is_separator) {
    var start = 0
    for at, byte in word.bytes {
      if byte == '.' and not is_abbreviation(word[start..at], word[at + 1..].cut('.').0) {
        parts.push(word[start..at + 1])
        start = at + 1
      }
    }

    parts.push(word[start..])
  }

  parts
}

// The range has Unicode's hyphens and dashes.
fn is_separator(char: Char) -> Bool {
  char.is_space() or char is ',' | '/' | '-' | '\u{2010}'..='\u{2015}'
}

// Whether the texts on either side of a full stop are one name, as in Marg.t or W.m, where the
// clerk raised the last letters. They're two in J.W., Geo.W. and Wm.Henry.
fn is_abbreviation(start: Str, ending: Str) -> Bool {
  if letters_of(ending).char_count() > 2 { return false }

  both = start + ending
  if both.chars.any(unicode.is_upper) and both.chars.any(unicode.is_lower) {
    not ending.chars.any(unicode.is_upper)
  } else {
    not is_initial(letters_of(start))
  }
}

// ## What agrees as a surname agrees anywhere

// The lists of other forms never part two spellings that agree as surnames.
pub proof fn a_trade_agrees_by_sound(a: Str, b: Str) {
  require surname(a) is not none

  claim if surname(a)?.key == surname(b)?.key { trade(a)?.key == trade(b)?.key }
}

pub proof fn a_forename_agrees_by_sound(a: Str, b: Str) {
  require surname(a) is not none
  require not is_exception(letters_of(a)) and not is_exception(letters_of(b))

  claim if surname(a)?.key == surname(b)?.key { forename(a)?.key == forename(b)?.key }
}

// The forenames that README.md names as exceptions.
spec fn is_exception(letters: Str) -> Bool {
  letters is "joan" | "joane" | "joann" | "joanne" | "jone"
    or letters is "johnny" | "johnnie" | "johny" | "jonny"
    or letters is "elias" | "ellias" | "elyas" | "ellis" | "ellys" | "ellice"
    or letters is "jonah" | "jonas" | "jonus"
    or letters is "joyce" | "joice" | "joyse" | "joise" | "joys"
    or letters is "neil" | "neill" | "neal" | "neale"
}
