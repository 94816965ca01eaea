// How a name sounds. Clerks spelled as they heard, so two spellings agree if they sound the same.

// Takes a word's letters, in lower case. The rules run in the order of the sections below, and each
// sees only what the one before has left. So no later rule needs a case for Mc, x, a doubled
// consonant or a silent ending.
pub fn sound_of(letters: Str) -> Text {
  var chars = plain_spelling(letters)
  simplify_ending(edit chars)
  sound = outline(chars)
  if sound.is_empty() { letters } else { sound }
}

fn is_vowel(char: Char) -> Bool { char is 'a' | 'e' | 'i' | 'o' | 'u' | 'y' }

// ## 1. The plain spelling

// Writes Mc as Mac, a doubled consonant once, and each letter in its plain form.
fn plain_spelling(letters: Str) -> List<Char> {
  var chars = List<Char>(), last = ' '
  chars.reserve(letters.size)
  for char in letters.chars {
    if char == last and not is_vowel(char) { continue }
    last = char
    if char == 'c' and chars is ['m'] { chars.push('a') }
    if plain_form(char) is some(plain) { chars += plain.char_list() } else { chars.push(char) }
  }

  chars
}

// Apart from x, these are the letters that have no accent for `letters_of` to take off.
table plain_form(letter: Char) -> Str? {
  'x'        => "ks"
  'æ'        => "ae"
  'œ'        => "oe"
  'ø'        => "o"
  'ł'        => "l"
  'đ' or 'ð' => "d"
  'þ'        => "th"
  else       => none
}

// ## 2. The ending

fn simplify_ending(edit chars: List<Char>) {
  // Hannah, Munroe, Barlowe and Wardlaw each end in a vowel that's heard.
  if chars is [.., vowel, 'h'] and is_vowel(vowel) { _ = chars.pop() }
  if chars is [.., 'o', 'e'] | [.., 'a' | 'o', 'w', 'e'] { _ = chars.pop() }
  if chars is [.., 'a' | 'o', 'w'] { _ = chars.pop() }

  // Grey is Gray and Cley is Clay, but Ley is Lee.
  at = chars.find_where(is_vowel) else return
  if chars[at..] is ['e', 'y'] | ['e', 'y', 'e'] and chars[..at] is not ['l'] { chars[at] = 'a' }
}

// ## 3. How each letter is heard

// Returns none if the letter is silent. The first arm that fits applies. `sound` is the outline of
// the letters before this one.
fn as_heard(chars: [Char], at: Size, sound: Str) -> Char? {
  before = chars.get(at - 1) else ' '
  after = chars.get(at + 1) else ' '
  rest = chars[at + 1..]
  match chars[at] {
    'c' if chars[..at] is ['m', 'a'] and after != 'h' and is_name_after_mac(rest) => 'k'
    'c' => if after is 'e' | 'i' | 'y' { 's' } else if after == 'h' { 'c' } else { 'k' }
    'd' if after == 'g' and next_consonants_are(rest, "gr") => none      // Rodgers
    'p' if after == 'h' and not next_consonants_are(rest, "hrd") => 'f'  // Phillips, not Shepherd
    'p' if before == 'm' and after == 's' => none
    // An h is heard after s or t, even across a vowel, as in Whitehead and Whithead.
    'h' if at > 0 and sound.chars.last() is not some('s' | 't') => none
    'w' if after == 'o' and next_consonants_are(rest, "d") => 'w'  // Grenewood
    'w' if after == 'r' or is_vowel(before) => none
    'q' => 'k'
    'v' if at > 0 => 'f'
    'z' => 's'
    'y' => 'i'
    else => chars[at]
  }
}

// A c is soft before e, i or y, but that of the prefix Mac is hard whatever follows, as in McIver.
// Macey and Macer only begin with the same letters, and capitals can't be trusted to tell which is
// meant. So it's the prefix if the rest is long enough to be a name: over three letters, or three
// like the "ins" of McInns. Three with a vowel in the middle or an e at the end are only an ending,
// as in Macere.
fn is_name_after_mac(rest: [Char]) -> Bool {
  rest.size > 3 or (rest is [_, middle, end] and not is_vowel(middle) and end != 'e')
}

fn next_consonants_are(chars: [Char], consonants: Str) -> Bool {
  chars.filter(char => not is_vowel(char)).first_items(consonants.size) == consonants.char_list()
}

// ## 4. What is kept

// Keeps the consonants that are heard, the first vowel, and whether the word ends in a vowel. That
// joins Smith with Smythe and Thackeray with Thackray, and unlike Soundex it keeps Hall from Hill.
fn outline(chars: [Char]) -> Text {
  var sound = "", last = ' ', has_vowel = false
  for at in 0..chars.size {
    heard = as_heard(chars, at, sound) else continue
    if not is_vowel(heard) {
      if heard != last { add_consonant(edit sound, heard) }
    } else if not has_vowel {
      sound.push_char(heard)
      has_vowel = true
    } else if at == chars.size - 1
        and (heard != 'e' or chars[at - 1] is 'a' | 'e' | 'i' | 'y')
        and sound.chars.last() is some(end)
        and not is_vowel(end) {
      sound.push('y')
    }

    last = heard
  }

  sound
}

// Before another consonant, er, ir and ur are one sound, as in Herst, Hirst and Hurst.
fn add_consonant(edit sound: Text, consonant: Char) {
  if (sound.strip_suffix("ir") else sound.strip_suffix("ur")) is some(start) {
    sound = start + "er"
  }

  sound.push_char(consonant)
}
