// How a name sounds. Clerks spelled as they heard, so two spellings agree if they sound the same.

fn is_vowel(char: Char) -> Bool { char is 'a' | 'e' | 'i' | 'o' | 'u' | 'y' }

// Keeps the consonants that are heard, the first vowel, and whether the word ends in a vowel. That
// joins Smith with Smythe and Thackeray with Thackray, and unlike Soundex it keeps Hall from Hill.
pub fn sound_of(letters: Str) -> Text {
  chars = spelled_out(letters)
  var sound = "", last = ' ', has_vowel = false
  for at, char in chars {
    before = chars.get(at - 1) else ' '
    after = chars.get(at + 1) else ' '
    rest = chars[at + 1..]
    heard = match char {
      'c' if chars[..at] is ['m', 'a'] and after != 'h' and is_name_after_mac(rest) => 'k'
      'c' => if after is 'e' | 'i' | 'y' { 's' } else if after == 'h' { 'c' } else { 'k' }
      'd' if after == 'g' and next_consonants_are(rest, "gr") => continue  // Rodgers
      'p' if after == 'h' and not next_consonants_are(rest, "hrd") => 'f'  // Phillips, not Shepherd
      'p' if before == 'm' and after == 's' => continue
      // An h is heard after s or t, even across a vowel, as in Whitehead and Whithead.
      'h' if at > 0 and sound.chars.last() is not some('s' | 't') => continue
      'w' if after == 'o' and next_consonants_are(rest, "d") => 'w'  // Grenewood
      'w' if after == 'r' or is_vowel(before) => continue
      'q' => 'k'
      'v' if at > 0 => 'f'
      'z' => 's'
      'y' => 'i'
      else => char
    }

    if not is_vowel(heard) {
      if heard != last { add_consonant(edit sound, heard) }
    } else if not has_vowel {
      sound.push_char(heard)
      has_vowel = true
    } else if rest.is_empty()
        and (heard != 'e' or before is 'a' | 'e' | 'i' | 'y')
        and sound.chars.last() is some(end)
        and not is_vowel(end) {
      sound.push('y')
    }

    last = heard
  }

  if sound.is_empty() { letters } else { sound }
}

// As in McIver or McInns, but not in Macey, Macer or Macere.
fn is_name_after_mac(rest: [Char]) -> Bool {
  rest.size > 3 or (rest is [_, middle, end] and not is_vowel(middle) and end != 'e')
}

// Writes Mc as Mac, a doubled consonant once, and each letter and ending in its plain form.
fn spelled_out(letters: Str) -> List<Char> {
  var chars = List<Char>(), last = ' '
  chars.reserve(letters.size)
  for char in letters.chars {
    if char == last and not is_vowel(char) { continue }
    last = char
    if char == 'c' and chars is ['m'] { chars.push('a') }
    if plain_form(char) is some(plain) { chars += plain.char_list() } else { chars.push(char) }
  }

  simplify_ending(edit chars)
  chars
}

fn simplify_ending(edit chars: List<Char>) {
  // Hannah, Munroe, Barlowe and Wardlaw each end in a vowel that's heard.
  if chars is [.., vowel, 'h'] and is_vowel(vowel) { _ = chars.pop() }
  if chars is [.., 'o', 'e'] | [.., 'a' | 'o', 'w', 'e'] { _ = chars.pop() }
  if chars is [.., 'a' | 'o', 'w'] { _ = chars.pop() }

  // Grey is Gray and Cley is Clay, but Ley is Lee.
  at = chars.find_where(is_vowel) else return
  if chars[at..] is ['e', 'y'] | ['e', 'y', 'e'] and chars[..at] is not ['l'] { chars[at] = 'a' }
}

// Apart from x, these are the letters that have no accent for `letters_of` to take off.
table plain_form(letter: Char) -> Str? {
  'x'        => "ks"
  'æ'        => "ae"
  'œ'        => "oe"
  'ø'        => "o"
  'ł'        => "l"
  'đ' or 'ð' => "d"
  'þ'        => "th"
  else       => none
}

fn next_consonants_are(chars: [Char], consonants: Str) -> Bool {
  chars.filter(char => not is_vowel(char)).first_items(consonants.size) == consonants.char_list()
}

// Before another consonant, er, ir and ur are one sound, as in Herst, Hirst and Hurst.
fn add_consonant(edit sound: Text, consonant: Char) {
  if (sound.strip_suffix("ir") else sound.strip_suffix("ur")) is some(start) {
    sound = start + "er"
  }

  sound.push_char(consonant)
}
