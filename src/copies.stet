// What a name or a trade says, for telling whether one entry is a copy of another. Every saved
// rejection depends on this, so read the comment on `Entry.fingerprint` before changing it.
import unicode
import ./names

// What a field says, however it's typed. An initial, a digit or a vowel sign is too little to match
// by, but it does tell two people apart, so here it's kept.
pub fn gist(written: Str) -> Text {
  if written.is_empty() { return "" }

  var said = ""
  for char in names.folded(written).chars {
    // The capital of a dotless i is a plain I.
    if names.is_letter(char) or is_digit_or_sign(char) {
      said.push_char(if char == 'ı' { 'i' } else { char })
    }
  }

  if names.is_missing_field(said) or not said.chars.any(names.is_letter) { "" } else { said }
}

fn is_digit_or_sign(char: Char) -> Bool {
  match unicode.category(char) {
    :decimal_number | :letter_number | :other_number | :spacing_mark => true
    :nonspacing_mark => not is_accent(char) and not unicode.is_default_ignorable(char)
    else => false
  }
}

// Unicode's blocks of diacritical marks.
fn is_accent(char: Char) -> Bool {
  char is '\u{300}'..='\u{36f}' | '\u{1ab0}'..='\u{1aff}' | '\u{1dc0}'..='\u{1dff}'
    or char is '\u{20d0}'..='\u{20ff}' | '\u{fe20}'..='\u{fe2f}'
}

// Passes over a missing word among several forenames. That has to be wherever its letters stand,
// since spaces don't matter.
pub fn gist_of_forenames(written: Str) -> Text {
  var said = ""
  for char in gist(written).chars {
    said.push_char(char)
    for word in names.missing_words {
      if said.strip_suffix(word) is some(start) {
        said = copy start
        break
      }
    }
  }

  said
}
