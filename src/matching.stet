// When two spellings are the same name.
import unicode

// Two names match if they have the same key, which is their letters and digits with the case
// folded. Accents count, but not whether one was typed as a separate character.
pub fn key(name: Str) -> Text {
  // NFKC makes "H₂O" into "H2O". Symbols have to go before that, or "™" would become letters, and
  // again after it, since it spells "½" with a slash.
  plain = unicode.nfkc(letters_of(unicode.nfc(name)))
  unicode.name_key(letters_of(plain))
}

fn letters_of(text: Str) -> Text {
  var letters = ""
  for c in text.chars {
    if is_letter_or_digit(c) { letters.push_char(c) }
  }

  letters
}

// Unicode classes some invisible characters as letters or accents, such as the one that follows
// many emoji.
fn is_letter_or_digit(c: Char) -> Bool {
  if unicode.is_default_ignorable(c) or is_part_of_symbol(c) { return false }
  match unicode.category(c) {
    :other_number => true
    :enclosing_mark => false
    else => unicode.is_word_char(c)
  }
}

// NFC splits a few symbols in two, and Unicode classes the second part as an accent. These are the
// slash that negates a sign, and a musical note's stem and flags.
fn is_part_of_symbol(c: Char) -> Bool { c is '\u{338}' | '\u{1d165}' | '\u{1d16e}'..='\u{1d172}' }
