// When two spellings are the same name.
part proofs/matching

import unicode

// Two names match if they have the same key, which is their letters and digits with the case
// folded. Accents count, but not whether one was typed as a separate character.
pub fn key(name: Str) -> Text {
  // So two ASCII names match just if they have the same letters and digits, in the same order.
  claim if is_ascii(name) {
    result == name.bytes.filter(b => is_plain(b)).map(b => b.lower_ascii())
  }

  // NFKC makes "H₂O" into "H2O". Symbols have to go before that, or "™" would become letters, and
  // again after it, since it spells "½" with a slash.
  plain = unicode.nfkc(letters_of(unicode.nfc(name)))
  proof ascii_is_not_decomposed(letters_in(name))
  proof plain_names_are_lowered(plain)
  unicode.name_key(letters_of(plain))
}

// In any script, two names match if they differ only in their spaces, punctuation and symbols.
pub proof fn only_letters_matter(a: Str, b: Str) {
  require letters_in(unicode.nfc_spec(a)) == letters_in(unicode.nfc_spec(b))

  claim key(a) == key(b)
}

spec fn is_ascii(text: [u8]) -> Bool {
  every byte in text { byte < 128 }
}

spec fn is_plain(byte: u8) -> Bool { byte is 'a'..='z' | 'A'..='Z' | '0'..='9' }

spec fn letters_in(text: [u8]) -> [u8] {
  utf8_chars(text)
    .flat_map(c => if unicode.is_scalar_value(c) and counts(Char(c)) { utf8_of(c) } else { [] })
}

// Whether it's a visible letter, accent or number.
spec fn counts(c: Char) -> Bool {
  opaque

  if unicode.is_default_ignorable_spec(Int(c)) or Int(c) is 0x338 | 0x1d165 | 0x1d16e..=0x1d172 {
    return false
  }

  if Int(c) is 0x2bc | 0x640 | 0x7fa | 0x2139 { return false }
  category = unicode.category(c)
  (unicode.is_word_char(c) and category is not :enclosing_mark) or category is :other_number
}

fn letters_of(text: Str) -> Text {
  claim result == letters_in(text)
  claim if is_ascii(text) { result == text.bytes.filter(b => is_plain(b)) }

  proof ascii_letters_are_plain(text)
  var letters = ""
  for c in text.chars {
    invariant letters.bytes + letters_in(_rest) == letters_in(text)

    if is_letter_or_digit(c) { letters.push_char(c) }
  }

  letters
}

// Unicode classes some invisible characters as letters or accents, such as the one that follows
// many emoji.
fn is_letter_or_digit(c: Char) -> Bool {
  claim result == counts(c)

  if unicode.is_default_ignorable(c) { return false }
  if is_part_of_symbol(c) or is_used_as_punctuation(c) or is_used_as_emoji(c) { return false }
  match unicode.category(c) {
    :other_number => true
    :enclosing_mark => false
    else => unicode.is_word_char(c)
  }
}

// NFC splits a few symbols in two, and Unicode classes the second part as an accent. These are the
// slash that negates a sign, and a musical note's stem and flags.
fn is_part_of_symbol(c: Char) -> Bool { c is '\u{338}' | '\u{1d165}' | '\u{1d16e}'..='\u{1d172}' }

// Unicode classes these as letters so that they don't split a word. They're the Ukrainian
// apostrophe, and the strokes that stretch a word in Arabic and N'Ko.
fn is_used_as_punctuation(c: Char) -> Bool { c is '\u{2bc}' | '\u{640}' | '\u{7fa}' }

// ℹ️ is the one emoji that Unicode classes as a letter.
fn is_used_as_emoji(c: Char) -> Bool { c == '\u{2139}' }
