// What Unicode's tables say about ASCII.
part of matching

proof fn ascii_letters_are_plain(text: [u8]) {
  claim if is_ascii(text) { letters_in(text) == text.filter(b => is_plain(b)) }

  if text.size > 0 and is_ascii(text) {
    ascii_letters_are_plain(text[1..])
    ascii_counts_if_plain(text[0])
  }
}

proof fn ascii_counts_if_plain(byte: u8) {
  require byte < 128

  claim counts(Char(byte)) == is_plain(byte)
}

proof fn ascii_is_not_decomposed(text: [u8]) {
  claim if is_ascii(text) { unicode.compat_decompose_spec(utf8_chars(text)) == text }

  if text.size > 0 and is_ascii(text) { ascii_is_not_decomposed(text[1..]) }
}

proof fn ascii_folds_to_lower(text: [u8]) {
  require is_ascii(text)

  claim unicode.fold_full_spec(utf8_chars(text)) == text.map(b => b.lower_ascii())

  if text.size > 0 { ascii_folds_to_lower(text[1..]) }
}

proof fn plain_names_are_lowered(name: Str) {
  spec lower = name.bytes.map(b => b.lower_ascii())
  claim if name.bytes.all(b => is_plain(b)) { unicode.name_key(name) == lower }

  if name.bytes.all(b => is_plain(b)) { ascii_folds_to_lower(name) }
}
