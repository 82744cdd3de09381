test "case, spaces and punctuation are ignored" {
  typed =
    each("ferry godmother", "FERRYGODMOTHER", " Ferry-God mother! ", "“Ferry,\u{a0}Godmother”…")
  expect key(typed) == "ferrygodmother"
  expect key("Bo's Boat") == key("bo’s boat")
}

test "a near miss doesn't match" {
  typed =
    each("Fairy Godmother", "Ferry Godmothers", "The Ferry Godmother", "Godmother Ferry", "Ferry")
  expect key(typed) != key("Ferry Godmother")
  expect key("Salt & Pepper") != key("Salt and Pepper")
}

test "digits and accents count" {
  expect key("Studio 54") != key(each("Studio 45", "Studio"))
  expect key("Café") != key("Cafe")
  expect key("कल") != key("काल")
}

test "the same letters match however a keyboard writes them" {
  expect key("CAFÉ") == key("cafe\u{301}")
  expect key("Straße") == key("STRASSE")
  expect key("Οδός Ένα") == key("ΟΔΌΣΈΝΑ")
  expect key("Ｔｏｋｙｏ・丸") == key("tokyo 丸")
  expect key("H₂O") == key("h2o")
  expect key("½ Pint") == key("1/2 pint")
}

test "symbols, emoji and invisible characters are ignored" {
  expect key(each("Acme™", "Acme ❤️", "Ac\u{200b}me", "Acme+", "Acme ≠")) == "acme"
  expect key("Pier 1\u{fe0f}\u{20e3}") == "pier1"
  expect key(each("", "?!", "❤️", "\u{3164}")) == ""
}

test "ASCII names agree with a plain model" (bytes: List<u8>) {
  var name = "", expected = ""
  for byte in bytes {
    c = Char(byte % 128)
    name.push_char(c)
    if c is 'a'..='z' | 'A'..='Z' | '0'..='9' { expected.push_char(c) }
  }

  expect key(name) == expected.lower_ascii()
}
