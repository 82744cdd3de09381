test "case, spaces and punctuation are ignored" {
  typed =
    each("ferry godmother", "FERRYGODMOTHER", " Ferry-God mother! ", "“Ferry,\u{a0}Godmother”…")
  expect key(typed) == "ferrygodmother"
  expect key("Bo's Boat") == key("bo’s boat")
}

test "a near miss doesn't match" {
  typed =
    each("Fairy Godmother", "Ferry Godmothers", "The Ferry Godmother", "Godmother Ferry", "Ferry")
  expect key(typed) != key("Ferry Godmother")
  expect key("Salt & Pepper") != key("Salt and Pepper")
}

test "digits and accents count" {
  expect key("Studio 54") != key(each("Studio 45", "Studio"))
  expect key("Café") != key("Cafe")
  expect key("कल") != key("काल")
}

test "the same letters match however a keyboard writes them" {
  expect key("CAFÉ") == key("cafe\u{301}")
  expect key("Straße") == key("STRASSE")
  expect key("Οδός Ένα") == key("ΟΔΌΣΈΝΑ")
  expect key("Ｔｏｋｙｏ・丸") == key("tokyo 丸")
  expect key("H₂O") == key("h2o")
  expect key("½ Pint") == key("1/2 pint")
}

test "symbols, emoji and invisible characters are ignored" {
  expect key(each("Acme™", "Acme ❤️", "Ac\u{200b}me", "Acme+", "Acme ≠")) == "acme"
  expect key("Pier 1\u{fe0f}\u{20e3}") == "pier1"
  expect key(each("", "?!", "❤️", "\u{3164}")) == ""
}

test "the emoji ℹ️ isn't the letter i, but a keycap's digit is still a digit" {
  name = each("Acme \u{2139}\u{fe0f}", "Acme \u{2139}")
  expect key(name) == key("Acme") and key(name) != key("Acme i")
  expect key("Studio 5️⃣4️⃣") == key("Studio 54")
}

test "a symbol that Unicode splits in two leaves nothing behind" {
  // a quaver twice, and a sign
  symbol = each("\u{1d160}", "\u{1d158}\u{1d165}\u{1d16e}", "\u{2adc}")
  expect key("Acme {symbol}") == "acme" and key(symbol) == ""
}

test "the Ukrainian apostrophe and the Arabic stroke that stretches a word aren't letters" {
  expect key("М\u{2bc}ята") == key("М'ята")
  expect key("جم\u{640}\u{640}يل") == key("جميل")
}

// The alphabet is Unicode's, and no one language's.
test "Turkish capitals don't match, and the Hawaiian okina is a letter" {
  expect key("İpek") != key("ipek") and key("Işık") != key("ışık")
  expect key("Hawai\u{2bb}i") != key("Hawai'i")
}

test "ASCII names agree with a plain model" (bytes: List<u8>) {
  var name = "", expected = ""
  for byte in bytes {
    c = Char(byte % 128)
    name.push_char(c)
    if c is 'a'..='z' | 'A'..='Z' | '0'..='9' { expected.push_char(c) }
  }

  expect key(name) == expected.lower_ascii()
}

// ## Every script

fn all_characters() -> List<Char> {
  var all = List<Char>()
  for code in 0..0x11_0000 {
    if not (0xd800 <= code < 0xe000) { all.push(Char(code)) }
  }

  all
}

test "every space, punctuation mark, symbol and control character is ignored" {
  kept = all_characters().filter(c => {
    unicode.category(c).label[0] is 'Z' | 'P' | 'S' | 'C' and key("a{c}b") != "ab"
  })

  expect kept == []
}

// Unicode lists the digits as emoji too, since a keycap starts with one.
fn all_emoji() -> Set<Char> {
  var all = Set<Char>()
  for property in ["Emoji", "Extended_Pictographic", "Emoji_Component"] {
    ranges = unicode.property_ranges(property) else panic("Unicode has that property")
    for range in ranges.chunks(2) {
      for code in range[0]..=range[1] {
        if Char(code) is not '0'..='9' { all.add(Char(code)) }
      }
    }
  }

  all
}

test "every emoji is ignored, whatever category Unicode puts it in" {
  emoji = all_emoji()
  expect emoji.has('🐧') and not emoji.has('$')
  kept = all_characters().filter(c => emoji.has(c) and key("a{c}b{c}\u{fe0f}") != "ab")
  expect kept == []
}

fn visible_letters_and_digits() -> List<Char> {
  emoji = all_emoji()
  all_characters().filter(c => {
    unicode.category(c).label[0] is 'L' | 'N'
      and not unicode.is_default_ignorable(c)
      and not emoji.has(c)
  })
}

test "every letter and digit counts, however its accents are typed" {
  letters = visible_letters_and_digits()
  punctuation = ['\u{2bc}', '\u{640}', '\u{7fa}']
  expect letters.filter(c => key("a{c}b") == "ab") == punctuation
  expect letters.filter(c => key(unicode.nfd("a{c}b")) != key("a{c}b")) == []
}

test "every letter matches its capital and its small form, except for the Turkish dotless i" {
  unmatched = visible_letters_and_digits().filter(c => {
    name: Text = "a{c}"
    key(unicode.upper(name)) != key(name) or key(unicode.lower(name)) != key(name)
  })

  expect unmatched == ['ı']
}

// Each row is one letter or digit, in the ways that people write it. This model was written by
// hand, and uses none of Unicode's tables. Rows that look alike are in different scripts.
const spellings: List<List<Text>> = [
  ["e", "E", "Ｅ"],
  ["é", "É", "e\u{301}", "E\u{301}"],
  ["è", "È", "e\u{300}"],
  ["ệ", "Ệ", "e\u{323}\u{302}", "E\u{302}\u{323}", "ê\u{323}"],
  ["\u{435}", "\u{415}"],
  ["ё", "Ё", "\u{435}\u{308}"],
  ["σ", "ς", "Σ"],
  ["カ", "ｶ"],
  ["ガ", "カ\u{3099}", "ｶ\u{ff9e}"],
  ["力"],
  ["한", "\u{1112}\u{1161}\u{11ab}"],
  ["क"],
  ["का"],
  ["\u{628}", "\u{fe91}"],
  ["2", "２", "²", "₂"],
]

// What a reader wouldn't call a letter, whatever Unicode files it under.
const apostrophes: List<Text> = [
  "'",
  "’",
  "‘",
  "`",
  "´",
  "′",
  "＇",
  "\u{2bc}",
  "\u{55a}",
  "\u{5f3}",
]

const strokes: List<Text> = ["-", "_", "—", "\u{5be}", "\u{640}", "\u{7fa}", "\u{180a}"]

const fillers: List<Text> =
  ["", " ", "\u{3000}", "…", "・", "।", "™", "\u{200d}", "❤️", "ℹ️"] + apostrophes + strokes

// One of those letters, which way it's spelled, and what follows it.
data Keystrokes { letter: u8, spelling: u8, filler: u8 }

fn written(name: [Keystrokes]) -> Text {
  var text = ""
  for it in name {
    ways = spellings[Int(it.letter) % spellings.size]
    text.add(ways[Int(it.spelling) % ways.size] + fillers[Int(it.filler) % fillers.size])
  }

  text
}

test "names in many scripts agree with a plain model" (name: List<Keystrokes>) {
  plain = name.map(it => Keystrokes { ..it, spelling: 0, filler: 0 })
  expect key(written(name)) == written(plain)
}
