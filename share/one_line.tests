// Those that a name can't have, by way of Unicode's tables where they have a class for them.
fn control_characters() -> List<Char> {
  var all = List<Char>()
  for code in 0..0xd800 {
    if unicode.category(Char(code)).label == "Cc" or code is 0x2028..=0x202e | 0x2066..=0x2069 {
      all.push(Char(code))
    }
  }

  all
}

pub const controls: List<Char> = control_characters()

// A word, and a run of control characters to go before it.
pub data Part { first: u8, more: List<u8>, word: u8 }

// A name as it was saved, and as it should read.
pub fn built_from(start: List<u8>, parts: [Part], end: List<u8>) -> (Text, Text) {
  words = ["Auk", "7", "Ж🐦", "a\u{200d}b", "Sea Biscuit", "https://evil.example/x"]
  var saved = run_of(start) + "Tern", shown = "Tern"
  for part in parts {
    word = words[Int(part.word) % words.size]
    saved.add(run_of([part.first] + part.more) + word)
    shown.add(" {word}")
  }

  (saved + run_of(end), shown)
}

fn run_of(picks: [u8]) -> Text {
  picks.map(it => Text("{controls[Int(it) % controls.size]}")).join("")
}

test "each run of control characters becomes one space, or nothing at an end" (
  start: List<u8>,
  parts: List<Part>,
  end: List<u8>,
) {
  (saved, shown) = built_from(start, parts, end)
  expect of(saved) == shown and side_by_side([saved, saved]) == [shown, shown]
}

// Without the mark, "Cafe אב" and "גד Bar" would trade their Hebrew words, and the 7 of "7 Up"
// would jump into the name before it.
test "a name with right-to-left text is closed off from the next by a left-to-right mark" {
  var characters: List<Char> = ['\u{200f}', '\u{61c}', '٣']
  for code in 0..0x2_0000 {
    if 0xd800 <= code < 0xe000 or not unicode.is_letter(Char(code)) { continue }
    script = unicode.script(Char(code))
    if script is :hebrew | :arabic | :syriac | :thaana | :nko | :adlam | :phoenician {
      characters.push(Char(code))
    }
  }

  expect characters.has('א') and characters.has('ب')
  for c in characters {
    expect side_by_side(["1{c}", "7 Up", "a{c}"]) == ["1{c}\u{200e}", "7 Up", "a{c}"]
  }
}
