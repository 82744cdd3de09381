// Putting what people wrote in a line of ours, where it mustn't break the line or reorder the rest.
import unicode

// These end a line, or set the direction of all that follows them. Joiners, which emoji and Persian
// need, aren't among them.
pub fn is_control(c: Char) -> Bool {
  Int(c) is 0..=0x1f | 0x7f..=0x9f | 0x2028..=0x202e | 0x2066..=0x2069
}

// Each run of control characters becomes one space, or nothing at either end.
pub fn of(text: Str) -> Text {
  unicode.split_where(text, is_control).filter(part => not part.is_empty()).join(" ")
}

// The names for a list. Right-to-left text would take in the comma and the start of the next name,
// so a name that has any is followed by an invisible left-to-right mark.
pub fn side_by_side(names: [Text]) -> List<Text> {
  List.filled_by(names.size, i => {
    is_open = i < names.size - 1 and names[i].chars.any(is_right_to_left)
    if is_open { of(names[i]) + "\u{200e}" } else { of(names[i]) }
  })
}

// The right-to-left mark, and the blocks that Unicode keeps for scripts such as Hebrew and Arabic.
fn is_right_to_left(c: Char) -> Bool {
  Int(c) is 0x200f | 0x590..=0x8ff | 0xfb1d..=0xfdff | 0xfe70..=0xfefe | 0x10800..=0x10fff
    | 0x1e800..=0x1efff
}
