// Returns each character that has this Unicode property.
fn chars_with(property: Str) -> List<Char> {
  ranges = unicode.property_ranges(property) else panic("Unicode has this property")
  var chars = List<Char>()
  for range in ranges.chunks(2) {
    for code in range[0]..=range[1] { chars.push(Char.of(u32(code)) else panic("no surrogates")) }
  }

  chars
}

test "no name holds a character that leaves no mark, except for a space between words" {
  for c in chars_with(each("Default_Ignorable_Code_Point", "White_Space", "Format", "Control")) {
    expect Name.of("{c}") is none and Name.of("{c}A") is none and Name.of("A{c}") is none
    expect (Name.of("A{c}1") is not none) == (c == ' ')
  }

  // Unicode counts the blank Braille cell as a symbol.
  expect Name.of("A\u{2800}") is none
}

test "a name may be in any script" {
  ignorable = Set.of(chars_with("Default_Ignorable_Code_Point") + ['\u{2800}'])
  for c in chars_with(each("Letter", "Mark", "Number", "Punctuation", "Symbol")) {
    expect ignorable.has(c) or Name.of("A{c}") is not none
  }
}
