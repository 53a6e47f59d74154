// NOTES.md says that at least these are invisible.
pub fn marks() -> List<Text> {
  var found = List<Text>()
  for (first, last) in [(0x200b, 0x200f), (0x202a, 0x202e), (0x2060, 0x2069), (0xfeff, 0xfeff)] {
    for code in first..=last { found.push("{Char.of(code) else panic("it's a character")}") }
  }

  found
}

test "text shows something just if it has more than spaces and invisible characters" {
  for blank in marks().flat_map(mark => ["", mark, " {mark}\u{a0}{mark}\t\u{3000}"]) {
    expect not shows_something(blank)
    for shown in ["a", "-", "電", "\u{5d0}", "❤\u{fe0f}"] {
      expect shows_something("{blank}{shown}{blank}")
    }
  }
}

test "no space, control character or character that Unicode says to ignore shows anything" {
  for property in ["White_Space", "Cc", "Default_Ignorable_Code_Point"] {
    ranges = unicode.property_ranges(property) else panic("Unicode has that property")
    for range in ranges.chunks(2) {
      for code in range[0]..=range[1] {
        expect not shows_something("{Char.of(u32(code)) else panic("it's a character")}")
      }
    }
  }
}
