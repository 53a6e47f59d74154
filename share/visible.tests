// NOTES.md says that at least these are invisible.
pub fn marks() -> List<Text> {
  var found = List<Text>()
  for (first, last) in [(0x200b, 0x200f), (0x202a, 0x202e), (0x2060, 0x2069), (0xfeff, 0xfeff)] {
    for code in first..=last { found.push("{Char.of(code) else panic("it's a character")}") }
  }

  found
}
