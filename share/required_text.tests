import ./visible { marks }

test "text shows something just if it has more than spaces and invisible characters" {
  for blank in marks().flat_map(mark => ["", mark, " {mark}\u{a0}{mark}\t\u{3000}"]) {
    expect not shows_something(blank)
    for shown in ["a", "-", "電", "\u{5d0}", "❤\u{fe0f}"] {
      expect shows_something("{blank}{shown}{blank}")
    }
  }
}

test "no space, control character or character that Unicode says to ignore shows anything" {
  for property in ["White_Space", "Cc", "Default_Ignorable_Code_Point"] {
    ranges = unicode.property_ranges(property) else panic("Unicode has that property")
    for range in ranges.chunks(2) {
      for code in range[0]..=range[1] {
        expect not shows_something("{Char.of(u32(code)) else panic("it's a character")}")
      }
    }
  }
}

test "text that can't be seen may be saved, but new text is refused in its type's words" {
  blank = each("\u{200e}", "\u{1}")
  expect check_new_name(Name(blank)) fails e
    and (e.message, e.field) == ("Enter a name of up to 100 characters.", "name")
  expect check_new_detail(Detail(blank), "holder") fails e
    and (e.message, e.field) == ("Fill this in, with up to 100 characters.", "holder")
  expect check_new_reason(Reason(blank)) fails e
    and (e.message, e.field) == ("Give a reason, in up to 500 characters.", "reason")
}

test "no saved text is only spaces, but a field or a reason may be only a zero-width one" {
  space = each("", " ", "\u{a0}")
  expect Name.of(space) is none and Detail.of(space) is none and Reason.of(space) is none
  expect Name.of("\u{200b}") is none
  expect Detail.of("\u{200b}") is not none and Reason.of("\u{200b}") is not none
}
