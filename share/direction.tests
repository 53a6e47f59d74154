test "text that runs from left to right is shown as it was typed" {
  typed = each("", "Bo’s Bikes", "Was (415) 555-0199", "電話\n2", "Care ❤\u{fe0f}")
  expect isolated(typed) == typed
}

test "nothing can reverse such text" {
  expect isolated("\u{202e}88\u{200f}-\u{61c}204\u{2067}") == "88-204"
}

test "text that runs from right to left is isolated, and so is a number in it" {
  expect isolated("חדר 12") == "\u{2068}חדר 12\u{2069}"
  number = each("415 555 0100", "(415) 555-0100", "+972 3 123 4567", "(+44) 20 7946 0100")
  expect isolated("היה ({number}) (פקס)") == "\u{2068}היה (\u{2066}{number}\u{2069}) (פקס)\u{2069}"
}
