test "a search doesn't find a number by digits that it hasn't got in a row" {
  search = each("", "+", "( )", "415 0101", "+415 555", "0415", "415 555 0100", "555,0101", "x0101")
  expect not finds(search, 14155550101)
  expect not finds(each("+44 0020", "+20 7946"), 442079460200)
    and not finds("+39 006", 390669821234)
}
