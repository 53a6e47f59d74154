fn phone(n: Int) -> Phone { 14155550100 + n }

fn forward(from: Int, to: Int) -> Link {
  Link { from: phone(from), kind: :forwards, to: phone(to) }
}

test "a number is one column past the one that it branches from, and level with its own branches" {
  links = [forward(0, 1), forward(2, 0), forward(1, 3), forward(1, 4), forward(3, 4)]
  layout = lay_out(List.filled_by(5, n => phone(n)), links)
  expect layout.spots.values().map(spot => (spot.x, spot.y))
    == [(8, 76), (272, 42), (272, 144), (536, 8), (536, 76)]
  expect (layout.width, layout.height) == (768, 204)

  // A line starts at the number that forwards, and loops round if both are in one column.
  expect layout.path(forward(0, 1), links) == "M192 102 C232 102 232 68 272 68"
  expect layout.path(forward(2, 0), links) == "M272 170 C232 170 232 102 192 102"
  expect layout.path(forward(3, 4), links) == "M720 34 C768 34 768 102 720 102"

  // Forwarding in both directions takes two lanes.
  both_ways = links[..] + [forward(1, 0)]
  expect layout.path(forward(0, 1), both_ways) == "M192 92 C232 92 232 58 272 58"
  expect layout.path(forward(1, 0), both_ways) == "M272 78 C232 78 232 112 192 112"
}

test "no two boxes overlap, and all are on the map" (choices: List<u8>) {
  var links = List<Link>()
  for n, choice in choices { links.push(forward(n + 1, Int(choice) % (n + 1))) }
  layout = lay_out(List.filled_by(choices.size + 1, n => phone(n)), links)
  spots = layout.spots.values()
  for i, spot in spots {
    expect spot.x + box_width <= layout.width and spot.y + box_height <= layout.height
    expect spots[..i].all(other => other.x != spot.x or (other.y - spot.y).abs() > box_height)
  }
}
