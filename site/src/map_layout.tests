import ../../share/samples { forward, phone }
import ../../src/grouping

test "a number is one column past the one that it branches from, and level with its own branches" {
  links = [forward(0, 1), forward(2, 0), forward(1, 3), forward(1, 4), forward(3, 4)]
  layout = lay_out(List.filled_by(5, n => phone(n)), links)
  expect layout.spots.values().map(spot => (spot.x, spot.y))
    == [(8, 76), (272, 42), (272, 144), (536, 8), (536, 76)]
  expect (layout.width, layout.height) == (768, 204)

  // A line starts at the number that forwards, and loops round if both are in one column.
  expect layout.path(forward(0, 1)) == "M192 88 L204 88 C232 88 232 54 260 54 L272 54"
  expect layout.path(forward(2, 0)) == "M272 184 L260 184 C232 184 232 116 204 116 L192 116"
  expect layout.path(forward(3, 4)) == "M720 20 L732 20 C774 20 774 116 732 116 L720 116"

  // Forwarding in the other direction takes the other lane.
  expect layout.path(forward(1, 0)) == "M272 82 L260 82 C232 82 232 116 204 116 L192 116"
}

test "no two boxes overlap, and all are on the map" (choices: List<u8>) {
  var links = List<Link>()
  for n, choice in choices { links.push(forward(n + 1, Int(choice) % (n + 1))) }
  layout = lay_out(List.filled_by(choices.size + 1, n => phone(n)), links)
  spots = layout.spots.values()
  for i, spot in spots {
    expect spot.x + box_width <= layout.width and spot.y + box_height <= layout.height
    expect spots[..i].all(other => other.x != spot.x or (other.y - spot.y).abs() > box_height)
  }
}

// ## Arrowheads

fn rings(from: Int, to: Int) -> Link { Link { ..forward(from, to), kind: :rings } }

data Point { x: F64, y: F64 }

// Follows an SVG path of lines and curves, in small steps.
fn points_on(path: Str) -> List<Point> {
  var points = List<Point>(), controls = List<Point>(), needed = 0
  for pair in path.words().list().chunks(2) {
    if pair[0][0] is 'M' | 'L' | 'C' {
      needed = if pair[0][0] == 'C' { 3 } else { 1 }
    }

    (some(x), some(y)) = (pair[0].trim_start_chars(ascii_set("MLC")).to_float(), pair[1].to_float())
      else panic("{path}")
    controls.push(Point { x, y })
    if controls.size < needed { continue }
    controls.insert(0, points.last() else controls[0])
    for step in 0..=100 { points.push(point_at(controls, F64(step) / 100.0)) }
    controls.clear()
  }

  points
}

fn point_at(controls: [Point], share: F64) -> Point {
  if controls is [only] { return only }
  (a, b) = (point_at(controls[..controls.size - 1], share), point_at(controls[1..], share))
  Point { x: a.x + (b.x - a.x) * share, y: a.y + (b.y - a.y) * share }
}

// Each link's line, on the map of a batch whose lead is number 0.
fn lines_of(links: [Link]) -> List<List<Point>> {
  layout = lay_out(grouping.group_of(phone(0), links), links)
  links.map(link => points_on(layout.path(link)))
}

// An arrowhead is 9 long and 9 wide, and has its tip at the end of its line.
fn touches_arrowhead(point: Point, line: [Point]) -> Bool {
  (tip, behind) = (line[line.size - 1], line[line.size - 2])
  back = if behind.x < tip.x { tip.x - point.x } else { point.x - tip.x }
  -1.0 <= back <= 10.0 and (point.y - tip.y).abs() <= 5.5
}

test "no arrowhead is at the wrong end of a line, or on a dashed one" {
  (main, fax, desk, shop) = (0, 1, 2, 3)
  (links, plain): (List<Link>, Size) = each(
    ([forward(fax, main), forward(main, desk), forward(shop, main)], 1),
    ([forward(main, fax), forward(main, desk), forward(fax, desk), forward(desk, shop)], 3),
    ([forward(fax, main), rings(main, desk), forward(shop, main)], 1),
  )
  lines = lines_of(links)
  ends = [lines[plain][0], lines[plain][lines[plain].size - 1]]
  for at, link in links {
    if link.kind is :rings { continue }
    expect not touches_arrowhead(ends[0], lines[at])
    expect at == plain or not touches_arrowhead(ends[1], lines[at])
  }
}

test "three links between two numbers stay apart, in one column or in two" {
  others: List<Link> = each([], [rings(1, 0), rings(2, 0)])
  (a, b) = if others.is_empty() { (0, 1) } else { (1, 2) }
  lines = lines_of(others + [forward(a, b), forward(b, a), rings(a, b)])[others.size..]
  for at, line in lines {
    for other in lines[..at] {
      expect line.all(p => other.all(q => (p.x - q.x).abs() + (p.y - q.y).abs() > 5.0))
    }
  }
}

// Every line runs from its first number's box to its second's, and an arrowhead touches no line but
// those that forward to its number.
fn check_map(links: [Link]) {
  Layout { spots, width, .. } = lay_out(grouping.group_of(phone(0), links), links)
  lines = lines_of(links)
  for at, link in links {
    line = lines[at]
    expect is_on_a_side(line[0], spots[link.from])
    expect is_on_a_side(line[line.size - 1], spots[link.to])
    expect line.all(point => point.x < F64(width - 1))
    if link.kind is :rings { continue }
    for other_at, other in links {
      if other.kind is :forwards and other.to == link.to { continue }
      expect not lines[other_at].any(point => touches_arrowhead(point, line))
    }
  }
}

fn is_on_a_side(point: Point, spot: Spot) -> Bool {
  (point.x == F64(spot.x) or point.x == F64(spot.x + box_width))
    and F64(spot.y) < point.y < F64(spot.y + box_height)
}

type Way = outward | inward | ringing

fn Way.link(self, near: Int, far: Int) -> Link {
  match self {
    :outward => forward(near, far)
    :inward => forward(far, near)
    :ringing => rings(near, far)
  }
}

test "on any map, an arrowhead meets only lines that forward to its number" (
  tree: [(u8, Way); 7],
  more: [(u8, u8, Way); 6],
) {
  var links = List<Link>()
  for n, (parent, way) in tree { links.push(way.link(Int(parent) % (n + 1), n + 1)) }
  for (near, far, way) in more {
    link = way.link(near % 8, far % 8)
    if link.from != link.to and not links.any(it => it.means_same_as(link)) { links.push(link) }
  }

  check_map(links)
}

test "a steep line doesn't cross an arrowhead on its way out" {
  branches = List.filled_by(60, n => Way.all[n % 3].link(0, n + 1))
  check_map(branches + [forward(1, 60), forward(60, 2), rings(1, 59), forward(3, 1)])
}
