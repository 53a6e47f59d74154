// Places a batch's numbers on a map, as a tree that grows from its lead toward the right.
import ../../share/links { Link }
import ../../share/phones { Phone }

pub const box_width = 184
pub const box_height = 52
const column_width = 264
const row_height = 68
const margin = 8

// Room for the lines that loop out to the right of the last column.
const loop_width = 48

// The top left corner of a number's box.
pub data Spot { x: Int, y: Int }

pub data Layout { spots: Map<Phone, Spot>, width: Int, height: Int }

// `phones` has the lead first, and then the nearest numbers, as a batch does.
pub fn lay_out(phones: [Phone], links: [Link]) -> Layout {
  parents = parents_of(phones, links)
  rows = rows_needed(parents)
  var spots = Map<Phone, Spot>()
  var columns = List.filled(phones.size, 0)
  var free_row = List.filled(phones.size, 0)
  for at, phone in phones {
    if parents[at] is some(parent) {
      columns[at] = columns[parent] + 1
      free_row[at] = free_row[parent]
      free_row[parent] += rows[at]
    }

    // A number is level with the middle of those that branch from it.
    y = free_row[at] * row_height + (rows[at] - 1) * row_height / 2
    spots[phone] = Spot { x: margin + columns[at] * column_width, y: margin + y }
  }

  Layout {
    width: (spots.values().map(spot => spot.x).max() else 0) + box_width + loop_width,
    height: (spots.values().map(spot => spot.y).max() else 0) + box_height + margin,
    spots,
  }
}

// For each number, the position of the earliest one that it's linked to. The lead has none.
fn parents_of(phones: [Phone], links: [Link]) -> List<Size?> {
  var positions = Map<Phone, Size>(), parents = List<Size?>()
  for at, phone in phones {
    positions[phone] = at
    parents.push(none)
  }

  for link in links {
    (some(from), some(to)) = (positions.get(link.from), positions.get(link.to)) else continue
    (earlier, later) = (min(from, to), max(from, to))
    parents[later] = min(earlier, parents[later] else earlier)
  }

  parents
}

// For each number, how many rows it takes up with all that branches from it.
fn rows_needed(parents: [Size?]) -> List<Int> {
  var rows = List.filled(parents.size, 0)
  for at in reverse 0..parents.size {
    rows[at] = max(rows[at], 1)
    if parents[at] is some(parent) { rows[parent] += rows[at] }
  }

  rows
}

// How far apart the lines are where they meet a box. An arrowhead is 9 long and 9 wide.
const lane = 14

// A line runs straight for this far from a box, so that it can't cut across an arrowhead.
const straight = 12

// The SVG path of a link's line, which runs in the link's direction.
pub fn Layout.path(self, link: Link) -> Text {
  (some(from), some(to)) = (@spots.get(link.from), @spots.get(link.to)) else return ""

  // On each side of a box, forwarding arrives in one lane and leaves in another, with ringing
  // between them. So a line that shares an arrowhead forwards to the same number.
  shift = if link.kind is :rings { 0 } else { lane }
  (y1, y2) = (from.y + box_height / 2, to.y + box_height / 2)
  if from.x < to.x {
    return across(from.x + box_width, y1 - shift, to.x, y2 - shift)
  }

  if from.x > to.x {
    return across(from.x, y1 + shift, to.x + box_width, y2 + shift)
  }

  // Within a column it loops out to the right, and further if it's in the outer lanes.
  x = from.x + box_width
  reach = straight + 2 * lane + if y1 < y2 { shift } else { -shift }
  curve(x, y1 - shift, x + straight, x + reach, x + straight, x, y2 + shift)
}

fn across(x1: Int, y1: Int, x2: Int, y2: Int) -> Text {
  out = if x1 < x2 { straight } else { -straight }
  curve(x1, y1, x1 + out, (x1 + x2) / 2, x2 - out, x2, y2)
}

// Runs level as far as `start`, curves by way of `bend`, and is level again from `end`.
fn curve(x1: Int, y1: Int, start: Int, bend: Int, end: Int, x2: Int, y2: Int) -> Text {
  "M{x1} {y1} L{start} {y1} C{bend} {y1} {bend} {y2} {end} {y2} L{x2} {y2}"
}
