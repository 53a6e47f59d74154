// Places a batch's numbers on a map, as a tree that grows from its lead toward the right.
import ../../share/links { Link }
import ../../share/phones { Phone }

pub const box_width = 184
pub const box_height = 52
const column_width = 264
const row_height = 68
const margin = 8

// Room for the lines that loop out to the right of the last column.
const loop_width = 48

// The top left corner of a number's box.
pub data Spot { x: Int, y: Int }

pub data Layout { spots: Map<Phone, Spot>, width: Int, height: Int }

// `phones` has the lead first, and then the nearest numbers, as a batch does.
pub fn lay_out(phones: [Phone], links: [Link]) -> Layout {
  parents = parents_of(phones, links)
  rows = rows_needed(parents)
  var spots = Map<Phone, Spot>()
  var columns = List.filled(phones.size, 0)
  var free_row = List.filled(phones.size, 0)
  for at, phone in phones {
    if parents[at] is some(parent) {
      columns[at] = columns[parent] + 1
      free_row[at] = free_row[parent]
      free_row[parent] += rows[at]
    }

    // A number is level with the middle of those that branch from it.
    y = free_row[at] * row_height + (rows[at] - 1) * row_height / 2
    spots[phone] = Spot { x: margin + columns[at] * column_width, y: margin + y }
  }

  Layout {
    width: (spots.values().map(spot => spot.x).max() else 0) + box_width + loop_width,
    height: (spots.values().map(spot => spot.y).max() else 0) + box_height + margin,
    spots,
  }
}

// For each number, the position of the earliest one that it's linked to. The lead has none.
fn parents_of(phones: [Phone], links: [Link]) -> List<Size?> {
  var positions = Map<Phone, Size>(), parents = List<Size?>()
  for at, phone in phones {
    positions[phone] = at
    parents.push(none)
  }

  for link in links {
    (some(from), some(to)) = (positions.get(link.from), positions.get(link.to)) else continue
    (earlier, later) = (min(from, to), max(from, to))
    parents[later] = min(earlier, parents[later] else earlier)
  }

  parents
}

// For each number, how many rows it takes up with all that branches from it.
fn rows_needed(parents: [Size?]) -> List<Int> {
  var rows = List.filled(parents.size, 0)
  for at in reverse 0..parents.size {
    rows[at] = max(rows[at], 1)
    if parents[at] is some(parent) { rows[parent] += rows[at] }
  }

  rows
}

// The SVG path of a link's line, which runs in the link's direction.
pub fn Layout.path(self, link: Link, links: [Link]) -> Text {
  (some(from), some(to)) = (@spots.get(link.from), @spots.get(link.to)) else return ""

  // Two numbers can have up to three links, which then each need a lane of their own.
  is_alone = links.count(other => other.joins(link.from, link.to)) == 1
  lane = if is_alone or link.kind is :rings {
    0
  } else if (from.x, from.y) < (to.x, to.y) {
    -10
  } else {
    10
  }

  (y1, y2) = (from.y + box_height / 2 + lane, to.y + box_height / 2 + lane)
  if from.x == to.x {
    (x, bend) = (from.x + box_width, from.x + box_width + loop_width)
    return "M{x} {y1} C{bend} {y1} {bend} {y2} {x} {y2}"
  }

  (x1, x2) = if from.x < to.x { (from.x + box_width, to.x) } else { (from.x, to.x + box_width) }
  middle = (x1 + x2) / 2
  "M{x1} {y1} C{middle} {y1} {middle} {y2} {x2} {y2}"
}
