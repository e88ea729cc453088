// Drawings whose meaning is known without `Repeat.parse`, since they're made from a path.
import ./grid { Area, Heading, Point }
import ./repeat { Repeat }

// What the user wrote, and what they meant by it.
pub data Drawing { text: Text, repeat: Repeat }

// Returns none unless the path goes from its left edge to the same row on its right edge, and has a
// hook on the way.
pub fn Drawing.of(path: [Point]) -> Drawing? {
  (start, end) = (path[0], path[path.size - 1])
  if start.y != end.y or path.all(point => point.y == start.y) { return none }
  if not path.all(point => start.x <= point.x <= end.x) { return none }

  // A point belongs to the connector if it has a column to itself at one end of the drawing.
  var first = 0, last = path.size - 1
  while is_alone_in_column(path, first) { first += 1 }
  while is_alone_in_column(path, last) { last -= 1 }

  rows = Set.of(path.map(point => point.y))
  repeat = Repeat {
    hook: List.filled_by(last - first, i => heading_between(path[first + i], path[first + i + 1])),
    width: path[last].x - path[first].x,
    height: rows.size - 1,
    baseline: rows.count(y => y < start.y),
    connector: max(path.size - 1 - (last - first), 1),
  }

  Drawing { text: text_of(path), repeat }
}

fn is_alone_in_column(path: [Point], index: Int) -> Bool {
  path.count(point => point.x == path[index].x) == 1
}

pub fn heading_between(from: Point, to: Point) -> Heading {
  match ((to.x - from.x).sign(), (to.y - from.y).sign()) {
    (1, 0) => :east
    (0, 1) => :north
    (-1, 0) => :west
    (0, -1) => :south
    else => panic("{from} and {to} aren't in line")
  }
}

pub fn text_of(path: [Point]) -> Text {
  var bounds = Area.between(path[0], path[0])
  for point in path { bounds = bounds.including(point) }

  blank = List.filled(2 * (bounds.high.x - bounds.low.x) + 1, u8(' '))
  var rows = List.filled(2 * (bounds.high.y - bounds.low.y) + 1, blank)
  places = path.map(point => (bounds.high.y - point.y, point.x - bounds.low.x))
  for index, (row, column) in places {
    rows[2 * row][2 * column] = '+'
    if places.get(index + 1) is some((next_row, next_column)) {
      rows[row + next_row][column + next_column] = if row == next_row { '-' } else { '|' }
    }
  }

  rows.map(row => row.utf8_lossy()).join("\n")
}

// Returns the points that a path can step to without leaving the sheet or touching itself.
pub fn next_points(path: [Point], sheet: Area) -> List<Point> {
  at = path[path.size - 1]
  Heading.all.map(way => at.moved(way)).filter(point => sheet.has(point) and not path.has(point))
}
