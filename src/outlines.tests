// Outlines whose meaning is known without room_reader.stet, since they're made from corners.
import random
import ./drawings { heading_between }
import ./grid { Area, Heading, Point }
import ./room { Corner, Wall }

// What the user wrote, and what they meant by it. The walls go counterclockwise, and the room's
// bounds start at (0, 0).
pub data Outline { text: Text, walls: List<Wall>, is_clockwise: Bool = false }

// Takes the corners counterclockwise, and writes a line for each wall in that order.
pub fn Outline.of(corners: [Point]) -> Outline {
  walls = walls_between(corners)
  Outline { text: text_of(corners), walls }
}

// The walk goes either way, starts anywhere on a wall, and measures some walls in parts.
pub fn Outline.walked(corners: [Point], edit rng: random.Rng) -> Outline {
  var walls = walls_between(corners), parts = List<(Int, Heading, Int)>()
  for index, wall in walls {
    first = if rng.chance(0.3) { rng.between(1, wall.length) } else { wall.length }
    parts.push((index, wall.heading, first))
    if first < wall.length { parts.push((index, wall.heading, wall.length - first)) }
  }

  door = rng.below(parts.size)
  var walk = parts[door..] + parts[..door]
  is_clockwise = rng.chance(0.5)
  if is_clockwise {
    walk = walk.reversed().map(((index, heading, length)) => (index, heading.opposite(), length))
  }

  // A wall is known by the first line that measures it.
  for line, (index, _, _) in reverse walk { walls[index].line_number = line + 1 }

  text = walk.map(((_, heading, length)) => "{heading.name} {length}").join("\n")
  Outline { text, walls, is_clockwise }
}

pub fn text_of(corners: [Point]) -> Text {
  walls_between(corners).map(wall => "{wall.heading.name} {wall.length}").join("\n")
}

fn walls_between(corners: [Point]) -> List<Wall> {
  low = bounds_of(corners).low
  List.filled_by(corners.size, index => {
    (from, to) = (corners[index], corners[(index + 1) % corners.size])
    Wall {
      line_number: index + 1,
      start: Point { x: from.x - low.x, y: from.y - low.y },
      heading: heading_between(from, to),
      length: (to.x - from.x).abs() + (to.y - from.y).abs(),
      first_corner: corner_at(corners, index),
      last_corner: corner_at(corners, (index + 1) % corners.size),
    }
  })
}

fn corner_at(corners: [Point], index: Int) -> Corner {
  (a, b) = (corners[(index - 1).floor_mod(corners.size)], corners[index])
  c = corners[(index + 1) % corners.size]
  if (b.x - a.x) * (c.y - b.y) > (b.y - a.y) * (c.x - b.x) { :inside } else { :outside }
}

// The program may put the room anywhere, and begin with any wall.
pub fn Outline.expect_read_as(self, walls: [Wall]) {
  low = bounds_of(walls.map(wall => wall.start)).low
  placed = walls.map(wall => Wall {
    ..wall,
    start: Point { x: wall.start.x - low.x, y: wall.start.y - low.y },
  })

  first = placed.find(@walls[0]) else panic("{@walls[0]} is missing from {placed}")
  expect placed[first..] + placed[..first] == @walls
}

pub fn bounds_of(points: [Point]) -> Area {
  var bounds = Area.between(points[0], points[0])
  for point in points { bounds = bounds.including(point) }
  bounds
}

// Returns each grid point that's passed on the way from corner to corner, and back to the first.
pub fn walk_around(corners: [Point]) -> List<Point> {
  var points = List<Point>(), at = corners[0]
  for goal in corners[1..] + corners[..1] {
    while at != goal {
      points.push(at)
      at = at.moved(heading_between(at, goal))
    }
  }

  points
}

// Returns the points at which a closed walk of single steps turns or doubles back.
pub fn corners_of(points: [Point]) -> List<Point> {
  var corners = List<Point>(), before = points[points.size - 1]
  for index, point in points {
    after = points[(index + 1) % points.size]
    if heading_between(before, point) != heading_between(point, after) { corners.push(point) }
    before = point
  }

  corners
}

pub fn is_counterclockwise(corners: [Point]) -> Bool {
  var area = 0, before = corners[corners.size - 1]
  for corner in corners {
    area += corner.x * (corner.y - before.y)
    before = corner
  }

  area > 0
}

// The squares inside some walls, each known by its southwest corner.
pub type Floor { low: Point, rows: List<List<Bool>> }

// Going east along a row, each wall that's crossed leads onto the floor or off it.
pub fn Floor.inside(corners: [Point]) -> Floor {
  Area { low, high } = bounds_of(corners)
  var rows = List.filled(high.y - low.y, List.filled(high.x - low.x + 1, false))
  for index, from in corners {
    to = corners[(index + 1) % corners.size]
    for y in min(from.y, to.y)..max(from.y, to.y) { rows[y - low.y][from.x - low.x] = true }
  }

  for edit row in rows {
    for x in 1..row.size { row[x] = row[x] != row[x - 1] }
  }

  Floor { low, rows }
}

pub fn Floor.has(self, square: Point) -> Bool {
  @rows.get(square.y - @low.y)?.get(square.x - @low.x) == true
}

pub type Verdict = good | walls_meet | too_narrow

// A line can go in and come back wherever a tile of two squares by two can be slid.
pub fn judge(corners: [Point]) -> Verdict {
  points = walk_around(corners)
  if corners.size < 4 or Set.of(points).size < points.size { return :walls_meet }

  // The tile starts at the west end of the lowest row.
  floor = Floor.inside(corners)
  var waiting: List<Point> = [corners.min_by(point => (point.y, point.x)) else panic("it has four")]
  var uncovered = copy floor.rows, tried = floor.rows.map(row => List.filled(row.size, false))
  while waiting.pop() is some(at) {
    (x, y) = (at.x - floor.low.x, at.y - floor.low.y)
    if not floor.has(at) or replace(edit tried[y][x], true) { continue }

    (east, north) = (at.moved(:east), at.moved(:north))
    if floor.has(east) and floor.has(north) and floor.has(east.moved(:north)) {
      for (dx, dy) in [(0, 0), (0, 1), (1, 0), (1, 1)] { uncovered[y + dy][x + dx] = false }
      waiting.extend([east, north, at.moved(:west), at.moved(:south)])
    }
  }

  if uncovered.any(row => row.has(true)) { :too_narrow } else { :good }
}
