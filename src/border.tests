// Holds finished lines to the rules, by measuring them without the layout's own geometry.
import random
import ./grid { Heading, Point }
import ./layout
import ./room { Room }
import ./samples

// Returns how far along a wall a square is, and how many squares lie between them.
fn measure(wall: Wall, square: Point) -> (Int, Int) {
  (x, y) = (square.x - wall.start.x, square.y - wall.start.y)
  match wall.heading {
    :east => (x, y)
    :north => (y, -x - 1)
    :west => (-x - 1, -y - 1)
    :south => (-y - 1, x)
  }
}

// From a square of the floor, a ray to the east crosses an odd number of walls.
fn is_on_floor(room: Room, square: Point) -> Bool {
  crossed = room.walls.count(wall => {
    (a, b) = (wall.start, wall.end())
    a.x > square.x and min(a.y, b.y) <= square.y < max(a.y, b.y)
  })

  crossed % 2 == 1
}

fn expect_closed_and_apart(points: [Point]) {
  expect Set.of(points).size == points.size
  for index, point in points {
    next = points[(index + 1) % points.size]
    expect (next.x - point.x).abs() + (next.y - point.y).abs() == 1
  }
}

// The line has to hold the row's connectors and whole hooks, one straight after another.
fn expect_row(measured: [(Int, Int)], row: Row, repeat: Repeat) {
  var moves = List<Heading>()
  for index, connector in row.connectors {
    if index > 0 { moves.extend(repeat.hook) }
    moves.grow_by(connector, :east)
  }

  var at = (row.span.start, repeat.baseline)
  first = measured.find(at) else panic("the line misses the start of a row")
  for index, move in moves {
    at = (at.0 + move.dx, at.1 + move.dy)
    expect measured[(first + index + 1) % measured.size] == at
  }
}

fn expect_side(points: [Point], side: Side, repeat: Repeat) {
  measured = points.map(point => measure(side.wall, point))
  passed = Set.of(measured.filter(at => 0 <= at.1 <= repeat.height).map(at => at.0))
  for along in repeat.baseline..side.wall.length - repeat.baseline { expect passed.has(along) }

  for row in side.rows { expect_row(measured, row, repeat) }

  connectors = side.rows.filter(row => row.hooks() > 0).flat_map(row => row.connectors)
  if connectors.min() is some(shortest) {
    expect shortest >= repeat.connector
    expect connectors.all(length => length <= shortest + 1)
  }
}

fn expect_rules(room: Room, repeat: Repeat) -> List<Side> {
  sides = layout.plan(room, repeat)
  points = trace_line(sides, repeat).points
  expect_closed_and_apart(points)
  expect points.all(point => is_on_floor(room, point))
  expect sides.map(side => side.wall) == room.walls
  for side in sides { expect_side(points, side, repeat) }

  sides
}

fn hook_counts(room: Room, drawing: Str) -> List<Int> {
  expect_rules(room, Repeat.parse(drawing)).map(side => side.rows.sum(row => row.hooks()))
}

test "any repeat goes around any room" (seed: u64) {
  var rng = random.new(seed)
  repeat = samples.random_repeat(edit rng)
  for _ in 0..5 { _ = expect_rules(samples.random_room(edit rng), repeat) }
}

test "the sample repeats go around every small rectangle" {
  repeat = Repeat.parse(each(samples.spiral, samples.hook, samples.tee, samples.twist))
  for width in 2..20 {
    for height in 2..20 { _ = expect_rules(samples.rectangle(width, height), repeat) }
  }
}

test "walls that are too short for a hook get plain runs" {
  expect hook_counts(samples.rectangle(6, 6), samples.spiral) == [0, 0, 0, 0]
  expect hook_counts(samples.rectangle(32, 10), samples.spiral) == [6, 0, 6, 0]
}

test "a passage with room for one band has hooks on one side" {
  expect hook_counts(samples.rectangle(32, 6), samples.spiral) == [6, 0, 0, 0]
  expect hook_counts(samples.rectangle(32, 5), samples.spiral) == [0, 0, 0, 0]
}
