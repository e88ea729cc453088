// Rooms that were measured with a tape, and a slow model of the ticket's rules for them. The model
// looks at every square, and shares no geometry with the program.
import random
import ./grid { Area, Heading, Point }
import ./measure { Scale }
import ./outlines { Floor, Outline }
import ./room { Wall }
import ./samples

// All of the model's lengths are in halves of the tape's finest division, so that any gap is whole.
pub data Taped {
  outline: Outline,
  step: Int,
  margin: Int,
  thousandths: Int,  // in one division
}

pub fn Taped.random(edit rng: random.Rng) -> Taped {
  // Some parts are as thin as one division.
  var corners = samples.random_corners(edit rng)
  for _ in 0..rng.below(8) {
    changed = samples.with_wall_pushed(corners, edit rng, deepest: rng.between(1, 10))
    if outlines.judge(changed) != :walls_meet and outlines.is_counterclockwise(changed) {
      corners = changed
    }
  }

  step = rng.between(1, 4)
  Taped {
    outline: Outline.walked(corners, edit rng),
    step: 2 * step,
    margin: 2 * rng.between(0, step + 1),
    thousandths: [1, 7, 125, 1000, 25_400][rng.below(5)],
  }
}

pub fn Taped.ticks(self, length: Int) -> Int { 5 * length * @thousandths }

pub fn Taped.scale(self) -> Scale { Scale { step: @ticks(@step), margin: @ticks(@margin) } }

// Writes a length as the user would.
pub fn Taped.number(self, length: Int) -> Text {
  var digits = "{@ticks(length) / 10_000}.{(@ticks(length) % 10_000).zero_pad(4)}"
  while digits.ends_with("0") { _ = digits.pop() }
  digits.trim_suffix(".")
}

pub fn Taped.text(self) -> Text {
  lines = @outline.text.lines().map(line => {
    (heading, some(divisions)) = line.cut(' ') else panic("each line is a wall")
    "{heading} {@number(2 * (divisions.to_int() else panic("it's a number")))}"
  })

  lines.join("\n")
}

pub fn Taped.walls(self) -> List<Wall> {
  @outline.walls.map(wall => Wall {
    ..wall,
    start: Point { x: 2 * wall.start.x, y: 2 * wall.start.y },
    length: 2 * wall.length,
  })
}

// Returns the southwest corner of the model's square (0, 0), which is in the room's bounds.
pub fn Taped.origin(self) -> Point {
  Point {
    x: @grid_line(@longest(:south, at => at.x).x, @longest(:north, at => -at.x).x),
    y: @grid_line(@longest(:east, at => at.y).y, @longest(:west, at => -at.y).y),
  }
}

fn Taped.longest(self, heading: Heading, inwardness: fn(Point) -> Int) -> Point {
  walls = @walls().filter(wall => wall.heading == heading)
  longest = walls.filter(wall => walls.all(other => other.length <= wall.length))
  longest.map(wall => wall.start).sorted_by(start => inwardness(start))[0]
}

fn Taped.grid_line(self, low_wall: Int, high_wall: Int) -> Int {
  var gap = @margin
  while (low_wall + gap) % @step != (high_wall - gap).floor_mod(@step) { gap += 1 }
  (low_wall + gap) % @step
}

pub fn Taped.floor(self) -> Floor { Floor.inside(@walls().map(wall => wall.start)) }

pub fn Taped.kept_squares(self) -> Set<Point> {
  (floor, origin) = (@floor(), @origin())
  size = outlines.bounds_of(@walls().map(wall => wall.start)).high
  var usable = Set<Point>()
  for x in 0..=size.x / @step {
    for y in 0..=size.y / @step {
      low = Point { x: origin.x + x * @step - @margin, y: origin.y + y * @step - @margin }
      if is_all_floor(floor, low, @step + 2 * @margin) { usable.add(Point { x, y }) }
    }
  }

  var kept = Set<Point>()
  for square in usable {
    block = [square, square.moved(:east), square.moved(:north), square.moved(:east).moved(:north)]
    if block.all(part => usable.has(part)) { kept.extend(block) }
  }

  kept
}

fn is_all_floor(floor: Floor, low: Point, size: Int) -> Bool {
  for x in low.x..low.x + size {
    for y in low.y..low.y + size {
      if not floor.has(Point { x, y }) { return false }
    }
  }

  true
}

// The program may put its own square (0, 0) anywhere on the grid. This takes its walls, and returns
// what the model calls that square.
pub fn Taped.origin_of(self, aligned: [Wall]) -> Point {
  (low, origin) = (outlines.bounds_of(aligned.map(wall => wall.start)).low, @origin())
  (x, y, step) = (-low.x - @ticks(origin.x), -low.y - @ticks(origin.y), @ticks(@step))
  expect x % step == 0 and y % step == 0
  Point { x: x / step, y: y / step }
}
