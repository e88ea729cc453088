// Rooms that were measured with a tape, and a slow model of the rules under "The grid and the chalk
// line" in NOTES.md. The model looks at every square, and shares no geometry with the program.
import random
import ./grid { Heading, Point }
import ./measure { Scale }
import ./outlines { Floor, Outline }
import ./pictures { Paths }
import ./repeat { Repeat }
import ./room { Wall }
import ./samples
import ./survey { Finding }

// All of the model's lengths are in halves of the tape's finest division, so that any gap is whole.
pub data Taped {
  outline: Outline,
  step: Int,
  margin: Int,
  thousandths: Int,  // in one division
}

pub fn Taped.random(edit rng: random.Rng) -> Taped {
  // Some parts are as thin as one division.
  corners = samples.tangled_corners(edit rng, pushes: rng.below(8), deepest: 10)
  step = rng.between(1, 4)
  Taped {
    outline: Outline.walked(corners, edit rng),
    step: 2 * step,
    margin: 2 * rng.between(0, step + 1),
    thousandths: [1, 7, 125, 1000, 25_400][rng.below(5)],
  }
}

pub fn Taped.ticks(self, length: Int) -> Int { 5 * length * @thousandths }

pub fn Taped.scale(self) -> Scale { Scale { step: @ticks(@step), margin: @ticks(@margin) } }

// Writes a length as the user would.
pub fn Taped.number(self, length: Int) -> Text {
  var digits = "{@ticks(length) / 10_000}.{(@ticks(length) % 10_000).zero_pad(4)}"
  while digits.ends_with("0") { _ = digits.pop() }
  digits.trim_suffix(".")
}

pub fn Taped.text(self) -> Text {
  lines = @outline.text.lines().map(line => {
    if line.is_empty() { return "" }

    (heading, some(divisions)) = line.cut(' ') else panic("each line is a wall")
    "{heading} {@number(2 * (divisions.to_int() else panic("it's a number")))}"
  })

  lines.join("\n")
}

pub fn Taped.walls(self) -> List<Wall> {
  @outline.walls.map(wall => Wall {
    ..wall,
    start: Point { x: 2 * wall.start.x, y: 2 * wall.start.y },
    length: 2 * wall.length,
  })
}

// Returns the southwest corner of the model's square (0, 0), which is in the room's bounds.
pub fn Taped.origin(self) -> Point {
  Point {
    x: @grid_line(@longest(:south, at => at.x).x, @longest(:north, at => -at.x).x),
    y: @grid_line(@longest(:east, at => at.y).y, @longest(:west, at => -at.y).y),
  }
}

fn Taped.longest(self, heading: Heading, inwardness: fn(Point) -> Int) -> Point {
  walls = @walls().filter(wall => wall.heading == heading)
  longest = walls.filter(wall => walls.all(other => other.length <= wall.length))
  longest.map(wall => wall.start).sorted_by(start => inwardness(start))[0]
}

fn Taped.grid_line(self, low_wall: Int, high_wall: Int) -> Int {
  var gap = @margin
  while (low_wall + gap) % @step != (high_wall - gap).floor_mod(@step) { gap += 1 }
  (low_wall + gap) % @step
}

pub fn Taped.floor(self) -> Floor { Floor.inside(@walls().map(wall => wall.start)) }

pub fn Taped.kept_squares(self) -> Set<Point> {
  (floor, origin) = (@floor(), @origin())
  size = outlines.bounds_of(@walls().map(wall => wall.start)).high
  var usable = Set<Point>()
  for x in 0..=size.x / @step {
    for y in 0..=size.y / @step {
      low = Point { x: origin.x + x * @step - @margin, y: origin.y + y * @step - @margin }
      if is_all_floor(floor, low, @step + 2 * @margin) { usable.add(Point { x, y }) }
    }
  }

  var kept = Set<Point>()
  for square in usable {
    block = block_at(square)
    if block.all(part => usable.has(part)) { kept.extend(block) }
  }

  kept
}

fn block_at(low: Point) -> List<Point> {
  [low, low.moved(:east), low.moved(:north), low.moved(:east).moved(:north)]
}

pub fn is_all_floor(floor: Floor, low: Point, size: Int) -> Bool {
  for x in low.x..low.x + size {
    for y in low.y..low.y + size {
      if not floor.has(Point { x, y }) { return false }
    }
  }

  true
}

// The program may put its own square (0, 0) anywhere on the grid. This takes its walls, and returns
// what the model calls that square.
pub fn Taped.origin_of(self, aligned: [Wall]) -> Point {
  (low, origin) = (outlines.bounds_of(aligned.map(wall => wall.start)).low, @origin())
  (x, y, step) = (-low.x - @ticks(origin.x), -low.y - @ticks(origin.y), @ticks(@step))
  expect x % step == 0 and y % step == 0
  Point { x: x / step, y: y / step }
}

// Returns the chalk line as a room, in the model's squares, or none if it's too narrow. Its sides
// begin with the one that the measured walls reach first, counterclockwise.
pub fn Taped.chalk_line(self) -> List<Wall>? {
  sides = try @sides_around(@kept_squares())
  if outlines.judge(sides.map(side => side.start)) == :good { sides } else { none }
}

// Returns none unless the squares are one island.
fn Taped.sides_around(self, kept: Set<Point>) -> List<Wall>? {
  // Each edge of a kept square that has no kept square beyond it leads from one corner to the next.
  var next = Map<Point, Point>()
  for square in kept {
    var corner = square
    for heading in Heading.all {
      if not kept.has(square.moved(heading.right())) {
        if next.has(corner) { return none }
        next[corner] = corner.moved(heading)
      }

      corner = corner.moved(heading)
    }
  }

  var points: List<Point> = [try next.keys().first()]
  while next.get(points[points.size - 1]) is some(point) and point != points[0] {
    points.push(point)
  }

  corners = outlines.corners_of(points)
  if points.size < next.size { return none }

  (low, floor) = (outlines.bounds_of(corners).low, @floor())
  sides = Outline.of(corners).walls.map(side => {
    placed = Wall { ..side, start: Point { x: side.start.x + low.x, y: side.start.y + low.y } }
    Wall { ..placed, line_number: @stand_off(placed, floor).line_number }
  })

  way = if @outline.is_clockwise { -1 } else { 1 }
  first = try sides.find_min_by(side => way * side.line_number)
  sides[first..] + sides[..first]
}

// Returns the lines that a room may name if it's too narrow.
pub fn Taped.lines_to_blame(self) -> List<Int> {
  islands = islands_of(@kept_squares())
  if islands is [island] { return @lines_at_necks(island) }

  ranked = islands
    .map(island => {
      sides = @sides_around(island) else panic("one line goes around an island")
      (-island.size, sides.map(side => side.line_number).sorted()[0])
    })
    .sorted()

  if ranked.is_empty() { [] } else { [ranked[1..].map(((_, line)) => line).sorted()[0]] }
}

// A neck is where the floor that one tile of two squares by two can slide over meets another's.
fn Taped.lines_at_necks(self, island: Set<Point>) -> List<Int> {
  tiles = Set.of(island.keys().filter(square => block_at(square).all(part => island.has(part))))
  reaches = islands_of(tiles).map(slide => Set.of(slide.keys().flat_map(tile => block_at(tile))))
  necks = island.keys().filter(square => {
    around = Heading.all.map(heading => square.moved(heading))
    reaches.count(reach => around.any(other => reach.has(other))) > 1
  })

  neck_corners = necks.flat_map(square => block_at(square))
  sides = @sides_around(island) else panic("one line goes around an island")
  sides
    .filter(side => {
      neck_corners.has(side.start) or neck_corners.has(side.start.moved(side.heading, side.length))
    })
    .map(side => side.line_number)
}

// Squares that only meet at a corner are apart.
fn islands_of(squares: Set<Point>) -> List<Set<Point>> {
  var islands = List<Set<Point>>()
  for start in squares {
    if islands.any(island => island.has(start)) { continue }

    var island = Set<Point>(), waiting: List<Point> = [start]
    while waiting.pop() is some(at) {
      if island.has(at) or not squares.has(at) { continue }

      island.add(at)
      waiting.extend(Heading.all.map(heading => at.moved(heading)))
    }

    islands.push(island)
  }

  islands
}

pub data StandOff { gap: Int, line_number: Int }

// Measures straight out from every place along a side, and for the margin past its ends.
pub fn Taped.stand_off(self, side: Wall, floor: Floor) -> StandOff {
  (origin, walls) = (@origin(), @walls())
  start = Point { x: origin.x + side.start.x * @step, y: origin.y + side.start.y * @step }
  var found = List<StandOff>()
  for along in -@margin..side.length * @step + @margin {
    var gap = 0
    while floor.has(survey.square_at(Wall { ..side, start }, along, -gap - 1)) { gap += 1 }

    last = survey.square_at(Wall { ..side, start }, along, -gap)
    reached = walls.first_where(wall => {
      at = survey.measure(wall, last)
      wall.heading == side.heading and at.y == 0 and 0 <= at.x < wall.length
    })

    found.push(StandOff {
      gap,
      line_number: reached?.line_number else panic("a wall ends the floor"),
    })
  }

  found.sorted_by(stand_off => (stand_off.gap, stand_off.line_number))[0]
}

// The picture has every measured wall, to the nearest thousandth of a step. `shown_at` is where it
// shows `point`, which may be any point in the model.
pub fn Taped.expect_walls_shown(self, paths: Paths, point: Point, shown_at: Point) {
  way = if @outline.is_clockwise { -1 } else { 1 }
  walls = @walls().sorted_by(wall => way * wall.line_number)
  expect paths.floor.size == walls.size
  for index, shown in paths.floor {
    corner = walls[index].start
    expect 2 * ((shown.x - shown_at.x) * @step - 1000 * (corner.x - point.x)).abs() <= @step
    expect 2 * ((shown.y - shown_at.y) * @step - 1000 * (corner.y - point.y)).abs() <= @step
  }
}

// Holds a picture's walls to the measured ones, and its border to the margin. Returns the border in
// the model's squares.
pub fn Taped.read_border(self, svg: Text) -> List<Point> {
  (paths, origin, floor) = (Paths.read(svg), @origin(), @floor())

  // The room's bounds start less than a step from the model's origin, which is on the border's
  // grid.
  (low, middle) = (outlines.bounds_of(paths.floor).low, paths.border[0])
  shown_origin = Point {
    x: low.x + (middle.x - 500 - low.x).floor_mod(1000),
    y: low.y + (middle.y - 500 - low.y).floor_mod(1000),
  }

  @expect_walls_shown(paths, origin, shown_origin)

  line = paths.line_from(shown_origin)
  for square in line {
    grown = Point {
      x: origin.x + square.x * @step - @margin,
      y: origin.y + square.y * @step - @margin,
    }

    expect is_all_floor(floor, grown, @step + 2 * @margin)
  }

  line
}

// Returns the marks for what was found in a picture.
pub fn Taped.marks(self, findings: [Finding], repeat: Repeat) -> Text {
  floor = @floor()
  lines = findings.map(finding => {
    gap = @number(@stand_off(finding.wall, floor).gap)
    finding.marks_line(gap, @outline.is_clockwise, repeat, steps => @number(steps * @step))
  })

  survey.marks_for(@outline, lines)
}
