// Holds finished pictures to the rules, by measuring them without the layout's own geometry.
import random
import ./corners { Pieces }
import ./drawings { Drawing }
import ./grid { Heading, Point }
import ./layout
import ./marks
import ./outlines { Outline }
import ./pictures { Picture }
import ./room { Wall }
import ./samples
import ./schedule
import ./site { Site }
import ./survey
import ./svg

fn expect_path(measured: [(Int, Int)], start: (Int, Int), moves: [Heading]) {
  first = measured.find(start) else panic("the line misses {start}")
  var at = start
  for index, move in moves {
    at = (at.0 + move.dx, at.1 + move.dy)
    expect measured[(first + index + 1) % measured.size] == at
  }
}

// The line has to hold the row's connectors and whole hooks, one straight after another.
fn expect_row(measured: [(Int, Int)], row: Row, repeat: Repeat) {
  var moves = List<Heading>()
  for index, connector in row.connectors {
    if index > 0 { moves.extend(repeat.hook) }
    moves.grow_by(connector, :east)
  }

  expect_path(measured, (row.span.start, repeat.baseline), moves)
}

fn expect_side(points: [Point], wall: Wall, side: Side, repeat: Repeat) {
  measured = points.map(point => survey.measure(wall, point)).map(at => (at.x, at.y))
  passed = Set.of(measured.filter(at => 0 <= at.1 <= repeat.height).map(at => at.0))

  // The line passes all of the wall, except that a piece needn't fill an inside corner's square.
  from = if wall.first_corner == :inside and side.first_piece is not none {
    repeat.height
  } else {
    0
  }

  short = if wall.last_corner == :inside and side.last_piece is not none {
    repeat.height
  } else {
    0
  }

  for along in from..wall.length - short { expect passed.has(along) }

  for row in side.rows { expect_row(measured, row, repeat) }
  if side.last_piece is some(piece) {
    expect_path(measured, (side.span().end, repeat.baseline), piece.moves)
  }

  connectors = side.rows.filter(row => row.hooks() > 0).flat_map(row => row.connectors)
  if connectors.min() is some(shortest) {
    expect shortest >= repeat.connector
    expect connectors.all(length => length <= shortest + 1)
  }
}

// The program gets the two texts, and its picture is held to what they were meant to say.
fn expect_rules(outline: Outline, drawing: Drawing, pieces: Pieces) -> List<Side> {
  (site, repeat) = (Site(outline.text, tape: none), Repeat.parse(drawing.text))
  room = site.room
  outline.expect_read_as(room.walls)

  sides = layout.plan(room, repeat, pieces)
  line = trace_line(sides, repeat)
  picture = Picture.read(svg.draw(site, line))
  findings = survey.survey(picture, outline, drawing.repeat, pieces)
  survey.expect_schedule(schedule.describe(sides, line), findings, picture)
  survey.expect_marks(marks.describe(site, sides, repeat), findings, outline, repeat)
  expect picture.line.size == line.points.size
  expect sides.map(side => side.wall) == room.walls
  for wall in outline.walls {
    side = sides.first_where(side => side.wall.line_number == wall.line_number)
      else panic("every wall has a side")
    expect_side(picture.line, wall, side, drawing.repeat)
  }

  sides
}

fn quick_pieces(repeat: Repeat) -> Pieces { corners.find_pieces(repeat, effort: 20_000) }

// For each wall, gives its number of hooks, and then @ for a corner piece or L for a plain bend.
fn summary(outline: Outline) -> Text {
  spiral = samples.spiral()
  expect_rules(outline, spiral, corners.find_pieces(spiral.repeat))
    .map(
      side => "{side.rows.sum(row => row.hooks())}{if side.last_piece is none { "L" } else { "@" }}"
    )
    .join(" ")
}

test "any repeat goes around any room" (seed: u64) {
  var rng = random.new(seed)
  drawing = samples.random_drawing(edit rng)
  pieces = quick_pieces(drawing.repeat)
  for _ in 0..5 {
    _ = expect_rules(samples.random_room(edit rng), drawing, pieces)
  }
}

test "with space to spare, every corner has its piece and every wall is full" (seed: u64) {
  var rng = random.new(seed)
  drawing = samples.random_drawing(edit rng)
  repeat = drawing.repeat
  pieces = quick_pieces(repeat)
  room = samples.random_room(edit rng, unit: 4 * repeat.height + rng.between(5, 9))
  for side in expect_rules(room, drawing, pieces) {
    expect side.first_piece == pieces.at(side.wall.first_corner)
    expect side.last_piece == pieces.at(side.wall.last_corner)
    expect side.rows.map(row => row.span) == [side.span()]

    spare = side.rows[0].connectors.sum(length => length - repeat.connector)
    expect spare < repeat.width + repeat.connector
  }
}

test "two partitions split a wall into three stretches, of any lengths" {
  drawing = each(samples.hook(), samples.twist())
  pieces = quick_pieces(drawing.repeat)
  left = each(2..=24)
  for right in left + 3..=36 {
    outline =
      samples.room([(0, 0), (40, 12), (right + 1, 2), (right, 12), (left + 1, 3), (left, 12)])
    _ = expect_rules(outline, drawing, pieces)
  }
}

test "the sample repeats go around every small rectangle" {
  drawing = each(samples.spiral(), samples.hook(), samples.tee(), samples.twist())
  pieces = quick_pieces(drawing.repeat)
  for width in 2..20 {
    for height in 2..20 {
      _ = expect_rules(samples.rectangle(width, height), drawing, pieces)
    }
  }
}

test "walls that are too short for a hook get plain runs" {
  expect summary(samples.rectangle(6, 6)) == "0L 0L 0L 0L"
  expect summary(samples.rectangle(32, 14)) == "4@ 0@ 4@ 0@"
  expect summary(samples.rectangle(32, 15)) == "4@ 1@ 4@ 1@"
}

test "a passage with room for one band has hooks on one side" {
  expect summary(samples.rectangle(32, 10)) == "4@ 0@ 4@ 0@"
  expect summary(samples.rectangle(32, 6)) == "6L 0L 0L 0L"
  expect summary(samples.rectangle(32, 5)) == "0L 0L 0L 0L"
}

test "a shallow alcove is reached by plain bends" {
  outline = samples.room([(0, 0), (20, -2), (40, 0), (60, 25)])
  expect summary(outline) == "3L 0L 3L 0L 3@ 3@ 10@ 3@"
}

test "hooks carry on past a partition that nearly reaches the wall" {
  outline = samples.room([(0, 0), (60, 25), (36, 3), (32, 25)])
  expect summary(outline) == "8@ 3@ 2@ 3L 0L 3@ 4@ 3@"
}

// The south wall's stretches are 10 and 9 steps long, and a hook needs 6.
test "a shorter stretch gets its hook, however far the longest one's connectors could stretch" {
  outline = samples.room([(0, 0), (30, 25), (16, 3), (15, 25)])
  expect summary(outline).starts_with("2@ ")
}

// Each bay has room for one hook. The first is 9 or 10 steps long, and the other six are shorter.
test "every bay of a wall gets its hook when the first one is a little longer" {
  first = each(14, 15)
  var corners: List<(Int, Int)> = [(0, 0), (first + 69, 25)]
  for bay in reverse 0..6 {
    corners.extend([(first + 11 * bay + 1, 3), (first + 11 * bay, 25)])
  }

  expect summary(samples.room(corners)).starts_with("7@ ")
}
