// Reads each wall's hooks and connectors off a picture, and holds them to NOTES.md. It works square
// by square, and sees nothing of the program's layout.
import ./corners { Piece, Pieces }
import ./drawings { heading_between }
import ./grid { Heading, Point }
import ./outlines { Floor, Outline }
import ./pictures { Picture }
import ./repeat { Repeat }
import ./room { Wall }

// What was found on one wall. `start` and `end` are where its corner pieces or bends leave off.
pub data Finding {
  wall: Wall,
  first_piece: Piece?,
  last_piece: Piece?,
  start: Int,
  end: Int,
  hooks: List<Int> = [],  // the column where each one starts
  connectors: List<Int> = [],
  plain: Int = 0,
}

// Returns a square as it would be on a wall that heads east from (0, 0).
pub fn measure(wall: Wall, square: Point) -> Point {
  (x, y) = (square.x - wall.start.x, square.y - wall.start.y)
  match wall.heading {
    :east => Point { x, y }
    :north => Point { x: y, y: -x - 1 }
    :west => Point { x: -x - 1, y: -y - 1 }
    :south => Point { x: -y - 1, y: x }
  }
}

pub fn square_at(wall: Wall, along: Int, depth: Int) -> Point {
  Point { x, y } = wall.start
  match wall.heading {
    :east => Point { x: x + along, y: y + depth }
    :north => Point { x: x - depth - 1, y: y + along }
    :west => Point { x: x - along - 1, y: y - depth - 1 }
    :south => Point { x: x + depth, y: y - along - 1 }
  }
}

fn squares(wall: Wall, from: Int, to: Int, deepest: Int) -> List<Point> {
  var found = List<Point>()
  for along in from..=to {
    for depth in 0..=deepest { found.push(square_at(wall, along, depth)) }
  }

  found
}

// These are where plain bends go.
fn first_square(wall: Wall) -> Int {
  if wall.first_corner == :inside { 0 } else { -1 }
}

fn last_square(wall: Wall) -> Int {
  wall.length - if wall.last_corner == :inside { 1 } else { 0 }
}

// For each square, the positions of the walls or corners that use it.
type Users { of: Map<Point, List<Int>> = Map() }

fn Users.add(edit self, user: Int, used: [Point]) {
  for square in used { @of.get_or_insert(square, []).push(user) }
}

fn Users.are_among(self, allowed: [Int], used: [Point]) -> Bool {
  used.all(square => @of.get(square)?.all(user => allowed.has(user)) else true)
}

// Returns the floor that a piece needs, with a square for the line to step across in at each end.
fn piece_floor(before: Wall, after: Wall, piece: Piece, repeat: Repeat) -> List<Point> {
  (step, height) = (min(repeat.baseline, 1), repeat.height)
  (arrival, departure) = (last_square(before), first_square(after))
  beyond = if before.last_corner == :outside { height } else { 0 }
  squares(before, arrival - piece.before - step, arrival + beyond, height)
    + squares(after, departure, departure + piece.after + step, height)
}

// For the corner that ends each wall, returns its piece's floor, which is empty for a plain bend.
fn corner_floors(walls: [Wall], repeat: Repeat, pieces: Pieces) -> List<List<Point>> {
  var bands = Users {}, wanted = Users {}, floors = List<List<Point>>()
  for index, wall in walls {
    bands.add(index, squares(wall, first_square(wall), last_square(wall), repeat.height))
  }

  for index, wall in walls {
    next = (index + 1) % walls.size
    needed = piece_floor(wall, walls[next], piece_after(wall, pieces), repeat)
    floors.push(if bands.are_among([index, next], needed) { needed } else { [] })
    wanted.add(index, floors[index])
  }

  for index, edit needed in floors {
    if not wanted.are_among([index], needed) { needed.clear() }
  }

  floors
}

fn piece_after(wall: Wall, pieces: Pieces) -> Piece {
  if wall.last_corner == :inside { pieces.inside } else { pieces.outside }
}

pub fn survey(picture: Picture, outline: Outline, repeat: Repeat, pieces: Pieces) -> List<Finding> {
  picture.expect_border_in(outline)

  // Ties go to the wall that comes first in the picture.
  walls = outline.walls.sorted_by(wall => picture.floor.find(wall.start) else panic("it's there"))
  floors = corner_floors(walls, repeat, pieces)

  // Corners are numbered after the walls.
  var users = Users {}, findings = List<Finding>()
  for index, wall in walls {
    users.add(index, squares(wall, first_square(wall), last_square(wall), 0))
    users.add(walls.size + index, floors[index])

    before = (index - 1).floor_mod(walls.size)
    first_piece = if floors[before].is_empty() { none } else { piece_after(walls[before], pieces) }
    last_piece = if floors[index].is_empty() { none } else { piece_after(wall, pieces) }
    start = first_square(wall) + (first_piece?.after else 0)
    end = last_square(wall) - (last_piece?.before else 0)
    findings.push(Finding { wall, first_piece, last_piece, start, end })
  }

  var steps = 0
  floor = Floor.inside(picture.floor)
  for index in List.filled_by(walls.size, i => i).sorted_by(i => -walls[i].length) {
    edit finding = findings[index]
    own = [index, walls.size + index, walls.size + (index - 1).floor_mod(walls.size)]
    stretches = finding.clear_stretches(repeat, along => {
      column = squares(walls[index], along, along, repeat.height)
      column.all(square => floor.has(square)) and users.are_among(own, column)
    })

    path = finding.path_in(picture.line, repeat)
    users.add(index, finding.read_path(path, stretches, repeat))
    steps += path.size - 1 + (finding.last_piece?.moves.size else 0)
  }

  // So the walls and the pieces are all that there is.
  expect steps == picture.line.size
  findings
}

data Stretch { start: Int, end: Int }

fn Stretch.length(self) -> Int { @end - @start }

// A connector on the track may reach a column that isn't clear. One above it needs a square to step
// across in, and so it does at a plain bend.
fn Finding.clear_stretches(self, repeat: Repeat, is_clear: fn(Int) -> Bool) -> List<Stretch> {
  reach = if repeat.baseline == 0 { 1 } else { 0 }
  first = @start + if @first_piece is none { 1 } else { reach }
  last = @end - if @last_piece is none { 1 } else { reach }

  var stretches = List<Stretch>(), start = first
  for along in first..=last + 1 {
    // A piece shares its end columns with the rows that it joins.
    if along <= last and (along == @start or along == @end or is_clear(along)) { continue }
    if along > start {
      stretches.push(Stretch { start: start - reach, end: along - 1 + reach })
    }

    start = along + 1
  }

  stretches
}

// Returns the line from one corner to the next, and checks that the piece there carries it on.
fn Finding.path_in(self, line: [Point], repeat: Repeat) -> List<Point> {
  from = square_at(@wall, @start, if @first_piece is none { 0 } else { repeat.baseline })
  first = line.find(from) else panic("the line misses the start of {@wall}")
  onward = (line[first..] + line[..first + 1]).map(square => measure(@wall, square))
  to = Point { x: @end, y: if @last_piece is none { 0 } else { repeat.baseline } }
  last = onward.find(to) else panic("the line misses the end of {@wall}")
  if @last_piece is some(piece) { expect starts_with_moves(onward[last..], piece.moves) }

  onward[..last + 1]
}

fn starts_with_moves(path: [Point], moves: [Heading]) -> Bool {
  if path.size <= moves.size { return false }
  for index, move in moves {
    if heading_between(path[index], path[index + 1]) != move { return false }
  }

  true
}

// Counts what's on the wall, and returns the floor that it keeps from shorter walls.
fn Finding.read_path(
  edit self,
  path: [Point],
  stretches: [Stretch],
  repeat: Repeat,
) -> List<Point> {
  // Besides whole hooks, the line only goes forward or across.
  var hooks = List<Int>(), forward_steps = List<Point>(), index = 0
  while index + 1 < path.size {
    at = path[index]
    is_clear = stretches.any(stretch => stretch.start < at.x and at.x + repeat.width < stretch.end)
    if is_clear and at.y == repeat.baseline and starts_with_moves(path[index..], repeat.hook) {
      hooks.push(at.x)
      index += repeat.hook.size
    } else {
      expect path[index + 1].x >= at.x
      if path[index + 1].x > at.x { forward_steps.push(at) }
      index += 1
    }
  }

  @hooks = hooks
  rows = @read_rows(hooks, stretches, repeat)
  joins_pieces = @first_piece is not none
    and @last_piece is not none
    and rows.is_empty()
    and stretches == [Stretch { start: @start, end: @end }]
  for at in forward_steps {
    is_connector = rows.any(row => row.start <= at.x < row.end)
    is_at_piece = (@first_piece is not none and at.x == @start)
      or (@last_piece is not none and at.x + 1 == @end)
    expect at.y == if is_connector or is_at_piece or joins_pieces { repeat.baseline } else { 0 }
    if not is_connector { @plain += 1 }
  }

  if joins_pieces { return squares(@wall, @start, @end, repeat.baseline) }
  rows.flat_map(row => squares(@wall, row.start, row.end, repeat.height))
}

// Takes the column where each hook starts. Returns where each row begins and ends.
fn Finding.read_rows(
  edit self,
  hooks: [Int],
  stretches: [Stretch],
  repeat: Repeat,
) -> List<Stretch> {
  var lined = List<(Stretch, Int)>()
  for stretch in stretches {
    count = most_hooks(stretch, repeat.width, repeat.connector)
    expect gaps(stretch, hooks, repeat).size - 1 == count
    if count > 0 { lined.push((stretch, count)) }
  }

  // The most crowded stretch says how long the wall's connectors can be.
  shortest = lined
      .map(((stretch, count)) => (stretch.length() - count * repeat.width) / (count + 1))
      .min()
    else return []

  longest = lined.find_min_by(((stretch, _)) => -stretch.length()) else panic("one is lined")
  var rows = List<Stretch>()
  for index, (stretch, count) in lined {
    limit = if index == longest { shortest + 1 } else { shortest }
    length = min(stretch.length(), count * repeat.width + (count + 1) * limit)

    // The first row keeps to its start, and the others to the end that's away from the longest.
    start = if index < max(longest, 1) { stretch.start } else { stretch.end - length }
    row = Stretch { start, end: start + length }
    connectors = gaps(row, hooks, repeat)
    expect connectors.all(gap => shortest <= gap <= limit)
    rows.push(row)
    @connectors.extend(connectors)
  }

  expect @connectors.size == hooks.size + rows.size
  expect @connectors.all(length => repeat.connector <= length <= shortest + 1)
  rows
}

// Returns the lengths before, between and after the hooks that are in a stretch.
fn gaps(stretch: Stretch, hooks: [Int], repeat: Repeat) -> List<Int> {
  var lengths = List<Int>(), from = stretch.start
  for hook in hooks.filter(hook => stretch.start < hook < stretch.end) {
    lengths.push(hook - from)
    from = hook + repeat.width
  }

  lengths + [stretch.end - from]
}

fn most_hooks(stretch: Stretch, width: Int, connector: Int) -> Int {
  var count = 0
  while (count + 1) * width + (count + 2) * connector <= stretch.end - stretch.start { count += 1 }
  count
}

// The schedule has to list just what was found in the picture.
pub fn expect_schedule(schedule: Text, findings: [Finding], picture: Picture) {
  var expected: List<Text> = ["line length repeats plain corner pieces connectors"]
  for finding in findings.sorted_by(finding => finding.wall.line_number) {
    expected.push(finding.schedule_line())
  }

  repeats = findings.sum(finding => finding.hooks.size).with_noun("repeat", "repeats")
  pieces = findings.count(finding => finding.first_piece is not none)
  expected.push(
    "{repeats}, and pieces at {pieces} of {picture.floor.size} corners, "
      + "in one line of {picture.line.size} steps"
  )

  expect schedule.lines().map(line => line.words().list().join(" ")) == expected
}

fn Finding.schedule_line(self) -> Text {
  var kinds = List<Text>()
  for length in 1..=(@connectors.max() else 0) {
    count = @connectors.count(connector => connector == length)
    if count > 0 { kinds.push("{count} of {length.with_noun("step", "steps")}") }
  }

  pieces = (if @first_piece is none { 0 } else { 1 }) + (if @last_piece is none { 0 } else { 1 })
  connectors = if kinds.is_empty() { "none" } else { kinds.join(", ") }
  "{@wall.line_number} {@wall.length} {@hooks.size} {@plain} {pieces} {connectors}"
}

// Returns how many steps the walk takes along the wall before it reaches each hook.
fn Finding.steps_to_hooks(self, is_clockwise: Bool, repeat: Repeat) -> List<Int> {
  first = if is_clockwise { @wall.start.moved(@wall.heading, @wall.length) } else { @wall.start }
  @hooks
    .map(hook => {
      corners = squares(@wall, hook, hook + repeat.width, 0)
        .flat_map(square => [square, square.moved(:east).moved(:north)])
      corners
          .map(
            at => ((at.x - first.x) * @wall.heading.dx + (at.y - first.y) * @wall.heading.dy).abs()
          )
          .min()
        else panic("a hook has squares")
    })
    .sorted()
}

// Returns the wall's line in the marks. `in_units` writes a number of steps as the user would.
pub fn Finding.marks_line(
  self,
  gap: Text,
  is_clockwise: Bool,
  repeat: Repeat,
  in_units: fn(Int) -> Text,
) -> Text {
  walked = if is_clockwise { @wall.heading.opposite() } else { @wall.heading }
  places = @steps_to_hooks(is_clockwise, repeat).map(steps => in_units(steps))
  hooks = if places.is_empty() { "no hooks" } else { "hooks at {places.join(" ")}" }
  "line {@wall.line_number}: {walked.name} {in_units(@wall.length)}, gap {gap}, {hooks}"
}

// Takes the lines of the walls that have a side, in any order, and adds those of the others.
pub fn marks_for(outline: Outline, side_lines: [Text]) -> Text {
  var marks = ""
  for number in outline.walls.map(wall => wall.line_number).sorted() {
    listed = side_lines.first_where(line => line.starts_with("line {number}:"))
    marks.add(if listed is some(line) { "{line}\n" } else { "line {number}: no side\n" })
  }

  marks
}

// The marks of a room in steps have to list just the hooks that were found in the picture.
pub fn expect_marks(marks: Text, findings: [Finding], outline: Outline, repeat: Repeat) {
  lines = findings.map(
    finding => finding.marks_line("0", outline.is_clockwise, repeat, steps => "{steps}")
  )
  expect marks == marks_for(outline, lines)
}
