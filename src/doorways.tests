// Rooms with skipped walls, and a slow model of the rules under "Running past a doorway"
// in README.md and "Refusing a room" in NOTES.md. It straightens a room by leaving corners out, and
// tries each square that it keeps on the measured floor.
import random
import ./grid { Point }
import ./outlines { Outline }
import ./pictures { Paths }
import ./room { Wall }
import ./samples
import ./survey
import ./taped { Taped }

// `skipped` has the walls' line numbers, in order.
pub data Skipping { room: Taped, skipped: List<Int> }

// Nearly all the walls that it skips lie between returns.
pub fn Skipping.random(take room: Taped, edit rng: random.Rng) -> Skipping {
  var skipping = Skipping { room, skipped: [] }
  for line in skipping.lines() {
    if rng.chance(if skipping.has_returns(line) { 0.6 } else { 0.005 }) {
      skipping.skipped.push(line)
    }
  }

  skipping
}

// Cuts a few pilasters that are small enough to fit in a gap or under a hook, and skips just those.
pub fn Skipping.with_pilasters(room: Taped, edit rng: random.Rng) -> Skipping {
  size = room.step / 2
  var corners = room.outline.walls.map(wall => wall.start)
  for _ in 0..rng.between(1, 3) {
    changed = samples.with_pilaster(corners, edit rng, size)
    if outlines.judge(changed) != :walls_meet { corners = changed }
  }

  cut = Skipping { room: Taped { ..room, outline: Outline.walked(corners, edit rng) }, skipped: [] }
  skipped = cut.lines().filter(line => {
    cut.is_pilaster(line) and max(cut.wall(line).length, cut.wall(line, 1).length) <= size
  })

  Skipping { ..cut, skipped }
}

fn Skipping.lines(self) -> List<Int> { @room.outline.walls.map(wall => wall.line_number).sorted() }

pub fn Skipping.text(self) -> Text {
  var lines: List<Text> = @room.text().lines().map(line => "{line}")
  for line in @skipped { lines[line - 1].add(" skip") }
  lines.join("\n")
}

// Returns the wall that's this many on from the one on a line.
fn Skipping.wall(self, line: Int, onward: Int = 0) -> Wall {
  walls = @room.outline.walls
  index = walls.find_where(wall => wall.line_number == line) else panic("it's a wall's line")
  walls[(index + onward).floor_mod(walls.size)]
}

// The walls beyond are then in line with each other.
fn Skipping.has_returns(self, line: Int) -> Bool {
  (before, after) = (@wall(line, -2), @wall(line, 2))
  [before, after].all(beyond => beyond.heading == @wall(line).heading)
    and (before.start.x == after.start.x or before.start.y == after.start.y)
}

fn Skipping.is_pilaster(self, line: Int) -> Bool {
  @has_returns(line) and @wall(line).last_corner == :outside
}

pub fn Skipping.pilasters(self) -> List<Int> { @skipped.filter(line => @is_pilaster(line)) }

fn Skipping.is_well_formed(self, line: Int) -> Bool {
  @skipped.has(line)
    and @has_returns(line)
    and [-2, -1, 1, 2].all(onward => not @skipped.has(@wall(line, onward).line_number))
}

// Returns the skips that the walls around them rule out.
fn Skipping.impossible(self) -> List<Int> {
  @skipped.filter(line => {
    not @is_well_formed(line)
      or [-3, 3].any(onward => @is_well_formed(@wall(line, onward).line_number))
  })
}

// Returns the walls that begin the straight ones.
fn Skipping.first_walls(self) -> List<Wall> {
  dropped = @skipped.flat_map(line => [-1, 0, 1, 2].map(onward => @wall(line, onward)))
  @room.outline.walls.filter(wall => not dropped.has(wall))
}

// Keeps just the skips that the outline allows, with no point of the straight walls passed twice.
pub fn Skipping.carried_out(self) -> Skipping {
  var kept = Skipping { ..self, skipped: @skipped.filter(line => not @impossible().has(line)) }
  loop {
    points = outlines.walk_around(kept.first_walls().map(wall => wall.start))
    if Set.of(points).size == points.size { return kept }

    kept.skipped.retain(line => {
      opening = outlines.walk_around([@wall(line, -1).start, @wall(line, 2).start])
      opening.all(at => points.count(point => point == at) == 1)
    })
  }
}

// Returns the straight room, with blank lines to keep the numbers, and where its bounds start on
// the measured floor.
pub fn Skipping.straightened(self) -> (Taped, Point) {
  firsts = @first_walls()
  corners = firsts.map(wall => wall.start)
  is_clockwise = @room.outline.is_clockwise
  var walls = Outline.of(corners).walls
  var lines: List<Text> = List.filled(@room.outline.text.lines().size, "")
  for index, edit wall in walls {
    wall.line_number = @lowest_line_from(firsts[index].line_number)
    heading = if is_clockwise { wall.heading.opposite() } else { wall.heading }
    lines[wall.line_number - 1] = "{heading.name} {wall.length}"
  }

  outline = Outline { text: lines.join("\n"), walls, is_clockwise }
  (Taped { ..@room, outline }, outlines.bounds_of(corners).low.scaled(2))
}

fn Skipping.lowest_line_from(self, line: Int) -> Int {
  if not @skipped.has(@wall(line, 2).line_number) { return line }
  min(line, @lowest_line_from(@wall(line, 4).line_number))
}

// Takes a straight room's squares. Returns their southwest corners on the measured floor.
pub fn on_floor(squares: [Point], straight: Taped, corner: Point) -> List<Point> {
  origin = straight.origin()
  squares.map(square => Point {
    x: corner.x + origin.x + square.x * straight.step,
    y: corner.y + origin.y + square.y * straight.step,
  })
}

pub fn Skipping.has_space_for(self, squares: [Point]) -> Bool {
  (floor, margin) = (@room.floor(), @room.margin)
  squares.all(at => {
    taped.is_all_floor(floor, Point { x: at.x - margin, y: at.y - margin }, @room.step + 2 * margin)
  })
}

pub fn Skipping.first_in_the_way(self, squares: [Point]) -> Int {
  (step, margin) = (@room.step, @room.margin)
  for line in @pilasters() {
    block = outlines.bounds_of([-1, 0, 1, 2].map(onward => @wall(line, onward).start.scaled(2)))
    for at in squares {
      across = max(block.low.x - (at.x + step), at.x - block.high.x)
      up = max(block.low.y - (at.y + step), at.y - block.high.y)
      if max(across, up) < margin { return line }
    }
  }

  panic("only a pilaster can be in the way")
}

// Adds the walls that the straight room's marks leave out.
pub fn Skipping.marks(self, straight_marks: Text) -> Text {
  survey.marks_for(@room.outline, straight_marks.lines().map(line => "{line}"))
}

// The picture has just this border, and every measured wall.
pub fn Skipping.expect_picture(self, svg: Text, border: [Point]) {
  (paths, step, first) = (Paths.read(svg), @room.step, border[0])
  first_shown = Point { x: paths.border[0].x - 500, y: paths.border[0].y - 500 }
  expect border == paths.line_from(first_shown)
    .map(square => Point { x: first.x + square.x * step, y: first.y + square.y * step })

  @room.expect_walls_shown(paths, first, first_shown)
}
