// Turns a measured outline into the chalk line, which is the room that the border is laid out in.
import ./grid { Area, Heading, Point }
import ./measure { Scale }
import ./room { Leg, Room, RoomError, Walk, Wall }
import ./skips { Refusal }
import ./squares

// A chalk line among its walls. Both are measured from the same point on the grid.
pub type Site {
  pub readonly room: Room,         // the chalk line, in steps, whose walls are its sides
  pub readonly walls: List<Wall>,  // the measured walls, in ticks
  pub readonly scale: Scale,
}

// The straight walls of a room that's given in steps are their own chalk line.
pub fn Site.in_steps(outline: Str) -> Site {
  walk = Walk.parse_in_steps(outline)
  straight = skips.straighten(walk)
  room = Room.of(straight.walk) catch e { fail blame(straight.refusal, e) }
  if skips.lowest_refusal_in_steps(straight.refusal, walk.walls) is some(refusal) {
    fail RoomError.bad_skip(refusal)
  }

  step = measure.ticks_per_unit
  walls = walk.walls.map(wall => Wall {
    ..wall,
    start: wall.start.scaled(step),
    length: wall.length * step,
  })

  Site { room, walls, scale: Scale { step, margin: 0 } }
}

pub fn Site.measured(outline: Str, scale: Scale) -> Site {
  walk = Walk.parse_measured(outline, scale.step)
  straight = skips.straighten(walk)
  walls = squares.align_with_grid(walk.walls, straight.walk.walls, scale)
  straight_walls = squares.align_with_grid(straight.walk.walls, straight.walk.walls, scale)
  kept = squares.find_kept(straight_walls, scale)
  room = chalk_line(kept, straight_walls, scale, walk.is_clockwise) catch e {
    fail blame(straight.refusal, e)
  }

  if skips.lowest_refusal(straight.refusal, kept, walls, scale) is some(refusal) {
    fail RoomError.bad_skip(refusal)
  }

  Site { room, walls, scale }
}

// A room may be too narrow just because a skip was refused.
fn blame(refused: Refusal?, too_narrow: RoomError) -> RoomError {
  if refused is some(refusal) { :bad_skip(refusal) } else { too_narrow }
}

fn chalk_line(kept: [Area], walls: [Wall], scale: Scale, is_clockwise: Bool) -> Room {
  corners = join_corners(find_corners(kept))

  var legs = List<Leg>()
  for index, from in corners {
    to = corners[(index + 1) % corners.size]
    heading = Heading.all.first_where(way => to.distance_toward(way) > from.distance_toward(way))
      else panic("a side has a length")
    length = to.distance_toward(heading) - from.distance_toward(heading)
    wall = wall_behind(from, heading, length, walls, scale)
    legs.push(Leg { line_number: wall.line_number, heading, length })
  }

  // The layout breaks ties by the walls' order, so the sides begin where the walls do.
  first = legs.find_min_by(leg => if is_clockwise { -leg.line_number } else { leg.line_number })
    else panic("a chalk line has sides")

  Room(corners[first], legs[first..] + legs[..first], is_clockwise) catch _ {
    fail RoomError.no_chalk_line
  }
}

// Returns the corners of the kept squares' outline, in any order. They're wherever a run starts or
// ends in just one of two neighboring rows.
fn find_corners(kept: [Area]) -> List<Point> {
  var corners = List<Point>()
  all_ends = kept.flat_map(area => ends_of(area)).sorted_by(end => (end.at.y, end.at.x))
  for ends in all_ends.chunks_by(end => end.at) {
    if ends is [end] { corners.push(end.at) }

    // These two runs only meet at a point.
    if ends is [one, other] and one != other { fail RoomError.no_chalk_line }
  }

  corners
}

// A corner of a rectangle of kept squares.
data RunEnd { at: Point, is_start: Bool }

fn ends_of(area: Area) -> List<RunEnd> {
  var ends = List<RunEnd>()
  for y in [area.low.y, area.high.y + 1] {
    ends.push(RunEnd { at: Point { x: area.low.x, y }, is_start: true })
    ends.push(RunEnd { at: Point { x: area.high.x + 1, y }, is_start: false })
  }

  ends
}

// Puts the corners in counterclockwise order. Along any grid line, one side joins the first corner
// to the second, another joins the third to the fourth, and so on.
fn join_corners(corners: [Point]) -> List<Point> {
  by_row = corners.sorted_by(corner => (corner.y, corner.x))
  (in_row, in_column) =
    (partners(by_row), partners(corners.sorted_by(corner => (corner.x, corner.y))))
  start = by_row.first() else fail RoomError.no_chalk_line

  var joined = List<Point>(), at = start
  while joined.is_empty() or at != start {
    joined.push(at)
    at = (if joined.size % 2 == 1 { in_row.get(at) } else { in_column.get(at) })
      else panic("each corner joins two sides")
  }

  // Any that are left belong to another piece.
  if joined.size < corners.size { fail RoomError.no_chalk_line }
  joined
}

fn partners(corners: [Point]) -> Map<Point, Point> {
  Map.of_pairs(List.filled_by(corners.size, index => (corners[index], corners[index ^ 1])))
}

// Returns the nearest wall that a side stands off, and the first listed of equals. A wall holds
// back the squares that are within the margin of it, so it may be that far past the side's end.
fn wall_behind(from: Point, heading: Heading, length: Int, walls: [Wall], scale: Scale) -> Wall {
  start = from.scaled(scale.step)
  first = start.distance_toward(heading) - scale.margin
  last = start.distance_toward(heading) + length * scale.step + scale.margin
  walls
      .filter(
        wall => wall.heading == heading
          and wall.level() <= start.distance_toward(heading.left())
          and wall.start.distance_toward(heading) < last
          and wall.end().distance_toward(heading) > first
      )
      .min_by(wall => (-wall.level(), wall.line_number))
    else panic("some wall holds each side back")
}
