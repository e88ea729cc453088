// Turns a measured outline into the chalk line, which is the room that the border is laid out in.
import ./grid { Area, Heading, Point }
import ./measure { Scale }
import ./room { Leg, Room, OneStepApart, Walk, Wall }
import ./squares { LaidGrid }

// Why the kept squares have no chalk line, and the wall where that's to be mended.
pub type TooNarrow = nothing_kept | cut_off(line_number: Int) | neck(line_number: Int)

pub TooNarrow is Shown {
  fn text(self) -> Text {
    rule = "the floor is too narrow: inside the margin, it has to be in one piece that's at least "
      + "two steps wide throughout"
    match self {
      :nothing_kept => rule
      :cut_off(line_number) => "line {line_number}: {rule}, but the part by this wall is cut off"
      :neck(line_number) => "line {line_number}: {rule}, but it narrows by this wall"
    }
  }
}

pub fn chalk_line(laid: LaidGrid, is_clockwise: Bool) -> Room {
  pieces = join_corners(find_corners(laid.kept))
    .map(corners => Piece(corners, laid.straight_walls, laid.scale))
    .sorted_by(piece => (-piece.count_squares(), piece.lowest_line()))
  Piece { corners, legs } = pieces.first() else fail TooNarrow.nothing_kept
  if pieces[1..].map(piece => piece.lowest_line()).min() is some(line_number) {
    fail TooNarrow.cut_off(line_number)
  }

  walk = Walk(corners[0], legs, is_clockwise) catch _ { panic("the sides of one piece never meet") }

  // A neck is a single square, which the tracks of the sides around it would have to share.
  Room.of(walk) catch OneStepApart(sides) { fail TooNarrow.neck(sides.first_line) }
}

// Kept squares that are joined edge to edge. A side leads on from each corner, counterclockwise.
data Piece { corners: List<Point>, legs: List<Leg> }

fn Piece.new(corners: [Point], walls: [Wall], scale: Scale) -> Piece {
  var legs = List<Leg>()
  for index, from in corners {
    to = corners[(index + 1) % corners.size]
    heading = Heading.all.first_where(way => to.distance_toward(way) > from.distance_toward(way))
      else panic("a side has a length")
    length = to.distance_toward(heading) - from.distance_toward(heading)
    wall = wall_behind(from, heading, length, walls, scale)
    legs.push(Leg { line_number: wall.line_number, heading, length })
  }

  Piece { corners, legs }
}

// Each row runs from a side that heads south to one that heads north.
fn Piece.count_squares(self) -> Int {
  var squares = 0
  for index, leg in @legs { squares += @corners[index].x * leg.heading.dy * leg.length }
  squares
}

fn Piece.lowest_line(self) -> Int {
  @legs.map(leg => leg.line_number).min() else panic("a piece has sides")
}

// A corner of a rectangle of kept squares. Where two pieces only meet at a point, each has its own.
data AreaCorner { at: Point, is_west: Bool, is_south: Bool }

// Returns the corners of the kept squares' outline, row by row from the southwest. They're wherever
// a run starts or ends in just one of two neighboring rows.
fn find_corners(kept: [Area]) -> List<AreaCorner> {
  kept
    .flat_map(area => corners_of(area))
    .sorted_by(corner => (corner.at.y, corner.at.x, corner.is_west))
    .chunks_by(corner => (corner.at, corner.is_west))
    .filter_map(alike => if alike is [corner] { corner } else { none })
}

fn corners_of(area: Area) -> List<AreaCorner> {
  var corners = List<AreaCorner>()
  for (y, is_south) in [(area.low.y, true), (area.high.y + 1, false)] {
    for (x, is_west) in [(area.low.x, true), (area.high.x + 1, false)] {
      corners.push(AreaCorner { at: Point { x, y }, is_west, is_south })
    }
  }

  corners
}

// Returns each piece's corners in counterclockwise order. Along any grid line, one side joins the
// first corner to the second, another joins the third to the fourth, and so on.
fn join_corners(by_row: [AreaCorner]) -> List<List<Point>> {
  by_column = by_row.sorted_by(corner => (corner.at.x, corner.at.y, corner.is_south))
  (in_row, in_column) = (partners(by_row), partners(by_column))

  // No piece has a hole, so the first corner that's left is where a new one heads east.
  var pieces = List<List<Point>>(), passed = Set<AreaCorner>()
  for start in by_row {
    var joined = List<Point>(), corner = start
    while not passed.has(corner) {
      passed.add(corner)
      joined.push(corner.at)
      corner = (if joined.size % 2 == 1 { in_row.get(corner) } else { in_column.get(corner) })
        else panic("each corner joins two sides")
    }

    if not joined.is_empty() { pieces.push(joined) }
  }

  pieces
}

fn partners(corners: [AreaCorner]) -> Map<AreaCorner, AreaCorner> {
  Map.of_pairs(List.filled_by(corners.size, index => (corners[index], corners[index ^ 1])))
}

// Returns the nearest wall that a side stands off, and the first listed of equals. A wall holds
// back the squares that are within the margin of it, so it may be that far past the side's end.
fn wall_behind(from: Point, heading: Heading, length: Int, walls: [Wall], scale: Scale) -> Wall {
  start = from.scaled(scale.step)
  first = start.distance_toward(heading) - scale.margin
  last = start.distance_toward(heading) + length * scale.step + scale.margin
  walls
      .filter(
        wall => wall.heading == heading
          and wall.level() <= start.distance_toward(heading.left())
          and wall.start.distance_toward(heading) < last
          and wall.end().distance_toward(heading) > first
      )
      .min_by(wall => (-wall.level(), wall.line_number))
    else panic("some wall holds each side back")
}
