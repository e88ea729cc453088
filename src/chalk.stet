// Draws the chalk line around the kept squares, and gives each of its sides a wall's line number.
import ./grid { Point }
import ./islands { Edge, Island }
import ./measure { Scale }
import ./room { Leg, OneStepApart, Room, Walk, WallInTicks }
import ./squares { LaidGrid }

// Why the kept squares have no chalk line, and the wall where that's to be mended.
pub type TooNarrow = nothing_kept | cut_off(line_number: Int) | neck(line_number: Int)

pub TooNarrow is Shown {
  fn text(self) -> Text {
    rule = "the floor is too narrow: inside the margin, it has to be in one piece that's at least "
      + "two steps wide throughout"
    match self {
      :nothing_kept => rule
      :cut_off(line_number) => "line {line_number}: {rule}, but the part by this wall is cut off"
      :neck(line_number) => "line {line_number}: {rule}, but it narrows by this wall"
    }
  }
}

// The chalk line is a room whose walls are its sides. The kept squares have to be one island, with
// no neck.
pub fn chalk_line(laid: LaidGrid, is_clockwise: Bool) -> Room {
  ranked = islands.find(laid.kept)
    .map(island => NumberedIsland(island, laid))
    .sorted_by(island => (-island.squares, island.lowest_line()))
  largest = ranked.first() else fail TooNarrow.nothing_kept
  if ranked[1..].map(island => island.lowest_line()).min() is some(line_number) {
    fail TooNarrow.cut_off(line_number)
  }

  walk = Walk(largest.start, largest.sides, is_clockwise) catch _ {
    panic("the sides of one island never meet")
  }

  // A neck is a single square, which the tracks of the sides around it would have to share.
  Room.of(walk) catch OneStepApart(sides) { fail TooNarrow.neck(sides.first_line) }
}

// An island whose sides have the numbers of the walls that they stand off. They lead
// counterclockwise from `start`.
data NumberedIsland { start: Point, sides: List<Leg>, squares: Int }

fn NumberedIsland.new(island: Island, laid: LaidGrid) -> NumberedIsland {
  sides = island.edges.map(edge => Leg {
    line_number: wall_behind(edge, laid.straight_walls, laid.scale).line_number,
    heading: edge.heading,
    length: edge.length,
  })

  NumberedIsland { start: island.edges[0].start, sides, squares: island.count_squares() }
}

fn NumberedIsland.lowest_line(self) -> Int {
  @sides.map(side => side.line_number).min() else panic("an island has sides")
}

// Returns the nearest wall that a side stands off, and the first listed of equals. A wall holds
// back the squares that are within the margin of it, so it may be that far past the side's end.
fn wall_behind(side: Edge, walls: [WallInTicks], scale: Scale) -> WallInTicks {
  (start, heading) = (side.start.scaled(scale.step), side.heading)
  first = start.distance_toward(heading) - scale.margin
  last = start.distance_toward(heading) + side.length * scale.step + scale.margin
  walls
      .filter(
        wall => wall.heading == heading
          and wall.level() <= start.distance_toward(heading.left())
          and wall.start.distance_toward(heading) < last
          and wall.end().distance_toward(heading) > first
      )
      .min_by(wall => (-wall.level(), wall.line_number))
    else panic("some wall holds each side back")
}
