// Traces the boundaries of some squares. An island is as many of them as are joined edge to edge.
import ./grid { Area, AreaInSteps, Heading, Point }

// A straight part of a boundary, in steps, which has its island on the left.
pub data Edge { start: Point, heading: Heading, length: Int }

// The edges go counterclockwise.
pub data Island { edges: List<Edge> }

// Takes rectangles that don't overlap, lie side by side in a row, or surround a hole.
pub fn find(areas: [AreaInSteps]) -> List<Island> {
  by_row = find_corners(areas)
  by_column = by_row.sorted_by(corner => (corner.at.x, corner.at.y, corner.is_south))
  (along_row, along_column) = (other_ends(by_row), other_ends(by_column))

  // With no holes, the first corner that's left is where a new island's boundary heads east.
  var islands = List<Island>(), passed = Set<AreaCorner>()
  for first in by_row {
    var edges = List<Edge>(), corner = first
    while not passed.has(corner) {
      // Edges along rows take turns with edges along columns.
      turn = along_row[corner]
      next = along_column[turn]
      edges.extend([Edge.between(corner.at, turn.at), Edge.between(turn.at, next.at)])
      passed.extend([corner, turn])
      corner = next
    }

    if not edges.is_empty() { islands.push(Island { edges }) }
  }

  islands
}

pub fn Island.count_squares(self) -> Int {
  // Each run of squares in a row has an edge that heads north at its east end, and one that heads
  // south at its west end. Its length is the one's x less the other's.
  @sum_of_x(:north) - @sum_of_x(:south)
}

// Adds up the x of each edge that heads this way, once for every row that it passes.
fn Island.sum_of_x(self, heading: Heading) -> Int {
  @edges.filter(edge => edge.heading == heading).sum(edge => edge.start.x * edge.length)
}

// A corner of a rectangle of squares. Where two islands only meet at a point, each has its own.
data AreaCorner { at: Point, is_west: Bool, is_south: Bool }

// Returns the corners of the squares' boundary, row by row from the southwest. They're wherever
// a run starts or ends in just one of two neighboring rows.
fn find_corners(areas: [AreaInSteps]) -> List<AreaCorner> {
  areas
    .flat_map(area => corners_of(area))
    .sorted_by(corner => (corner.at.y, corner.at.x, corner.is_west))
    .chunks_by(corner => (corner.at, corner.is_west))
    .filter_map(alike => if alike is [corner] { corner } else { none })
}

fn corners_of(area: AreaInSteps) -> List<AreaCorner> {
  var corners = List<AreaCorner>()
  for (y, is_south) in [(area.low.y, true), (area.high.y + 1, false)] {
    for (x, is_west) in [(area.low.x, true), (area.high.x + 1, false)] {
      corners.push(AreaCorner { at: Point { x, y }, is_west, is_south })
    }
  }

  corners
}

// Takes the corners in order along each grid line in turn. One edge joins the first to the second,
// another joins the third to the fourth, and so on. Returns the other end of each corner's edge.
fn other_ends(corners: [AreaCorner]) -> Map<AreaCorner, AreaCorner> {
  var ends = Map<AreaCorner, AreaCorner>()
  for pair in corners.chunks(2) {
    [one, other] = pair else panic("an edge has two ends")
    ends[one] = other
    ends[other] = one
  }

  ends
}

fn Edge.between(start: Point, end: Point) -> Edge {
  offset = end.relative_to(start)
  heading = Heading.all.first_where(way => offset.distance_toward(way) > 0)
    else panic("an edge has a length")
  Edge { start, heading, length: offset.distance_toward(heading) }
}
