// The square grid that everything is laid out on. x grows to the east, and y to the north.

pub data Point { x: Int, y: Int }

// The cases are in counterclockwise order.
pub table Heading | dx: Int | dy: Int {
  east            | 1       | 0
  north           | 0       | 1
  west            | -1      | 0
  south           | 0       | -1
}

pub fn Heading.turned_left(self, quarter_turns: Int) -> Heading {
  Heading.all[(Int(self) + quarter_turns).floor_mod(4)]
}

pub fn Heading.left(self) -> Heading { @turned_left(1) }
pub fn Heading.right(self) -> Heading { @turned_left(-1) }
pub fn Heading.opposite(self) -> Heading { @turned_left(2) }

pub fn Point.moved(self, heading: Heading, steps: Int = 1) -> Point {
  Point { x: @x + heading.dx * steps, y: @y + heading.dy * steps }
}

// How far a point is from (0, 0), counting only what goes this way.
pub fn Point.distance_toward(self, heading: Heading) -> Int { @x * heading.dx + @y * heading.dy }

pub fn Point.relative_to(self, origin: Point) -> Point {
  Point { x: @x - origin.x, y: @y - origin.y }
}

pub fn Point.scaled(self, factor: Int) -> Point { Point { x: @x * factor, y: @y * factor } }

// A rectangle of grid points, which includes its edges.
pub data Area { low: Point, high: Point }

// A signature that says just Area works in either unit. The compiler doesn't tell these apart.
// Each point stands for the square that has it as its southwest corner.
pub type AreaInSteps = Area
pub type AreaInTicks = Area  // This is a part of the measured floor, or a wall with no thickness.

pub fn Area.between(a: Point, b: Point) -> Area {
  Area {
    low: Point { x: min(a.x, b.x), y: min(a.y, b.y) },
    high: Point { x: max(a.x, b.x), y: max(a.y, b.y) },
  }
}

pub fn Area.including(self, point: Point) -> Area {
  Area { low: Area.between(@low, point).low, high: Area.between(@high, point).high }
}

pub fn Area.has(self, point: Point) -> Bool {
  @low.x <= point.x <= @high.x and @low.y <= point.y <= @high.y
}

pub fn Area.overlaps(self, other: Area) -> Bool {
  // Areas that are said to be apart have no point in common.
  claim every point: Point {
    if @has(point) and other.has(point) { result }
  }

  // Areas that are said to overlap do share a point, unless one of them has none.
  claim if result and @has(@low) and other.has(other.low) {
    shared_point = Point { x: max(@low.x, other.low.x), y: max(@low.y, other.low.y) }
    @has(shared_point) and other.has(shared_point)
  }

  @low.x <= other.high.x
    and other.low.x <= @high.x
    and @low.y <= other.high.y
    and other.low.y <= @high.y
}

// Whether two positions on a ring, in order, have others between them both ways around.
spec fn are_strangers(a: Int, b: Int, size: Int) -> Bool {
  0 <= a < b < size and 1 < b - a < size - 1
}

// Takes areas that form a ring, in which each shares a point with the next. Returns the positions
// of two that overlap though they aren't neighbors.
pub fn find_overlap(ring: [Area]) -> (Int, Int)? {
  claim if result is some((a, b)) { are_strangers(a, b, ring.size) and ring[a].overlaps(ring[b]) }
  claim if result is none {
    every b in 0..ring.size {
      every a in 0..b {
        not (are_strangers(a, b, ring.size) and ring[a].overlaps(ring[b]))
      }
    }
  }

  for later in 2..ring.size {
    first = if later == ring.size - 1 { 1 } else { 0 }
    for earlier in first..later - 1 {
      if ring[earlier].overlaps(ring[later]) { return (earlier, later) }
    }
  }

  none
}

expect Heading.east.left() == :north
expect Heading.east.right() == :south
expect Point { x: 1, y: 1 }.moved(:west, 3) == Point { x: -2, y: 1 }
