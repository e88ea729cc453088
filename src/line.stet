// The painted line. Whatever lays out a border has to get it past `ClosedLine.of`.
import ./grid { Heading, Point }

// The grid points that the line passes through, in order. The last one leads back to the first.
pub type ClosedLine { pub readonly points: List<Point> }
  claim is_unbroken_loop(@points)
  claim never_touches_itself(@points)

spec fn is_one_step(a: Point, b: Point) -> Bool { (a.x - b.x).abs() + (a.y - b.y).abs() == 1 }

spec fn is_unbroken_loop(points: [Point]) -> Bool {
  points.size >= 4
    and is_one_step(points[points.size - 1], points[0])
    and every i in 1..points.size { is_one_step(points[i - 1], points[i]) }
}

// Steps along the grid can only meet at a grid point.
spec fn never_touches_itself(points: [Point]) -> Bool {
  every j in 0..points.size {
    every i in 0..j { points[i] != points[j] }
  }
}

pub fn ClosedLine.of(points: [Point]) -> ClosedLine? {
  claim (result is not none) == (is_unbroken_loop(points) and never_touches_itself(points))
  claim if result is some(line) { line.points == points }

  if points.size < 4 or not are_neighbors(points[points.size - 1], points[0]) { return none }
  for i in 1..points.size {
    if not are_neighbors(points[i - 1], points[i]) { return none }
  }

  var seen = Set<Point>()
  for index, point in points {
    invariant every known in seen { points[..index].has(known) }

    if seen.has(point) { return none }
    seen.add(point)
  }

  ClosedLine { points }
}

fn are_neighbors(a: Point, b: Point) -> Bool { Heading.all.any(heading => a.moved(heading) == b) }

// Whether a point is halfway between the one before it and the one after it, around a loop.
spec fn is_midway(points: [Point], index: Int) -> Bool {
  if not 0 <= index < points.size { return false }

  before = points[if index == 0 { points.size - 1 } else { index - 1 }]
  after = points[if index == points.size - 1 { 0 } else { index + 1 }]
  before.x + after.x == 2 * points[index].x and before.y + after.y == 2 * points[index].y
}

// Leaves out those of a loop's first `count` points that a straight stroke passes through anyway.
spec fn without_midway_points(points: [Point], count: Int) -> [Point] {
  if not 0 < count <= points.size { return [] }

  earlier = without_midway_points(points, count - 1)
  if is_midway(points, count - 1) { earlier } else { earlier + [points[count - 1]] }
}

// Returns the points at which the line changes direction.
pub fn ClosedLine.turns(self) -> List<Point> {
  // So straight strokes from turn to turn draw this very line, and cut no corner.
  claim result == without_midway_points(@points, @points.size)

  var turns = List<Point>()
  for index, point in @points {
    invariant turns == without_midway_points(@points, index)

    before = @points[(index - 1).floor_mod(@points.size)]
    after = @points[(index + 1) % @points.size]
    prove after == @points[if index == @points.size - 1 { 0 } else { index + 1 }]
    prove is_one_step(before, point) and is_one_step(point, after)
    if before.x != after.x and before.y != after.y { turns.push(point) }
  }

  turns
}

// Collects a line's points as it's drawn.
pub type Pen { passed: List<Point>, at: Point }

pub fn Pen.new(start: Point) -> Pen { Pen { passed: [], at: start } }

pub fn Pen.advance(edit self, heading: Heading, steps: Int = 1) {
  require steps >= 0

  for _ in 0..steps {
    @passed.push(@at)
    @at = @at.moved(heading)
  }
}

// Follows moves that were written for a wall that heads east, along one that heads this way.
pub fn Pen.follow(edit self, moves: [Heading], along: Heading) {
  for move in moves { @advance(move.turned_left(Int(along))) }
}

pub fn Pen.line_to(edit self, target: Point) {
  require target.x == @at.x or target.y == @at.y

  @advance(if target.x > @at.x { :east } else { :west }, (target.x - @at.x).abs())
  @advance(if target.y > @at.y { :north } else { :south }, (target.y - @at.y).abs())
}

// Returns none unless the pen is back at its start, and has been nowhere else twice.
pub fn Pen.finish(self) -> ClosedLine? {
  if @passed.first() == @at { ClosedLine.of(@passed) } else { none }
}
