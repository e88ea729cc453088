// Lays the grid on a measured floor, and finds the squares that the border may use. A floor can
// have billions of them, so they're handled a run at a time.
import ./grid { Area, AreaInSteps, AreaInTicks, Heading, Point }
import ./measure { Scale }
import ./room { Wall, WallInTicks }

// The grid on a measured floor, and the squares of it that the border may use.
pub type LaidGrid {
  origin: Point,  // a point where grid lines cross, in the outline's own ticks
  pub readonly scale: Scale,
  pub readonly straight_walls: List<WallInTicks>,  // aligned with the grid
  pub readonly kept: List<AreaInSteps>,
}

// Takes the straight walls, which run past any skips.
pub fn LaidGrid.new(walls: [WallInTicks], scale: Scale) -> LaidGrid {
  origin = Point {
    x: grid_line(leading_wall(walls, :south).start.x, leading_wall(walls, :north).start.x, scale),
    y: grid_line(leading_wall(walls, :east).start.y, leading_wall(walls, :west).start.y, scale),
  }

  straight_walls = walls_from(origin, walls)
  LaidGrid { origin, scale, straight_walls, kept: find_kept(straight_walls, scale) }
}

// Moves walls so that the grid's lines are at the multiples of the step, as they are for `kept`.
pub fn LaidGrid.align_walls(self, walls: [WallInTicks]) -> List<WallInTicks> {
  walls_from(@origin, walls)
}

pub fn LaidGrid.align_area(self, area: AreaInTicks) -> AreaInTicks {
  Area { low: area.low.relative_to(@origin), high: area.high.relative_to(@origin) }
}

fn walls_from(origin: Point, walls: [WallInTicks]) -> List<WallInTicks> {
  walls.map(wall => Wall { ..wall, start: wall.start.relative_to(origin) })
}

// Returns the longest wall that heads this way, and the outermost of equals.
fn leading_wall(walls: [WallInTicks], heading: Heading) -> WallInTicks {
  walls.filter(wall => wall.heading == heading).min_by(wall => (-wall.length, wall.level()))
    else panic("a room has walls of every heading")
}

// Takes a wall whose floor is toward the larger numbers, and one that faces the other way. Returns
// the grid line that the first has its gap to.
fn grid_line(first_wall: Int, second_wall: Int, scale: Scale) -> Int {
  // The same gap from the second wall ends on a grid line too. Whatever has three decimals at most
  // is an even number of ticks.
  claim result - first_wall >= scale.margin
  claim if first_wall % 2 == 0 and second_wall % 2 == 0 and scale.step % 2 == 0 {
    (second_wall - (result - first_wall) - result).floor_mod(scale.step) == 0
  }

  // No smaller gap would do.
  claim every gap in scale.margin..result - first_wall {
    (second_wall - gap - (first_wall + gap)).floor_mod(scale.step) != 0
  }

  spare = (second_wall - first_wall - 2 * scale.margin).floor_mod(scale.step)
  first_wall + scale.margin + spare / 2
}

// The squares of a row from `start` up to `end`, which isn't one of them.
data Run { start: Int, end: Int }

// The squares that belong to a 2 by 2 block of usable ones. The walls are in order from the west.
type KeptSquares { walls: List<WallInTicks>, scale: Scale }

// Takes walls that are aligned with the grid, and returns the kept squares in rectangles. No two of
// those overlap, or lie side by side in a row.
fn find_kept(walls: [WallInTicks], scale: Scale) -> List<AreaInSteps> {
  kept = KeptSquares(walls, scale)

  // A rectangle goes north for as long as the rows have the same run.
  var areas = List<AreaInSteps>(), first_rows = Map<Run, Int>()
  for row in kept.changing_rows() {
    going_on = Map.of(kept.in_row(row), run => (run, first_rows.get(run) else row))
    for run, first_row in first_rows {
      if going_on.has(run) { continue }

      low = Point { x: run.start, y: first_row }
      areas.push(Area { low, high: Point { x: run.end - 1, y: row - 1 } })
    }

    first_rows = going_on
  }

  areas
}

fn KeptSquares.new(walls: [WallInTicks], scale: Scale) -> KeptSquares {
  // Where several walls begin equally far west, one that runs north or south has to come first.
  KeptSquares { walls: walls.sorted_by(wall => (wall.area().low.x, wall.heading.dy == 0)), scale }
}

// Returns a row's runs from west to east. No two of them touch.
fn KeptSquares.in_row(self, row: Int) -> List<Run> {
  var merged = List<Run>()
  for run in (@blocks_from(row - 1) + @blocks_from(row)).sorted_by(run => run.start) {
    if edit merged.last() is some(last) and run.start <= last.end {
      last.end = max(last.end, run.end)
    } else {
      merged.push(run)
    }
  }

  merged
}

// Returns the runs that are covered by blocks of usable squares in this row and the one to its
// north.
fn KeptSquares.blocks_from(self, row: Int) -> List<Run> {
  Scale { step, margin } = @scale
  (south, north) = (row * step - margin, (row + 2) * step + margin)

  // Between the walls that reach into that strip, it's either all floor or all outside the room.
  var runs = List<Run>(), passed: Int? = none
  for wall in @walls {
    area = wall.area()
    if area.high.y <= south or area.low.y >= north { continue }

    if passed is some(west) and wall.heading == :north {
      run = Run {
        start: (west + margin).ceil_div(step),
        end: (area.low.x - margin).floor_div(step),
      }

      if run.end - run.start >= 2 { runs.push(run) }
    }

    passed = max(passed else area.high.x, area.high.x)
  }

  runs
}

// Returns the rows that may differ from the one to their south, in order.
fn KeptSquares.changing_rows(self) -> List<Int> {
  Scale { step, margin } = @scale

  // Each corner ends the usable rows to its south, and lets those to its north begin. A block
  // carries that change one row further.
  var rows = List<Int>()
  for wall in @walls {
    (end, start) = ((wall.start.y - margin).floor_div(step), (wall.start.y + margin).ceil_div(step))
    rows.extend([end - 1, end, start, start + 1])
  }

  rows.sort()
  rows.dedup()
  rows
}
