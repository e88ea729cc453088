// Checks a finished border against the measured walls, whatever the chalk line and the layout did,
// and the squares inside the chalk line against the skipped pilasters.
import ./grid { Area, AreaInSteps, AreaInTicks, Point }
import ./measure { Scale }
import ./room { Wall, WallInTicks }

// How many of the line's squares are ruled out at once, for a wall that's far from them all.
const batch_size = 256

// The wall reaches inside the square, once that's grown by the margin on all four sides.
spec fn is_too_near(square: Point, wall: WallInTicks, scale: Scale) -> Bool {
  (x, y) = (wall.start.x, wall.start.y)
  (end_x, end_y) = (x + wall.heading.dx * wall.length, y + wall.heading.dy * wall.length)
  square.x * scale.step - scale.margin < max(x, end_x)
    and min(x, end_x) < (square.x + 1) * scale.step + scale.margin
    and square.y * scale.step - scale.margin < max(y, end_y)
    and min(y, end_y) < (square.y + 1) * scale.step + scale.margin
}

spec fn is_clear(squares: [Point], walls: [WallInTicks], scale: Scale) -> Bool {
  every square in squares {
    every wall in walls { not is_too_near(square, wall, scale) }
  }
}

pub fn keeps_margin(squares: [Point], walls: [WallInTicks], scale: Scale) -> Bool {
  claim result == is_clear(squares, walls, scale)

  zones = walls.map(wall => squares_too_near(wall.area(), scale))
  var done = 0
  while done < squares.size {
    invariant every i in 0..done {
      every zone in zones { not zone.has(squares[i]) }
    }

    end = min(done + batch_size, squares.size)
    if not avoids(squares[done..end], zones) { return false }
    done = end
  }

  true
}

// Some of a solid block reaches inside the square, once that's grown by the margin.
spec fn crowds(block: AreaInTicks, square: Point, scale: Scale) -> Bool {
  square.x * scale.step - scale.margin < block.high.x
    and block.low.x < (square.x + 1) * scale.step + scale.margin
    and square.y * scale.step - scale.margin < block.high.y
    and block.low.y < (square.y + 1) * scale.step + scale.margin
}

spec fn is_in_the_way(block: AreaInTicks, kept: [AreaInSteps], scale: Scale) -> Bool {
  any area in kept {
    any square: Point { area.has(square) and crowds(block, square, scale) }
  }
}

// Returns the position of the first block that's on any of the kept squares, or too near one.
pub fn find_too_near(kept: [AreaInSteps], blocks: [AreaInTicks], scale: Scale) -> Int? {
  claim if result is some(index) {
    0 <= index < blocks.size and is_in_the_way(blocks[index], kept, scale)
  }

  claim every index in 0..(result else blocks.size) {
    not is_in_the_way(blocks[index], kept, scale)
  }

  blocks.find_where(block => reaches(block, kept, scale))
}

fn reaches(block: AreaInTicks, kept: [AreaInSteps], scale: Scale) -> Bool {
  claim result == is_in_the_way(block, kept, scale)

  zone = squares_too_near(block, scale)
  kept.any(area => {
    // If the two share any square, they share this one.
    square = Point { x: max(area.low.x, zone.low.x), y: max(area.low.y, zone.low.y) }
    area.has(square) and zone.has(square)
  })
}

fn squares_too_near(area: AreaInTicks, scale: Scale) -> AreaInSteps {
  claim every square: Point { result.has(square) == crowds(area, square, scale) }

  (west, east) = places_too_near(area.low.x, area.high.x, scale)
  (south, north) = places_too_near(area.low.y, area.high.y, scale)
  Area { low: Point { x: west, y: south }, high: Point { x: east, y: north } }
}

// Returns the first and last columns, or rows, that are too near a block with this extent.
fn places_too_near(low: Int, high: Int, scale: Scale) -> (Int, Int) {
  claim every place: Int {
    (result.0 <= place) == (low < (place + 1) * scale.step + scale.margin)
  }

  claim every place: Int {
    (place <= result.1) == (place * scale.step - scale.margin < high)
  }

  ((low - scale.margin).floor_div(scale.step), (high + scale.margin).ceil_div(scale.step) - 1)
}

fn avoids(batch: [Point], zones: [AreaInSteps]) -> Bool {
  require not batch.is_empty()
  claim result == every square in batch {
    every zone in zones { not zone.has(square) }
  }

  var bounds = Area.between(batch[0], batch[0])
  for index, square in batch {
    invariant every i in 0..index { bounds.has(batch[i]) }

    bounds = bounds.including(square)
  }

  not zones.any(zone => zone.overlaps(bounds) and batch.any(square => zone.has(square)))
}

test "a square may be just the margin from a wall, and no nearer" {
  start = Point { x: 0, y: -25 }
  wall = Wall {
    line_number: 1,
    start,
    heading: :east,
    length: 100,
    first_corner: :inside,
    last_corner: :inside,
  }

  // Only the last square is beside the wall.
  squares = List.filled_by(each(1, 256, 257, 600), i => Point { x: 3, y: i }).reversed()
  expect keeps_margin(squares, [wall], Scale { step: 10, margin: 25 })
  expect not keeps_margin(squares, [wall], Scale { step: 10, margin: 26 })
}

test "the first block that's too near is found, wherever it is among the squares" {
  scale = Scale { step: 10, margin: 0 }
  squares = [0, 300].map(x => Area.between(Point { x, y: 0 }, Point { x: x + 299, y: 0 }))
  beside = Area.between(Point { x: 0, y: 10 }, Point { x: 6000, y: 20 })

  // Each of these covers just one square, so none of its edges reaches inside any.
  early = Area.between(Point { x: 10, y: 0 }, Point { x: 20, y: 10 })
  late = Area.between(Point { x: 5900, y: 0 }, Point { x: 5910, y: 10 })
  expect find_too_near(squares, [beside], scale) is none
  expect find_too_near(squares, [beside, late, early], scale) == 1
  expect find_too_near(squares, [beside, early, late], scale) == 1
}
