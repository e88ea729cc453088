// Repeats and rooms for the tests.
import random
import ./drawings { Drawing, heading_between }
import ./grid { Area, Heading, Point }
import ./outlines { Outline }

const spiral_file: Str = embed "../examples/spiral.key"
const hook_file: Str = embed "../examples/hook.key"
const tee_file: Str = embed "../examples/tee.key"
const twist_file: Str = embed "../examples/twist.key"

pub fn spiral() -> Drawing { example(spiral_file, "nnnneeeessswwnenwwssseeee") }
pub fn hook() -> Drawing { example(hook_file, "nnneeesswnwsseee") }
pub fn tee() -> Drawing { example(tee_file, "eenwwneeeeeswwseee") }
pub fn twist() -> Drawing { example(twist_file, "nneeeeswwwseeeswwwseeeenne") }

// The steps were read off each file by eye.
fn example(text: Str, steps: Str) -> Drawing {
  var path: List<Point> = [Point { x: 0, y: 0 }]
  for letter in steps.bytes {
    heading = Heading.all.first_where(way => way.name[0] == letter) else panic("it's no heading")
    path.push(path[path.size - 1].moved(heading))
  }

  Drawing { ..(Drawing.of(path) else panic("it's no repeat")), text }
}

pub fn rectangle(width: Int, height: Int) -> Outline { room([(0, 0), (width, height)]) }

// Takes every other corner, counterclockwise. From each, a wall goes east or west.
pub fn room(corners: [(Int, Int)]) -> Outline { Outline.of(with_corners_between(corners)) }

fn with_corners_between(given: [(Int, Int)]) -> List<Point> {
  var corners = List<Point>()
  for index, (x, y) in given {
    corners.extend([Point { x, y }, Point { x: given[(index + 1) % given.size].0, y }])
  }

  corners
}

// Every length is a multiple of `unit`.
pub fn random_room(edit rng: random.Rng, unit: Int = 1) -> Outline {
  Outline.walked(random_corners(edit rng, unit), edit rng)
}

// A rectangle with parts of its walls pushed in and out, which makes alcoves, jogs and narrow gaps.
pub fn random_corners(edit rng: random.Rng, unit: Int = 1) -> List<Point> {
  size = (rng.between(2, 60 / unit + 4), rng.between(2, 60 / unit + 4))
  var corners = with_corners_between([(0, 0), size])
  for _ in 0..rng.below(20) {
    changed = with_wall_pushed(corners, edit rng, deepest: 14 / unit + 2)

    // No part is too narrow once its lengths are multiplied.
    verdict = outlines.judge(changed)
    if verdict == :good or (verdict == :too_narrow and unit > 1) {
      corners = if outlines.is_counterclockwise(changed) { changed } else { changed.reversed() }
    }
  }

  corners.map(corner => Point { x: corner.x * unit, y: corner.y * unit })
}

// Tries one push for each of `limits`, no deeper than that, and drops any that makes walls meet.
// Returns the room as it was at first and after each of the others. It may be too narrow.
pub fn tangling(corners: [Point], limits: [Int], edit rng: random.Rng) -> List<List<Point>> {
  var stages: List<List<Point>> = [copy corners]
  for deepest in limits {
    changed = with_wall_pushed(stages[stages.size - 1], edit rng, deepest)
    if outlines.judge(changed) != :walls_meet and outlines.is_counterclockwise(changed) {
      stages.push(changed)
    }
  }

  stages
}

// A random room after this many more pushes, most of which are shallower than `deepest`.
pub fn tangled_corners(edit rng: random.Rng, pushes: Int, deepest: Int) -> List<Point> {
  limits = List.filled_by(pushes, _ => rng.between(1, deepest))
  stages = tangling(random_corners(edit rng), limits, edit rng)
  stages[stages.size - 1]
}

// The walls may then meet, or leave a gap that's too narrow.
pub fn with_wall_pushed(corners: [Point], edit rng: random.Rng, deepest: Int) -> List<Point> {
  index = rng.below(corners.size)
  (from, to) = (corners[index], corners[(index + 1) % corners.size])
  (heading, length) = (heading_between(from, to), (to.x - from.x).abs() + (to.y - from.y).abs())
  before = rng.below(length)
  (first, last) =
    (from.moved(heading, before), from.moved(heading, rng.between(before + 1, length)))
  way = if rng.chance(0.5) { heading.left() } else { heading.right() }
  with_part_pushed(corners, index, first, last, way, rng.between(1, deepest))
}

// The pilaster is at most `size` wide and deep. The walls may then meet, or leave a narrow gap.
pub fn with_pilaster(corners: [Point], edit rng: random.Rng, size: Int) -> List<Point> {
  index = rng.below(corners.size)
  wall = Outline.of(corners).walls[index]
  if wall.length < 3 { return corners }

  width = rng.between(1, min(size, wall.length - 2))
  first = corners[index].moved(wall.heading, rng.between(1, wall.length - width - 1))
  last = first.moved(wall.heading, width)
  with_part_pushed(corners, index, first, last, wall.heading.left(), rng.between(1, size))
}

fn with_part_pushed(
  corners: [Point],
  index: Int,
  first: Point,
  last: Point,
  way: Heading,
  depth: Int,
) -> List<Point> {
  pushed: List<Point> = [first, first.moved(way, depth), last.moved(way, depth), last]
  outlines.corners_of(outlines.walk_around(corners[..index + 1] + pushed + corners[index + 1..]))
}

// A random walk across a small grid, whose baseline may be on any row.
pub fn random_drawing(edit rng: random.Rng, tallest: Int = 4) -> Drawing {
  loop {
    (width, height) = (rng.between(1, 6), rng.between(1, tallest))
    sheet = Area { low: Point { x: 0, y: 0 }, high: Point { x: width, y: height } }
    var path: List<Point> = [Point { x: 0, y: rng.between(0, height) }]
    goal = Point { x: width, y: path[0].y }
    while path.last() != goal {
      path.push(rng.choice(drawings.next_points(path, sheet)) else break)
    }

    if path.last() == goal and Drawing.of(path) is some(drawing) { return drawing }
  }
}
