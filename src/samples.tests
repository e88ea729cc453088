// Repeats and rooms for the tests.
import random
import ./drawings { Drawing }
import ./grid { Area, Heading, Point }
import ./room { Room }

const spiral_file: Str = embed "../examples/spiral.key"
const hook_file: Str = embed "../examples/hook.key"
const tee_file: Str = embed "../examples/tee.key"
const twist_file: Str = embed "../examples/twist.key"

pub fn spiral() -> Drawing { example(spiral_file, "nnnneeeessswwnenwwssseeee") }
pub fn hook() -> Drawing { example(hook_file, "nnneeesswnwsseee") }
pub fn tee() -> Drawing { example(tee_file, "eenwwneeeeeswwseee") }
pub fn twist() -> Drawing { example(twist_file, "nneeeeswwwseeeswwwseeeenne") }

// The steps were read off each file by eye.
fn example(text: Str, steps: Str) -> Drawing {
  var path: List<Point> = [Point { x: 0, y: 0 }]
  for letter in steps.bytes {
    heading = Heading.all.first_where(way => way.name[0] == letter) else panic("it's no heading")
    path.push(path[path.size - 1].moved(heading))
  }

  Drawing { ..(Drawing.of(path) else panic("it's no repeat")), text }
}

pub fn rectangle(width: Int, height: Int) -> Room {
  Room.parse("east {width}\nnorth {height}\nwest {width}\nsouth {height}")
}

// A rectangle with parts of its walls pushed in and out, which makes alcoves, jogs and narrow gaps.
// Every length is a multiple of `unit`.
pub fn random_room(edit rng: random.Rng, unit: Int = 1) -> Room {
  (width, height) = (rng.between(2, 60 / unit + 4), rng.between(2, 60 / unit + 4))
  var legs: List<(Heading, Int)> = [
    (:east, width),
    (:north, height),
    (:west, width),
    (:south, height),
  ]
  for _ in 0..rng.below(20) {
    index = rng.below(legs.size)
    (heading, length) = legs[index]
    before = rng.below(length)
    pushed = rng.between(1, length - before)
    (way, depth) = (
      if rng.chance(0.5) { heading.left() } else { heading.right() },
      rng.between(1, 14 / unit + 2),
    )
    parts: List<(Heading, Int)> = [
      (heading, before),
      (way, depth),
      (heading, pushed),
      (way.opposite(), depth),
      (heading, length - before - pushed),
    ]
    changed = legs[..index] + parts.filter(part => part.1 > 0) + legs[index + 1..]
    _ = room_of(changed, unit) catch _ { continue }
    legs = changed
  }

  room_of(legs, unit)
}

fn room_of(legs: [(Heading, Int)], unit: Int) -> Room {
  Room.parse(legs.map(((heading, length)) => "{heading.name} {length * unit}").join("\n"))
}

// A random walk across a small grid, whose baseline may be on any row.
pub fn random_drawing(edit rng: random.Rng) -> Drawing {
  loop {
    (width, height) = (rng.between(1, 6), rng.between(1, 4))
    sheet = Area { low: Point { x: 0, y: 0 }, high: Point { x: width, y: height } }
    var path: List<Point> = [Point { x: 0, y: rng.between(0, height) }]
    goal = Point { x: width, y: path[0].y }
    while path.last() != goal {
      path.push(rng.choice(drawings.next_points(path, sheet)) else break)
    }

    if path.last() == goal and Drawing.of(path) is some(drawing) { return drawing }
  }
}
