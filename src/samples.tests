// Repeats and rooms for the tests.
import random
import ./grid { Heading, Point }
import ./repeat { Repeat }
import ./room { Room }

pub const spiral: Str = embed "../examples/spiral.key"
pub const hook: Str = embed "../examples/hook.key"
pub const tee: Str = embed "../examples/tee.key"
pub const twist: Str = embed "../examples/twist.key"

pub fn rectangle(width: Int, height: Int) -> Room {
  Room.parse("east {width}\nnorth {height}\nwest {width}\nsouth {height}")
}

// A rectangle with parts of its walls pushed in and out, which makes alcoves, jogs and narrow gaps.
// Every length is a multiple of `unit`.
pub fn random_room(edit rng: random.Rng, unit: Int = 1) -> Room {
  (width, height) = (rng.between(2, 60 / unit + 4), rng.between(2, 60 / unit + 4))
  var legs: List<(Heading, Int)> = [
    (:east, width),
    (:north, height),
    (:west, width),
    (:south, height),
  ]
  for _ in 0..rng.below(20) {
    index = rng.below(legs.size)
    (heading, length) = legs[index]
    before = rng.below(length)
    pushed = rng.between(1, length - before)
    (way, depth) = (
      if rng.chance(0.5) { heading.left() } else { heading.right() },
      rng.between(1, 14 / unit + 2),
    )
    parts: List<(Heading, Int)> = [
      (heading, before),
      (way, depth),
      (heading, pushed),
      (way.opposite(), depth),
      (heading, length - before - pushed),
    ]
    changed = legs[..index] + parts.filter(part => part.1 > 0) + legs[index + 1..]
    _ = room_of(changed, unit) catch _ { continue }
    legs = changed
  }

  room_of(legs, unit)
}

fn room_of(legs: [(Heading, Int)], unit: Int) -> Room {
  Room.parse(legs.map(((heading, length)) => "{heading.name} {length * unit}").join("\n"))
}

// A random walk across a small grid, whose baseline may be on any row.
pub fn random_repeat(edit rng: random.Rng) -> Repeat {
  loop {
    (width, height) = (rng.between(1, 6), rng.between(1, 4))
    var rows = List.filled(2 * height + 1, List.filled(2 * width + 1, u8(' ')))
    var at = Point { x: 0, y: 2 * rng.between(0, height) }
    goal = Point { x: 2 * width, y: at.y }
    rows[at.y][at.x] = '+'
    while at != goal {
      ways = Heading.all.filter(way => is_blank(rows, at.moved(way, 2)))
      way = rng.choice(ways) else break
      middle = at.moved(way)
      at = middle.moved(way)
      rows[middle.y][middle.x] = if way.dx == 0 { '|' } else { '-' }
      rows[at.y][at.x] = '+'
    }

    return Repeat.parse(rows.map(row => row.utf8_lossy()).join("\n")) catch _ { continue }
  }
}

fn is_blank(rows: [List<u8>], point: Point) -> Bool { rows.get(point.y)?.get(point.x) == ' ' }
