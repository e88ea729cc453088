import random
import ./outlines { Outline }
import ./room { Wall }
import ./room_reader
import ./samples
import ./site { Site }
import ./taped { Taped }

// Gives each side's line number, heading and length in steps.
fn summary(outline: Text, step: Int, margin: Int = 0) -> Text {
  scale = Scale { step: step * measure.ticks_per_unit, margin: margin * measure.ticks_per_unit }
  site = Site(outline, scale) catch TooNarrow(_) { return "too narrow" }
  site.room.walls.map(side => "{side.line_number}: {side.heading.name} {side.length}").join(", ")
}

fn expect_too_narrow(room: Taped) {
  _ = Site(room.text(), room.scale()) catch e {
    (message, lines) = ("{e}", room.lines_to_blame())
    expect message.contains("too narrow")
    expect message.count("line") == min(lines.size, 1)
    expect lines.is_empty() or lines.any(line => message.starts_with("line {line}: "))
    return
  }

  panic("the room was accepted")
}

// Such rooms have many small islands, which are often equally large or meet at a corner.
test "a tangled room that's too narrow names the line that the model does" (seed: u64) {
  var rng = random.new(seed)
  small = samples.rectangle(rng.between(2, 9), rng.between(2, 9)).walls.map(wall => wall.start)
  for corners in samples.tangling(small, List.filled(30, 4), edit rng) {
    outline = Outline.walked(corners, edit rng)
    room = Taped { outline, step: 2, margin: [0, 0, 2][rng.below(3)], thousandths: 1000 }
    if room.chalk_line() is none { expect_too_narrow(room) }
  }
}

test "the chalk line is the model's, or both are too narrow" (seed: u64) {
  var rng = random.new(seed)
  for _ in 0..3 {
    room = Taped.random(edit rng)
    sides = room.chalk_line() else {
      expect_too_narrow(room)
      continue
    }

    site = Site(room.text(), room.scale())
    origin = room.origin_of(site.walls)
    expect sides == site.room.walls.map(side => Wall {
      ..side,
      start: Point { x: origin.x + side.start.x, y: origin.y + side.start.y },
    })

    // The marks have one line for each wall, so no two sides may stand off the same one.
    expect Set.of(sides.map(side => side.line_number)).size == sides.size
  }
}

// The model is too slow for margins of many steps.
test "with any margin, the sides take different numbers, in the walls' order" (seed: u64) {
  var rng = random.new(seed)
  corners = samples.tangled_corners(edit rng, pushes: 30, deepest: 4)
  outline = Outline.walked(corners, edit rng)
  for _ in 0..30 {
    scale = Scale { step: 2500 * rng.between(1, 24), margin: 2500 * rng.between(0, 32) }
    site = Site(outline.text, scale) catch TooNarrow(_) { continue }
    numbers = site.room.walls.map(side => side.line_number)
    expect numbers == site.walls.map(wall => wall.line_number).filter(number => numbers.has(number))
  }
}

test "a room in whole steps with no margin is its own chalk line" (seed: u64) {
  var rng = random.new(seed)
  outline = samples.random_room(edit rng)
  site = Site(outline.text, Scale { step: measure.ticks_per_unit, margin: 0 })
  outline.expect_read_as(site.room.walls)
  expect site.room.walls[0].line_number
    == room_reader.parse(outline.text, :steps).walls[0].line_number
}

test "a recess is passed by unless two squares fit across it" {
  expect summary(
    "east 40\nsouth 30\neast 39.999\nnorth 30\neast 40.001\nnorth 60\nwest 120\nsouth 60",
    10,
    10,
  ) == "1: east 10, 6: north 4, 7: west 10, 8: south 4"
  expect summary(
    "east 40\nsouth 30\neast 40\nnorth 30\neast 40\nnorth 60\nwest 120\nsouth 60",
    10,
    10,
  ) == "1: east 4, 2: south 3, 3: east 2, 4: north 3, 5: east 4, 6: north 4, 7: west 10, 8: south 4"
}

test "a post in a corner holds back the sides that are within the margin of it" {
  expect summary("east 96\nnorth 80\nwest 100\nsouth 76\neast 4\nsouth 4", 10, 10)
    == "1: east 7, 2: north 6, 3: west 8, 4: south 5, 5: east 1, 6: south 1"
}

test "the chalk line may not be empty, fall apart, or narrow to a step or a point" {
  expect summary(samples.rectangle(40, 40).text, 10, 10) != "too narrow"
  outline = each(
    samples.rectangle(40, 39),
    samples.room([(0, 0), (110, 50), (60, 29), (50, 50)]),
    samples.room([(0, 0), (110, 50), (60, 30), (50, 50)]),
    samples.room([(0, 0), (40, 10), (50, 50), (10, 40)]),
    samples.room([(0, 0), (40, 20), (60, 60), (20, 40)]),
  )

  expect summary(outline.text, 10, 10) == "too narrow"
}
