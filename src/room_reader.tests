import random
import ./drawings
import ./grid { Area }
import ./outlines { Outline, Verdict }
import ./refusals
import ./room { OneStepApart, Room, WallsMeet }
import ./samples

fn read_room(outline: Str) -> Room { Room.of(parse(outline, :steps)) }

fn summary(outline: Str) -> Text {
  read_room(outline).walls
    .map(wall => "{wall.line_number}: {wall.heading.name} {wall.length} {wall.last_corner.name}")
    .join(", ")
}

test "an L-shaped room has one outside corner" {
  expect summary("east 9\nnorth 4\nwest 5\nnorth 3\nwest 4\nsouth 7")
    == "1: east 9 inside, 2: north 4 inside, 3: west 5 outside, 4: north 3 inside, "
      + "5: west 4 inside, 6: south 7 inside"
}

test "a clockwise outline is turned around" {
  expect summary("north 3\neast 5\nsouth 3\nwest 5")
    == "4: east 5 inside, 3: north 3 inside, 2: west 5 inside, 1: south 3 inside"
}

test "a wall may be given in parts, among comments and blank lines" {
  expect summary("# from the door\r\nEast 2\n\nnorth 1 # window\nnorth 2\nwest 5\nsouth 3\neast 3")
    == "2: east 5 inside, 4: north 3 inside, 6: west 5 inside, 7: south 3 inside"
}

test "a wall needs a direction and a length" {
  line = each("east", "up 3", "east 0", "east -3", "east 2.5", "east 3 4")
  expect read_room("north 1\n{line}") fails ReadError.bad_line(2, :steps)
}

test "an outline has to close" {
  expect refusals.of_room("# nothing") == "there are no walls"
  expect refusals.of_room("east 5\nnorth 3\nwest 4\nsouth 5")
    == "the outline ends 1 step east and 2 steps south of where it starts"
}

test "walls may not double back, cross or touch" {
  expect refusals.of_room("east 5\nwest 5") == "the walls on lines 1 and 2 run into each other"
  expect refusals.of_room("east 4\nnorth 2\nwest 2\nsouth 4\nwest 2\nnorth 2")
    == "the walls on lines 1 and 4 run into each other"
  expect read_room(
    "east 2\nnorth 2\neast 2\nnorth 2\nwest 2\nsouth 2\nwest 2\nsouth 2"
  ) fails WallsMeet { .. }
}

test "a slot or a passage that's one step wide has no room for the line" {
  expect refusals.of_room("east 9\nnorth 4\nwest 4\nnorth 3\nwest 1\nsouth 3\nwest 4\nsouth 4")
    == "the walls on lines 4 and 6 are one step apart, so the line would touch itself"
  expect read_room(
    "east 9\nnorth 4\nwest 4\nsouth 3\nwest 1\nnorth 3\nwest 4\nsouth 4"
  ) fails OneStepApart { first_line: 1, second_line: 4 }
  expect refusals.of_room("east 2\nnorth 2\nwest 2\nsouth 2") == "accepted"
}

fn expect_judged_fairly(corners: [Point], edit rng: random.Rng) {
  match outlines.judge(corners) {
    :good => {
      ordered = if outlines.is_counterclockwise(corners) { corners } else { corners.reversed() }
      outline = Outline.walked(ordered, edit rng)
      outline.expect_read_as(read_room(outline.text).walls)
    }
    :walls_meet => expect read_room(outlines.text_of(corners)) fails WallsMeet { .. }
    :too_narrow => expect read_room(outlines.text_of(corners)) fails OneStepApart { .. }
  }
}

test "every room within 4 squares by 4 is read as it was walked, unless it's too narrow" {
  sheet = Area { low: Point { x: 0, y: 0 }, high: Point { x: 4, y: 4 } }

  // Each room is found from the west end of its lowest wall.
  start = Point { x: each(0..4), y: 0 }
  var waiting: List<List<Point>> = [[start, start.moved(:east)]], rng = random.new(start.x)
  while waiting.pop() is some(path) {
    if path.last() == start.moved(:north) {
      expect_judged_fairly(outlines.corners_of(path), edit rng)
      continue
    }

    for point in drawings.next_points(path, sheet) {
      if point.y > 0 or point.x > start.x { waiting.push(path + [point]) }
    }
  }
}

test "a room is refused just when its walls meet or it's too narrow" (seed: u64) {
  var rng = random.new(seed)
  corners = samples.random_corners(edit rng)
  for _ in 0..10 {
    expect_judged_fairly(samples.with_wall_pushed(corners, edit rng, deepest: 16), edit rng)
  }
}

test "a measured outline is read exactly, however narrow it is" {
  walk = parse("north 0.1\nnorth 0.2\neast 0.001\nsouth 0.3\nwest 0.001", :ticks(10_000))
  expect walk.is_clockwise
  expect walk.walls.map(wall => (wall.line_number, wall.length))
    == [(5, 10), (4, 3000), (3, 10), (1, 3000)]
}

test "a measured wall needs a direction and a length above 0" {
  line = each("east", "up 3", "east 0.000", "east -3", "east 2.", "east 0.0005", "east 3 4")
  expect parse("north 1\n{line}", :ticks(10)) fails ReadError.bad_line(2, :ticks(10))
}

test "a measured outline has to close exactly, and not run into itself" {
  expect refusals.of_room("# nothing", step: "1") == "there are no walls"
  expect refusals.of_room("east 362\nnorth 283.5\nwest 361.25\nsouth 283.501", step: "1")
    == "the outline ends 0.75 east and 0.001 south of where it starts"
  expect refusals.of_room(
    "east 0.4\nnorth 0.2\nwest 0.2\nsouth 0.4\nwest 0.2\nnorth 0.2",
    step: "1",
  ) == "the walls on lines 1 and 4 run into each other"
}

test "skip on any part of a wall marks all of it, in either case" {
  (part, word) = (each(0, 1, 5), each("skip", "SKIP", "Skip# the door"))
  var lines: List<Text> = ["east 1", "east 2", "north 3 # skip", "west 6", "south 3", "east 3"]
  lines[part].add(" {word}")
  walls = parse(lines.join("\n"), :ticks(10_000)).walls
  expect walls.map(wall => (wall.line_number, wall.is_skipped))
    == [(1, true), (3, false), (4, false), (5, false)]
}

test "any other word after a length is a mistake" {
  line = each("east 3 door", "east 3 skips", "east 3 skip skip", "east 3skip", "east skip", "skip")
  expect read_room("north 1\n{line}") fails ReadError.bad_line(2, :steps)
  expect parse("north 1\n{line}", :ticks(10)) fails ReadError.bad_line(2, :ticks(10))
}

test "whatever is wrong with a line, it's told every word that it may have" {
  line = "{each("east", "up")} {each("3", "0", "2.0005", "")} {each("skipp", "door", "skip skip")}"
  for message in [refusals.of_room(line), refusals.of_room(line, step: "1")] {
    expect ["north", "south", "east", "west", "skip"].all(word => message.contains(word))
  }
}

test "a length in steps that's too large to add up is refused at its line" {
  length = each("2147483648", "9".repeat(30))
  expect refusals.of_room("north 1\neast {length}")
    == "line 2: this wall is too long, since the whole outline may be at most 1,000,000 steps round"
}

test "an outline may be a million steps round, and no more" {
  expect refusals.of_room("east 499970\nnorth 30\nwest 499970\nsouth 30") == "accepted"
  expect refusals.of_room("east 499971\nnorth 30\nwest 499971\nsouth 30")
    == "the outline is too long, at more than 1,000,000 steps round, so check that its lengths are "
      + "in grid steps"
}

test "a measured outline may be a million steps round, and no more" {
  expect refusals.of_room("east 300\nnorth 200\nwest 300\nsouth 200", step: "0.001") == "accepted"
  expect refusals.of_room("east 300000.001\nnorth 200000\nwest 300000.001\nsouth 200000", step: "1")
    == "the outline is too long, at more than 1,000,000 steps round, so check that it's in the "
      + "same unit as --step"
}

test "lengths that are too large to add up are refused" {
  length = each("100000000000000", "9".repeat(30))
  expect refusals.of_room("east {length}\n".repeat(20), step: "100000000000000")
    == "the outline is too long, at more than 100000000000000 round"
}

// Only the walls that head east or west are stretched, so some rooms are still too narrow.
test "however it's read, an unbroken outline is too long just if it's over a million steps round" (
  seed: u64,
) {
  var rng = random.new(seed)
  corners = samples.with_wall_pushed(samples.random_corners(edit rng), edit rng, deepest: 16)
  walls = Outline.of(corners).walls
  across = walls.sum(wall => wall.heading.dx.abs() * wall.length)
  up = walls.sum(wall => wall.heading.dy.abs() * wall.length)
  longest = (1_000_000 - up) / across
  steps: List<Str?> = [none, "1"]
  for stretch in [longest, longest + 1, i32.max_value() / across] {
    lines = outlines.text_of(corners.map(at => Point { x: at.x * stretch, y: at.y })).lines()
    outline = lines.map(line => "{line}{if rng.chance(0.05) { " skip" } else { "" }}").join("\n")
    for step in steps {
      expect refusals.of_room("{outline}\neast 1", step).contains("of where it starts")

      refusal = refusals.of_room(outline, step)
      if outlines.judge(corners) == :walls_meet {
        expect refusal.contains("run into each other")
      } else {
        expect refusal.contains("too long") == (stretch > longest)
      }
    }
  }
}
