import random
import ./room_reader
import ./taped { Taped }

fn aligned_walls(outline: Text, scale: Scale) -> List<Wall> {
  walls = room_reader.parse(outline, :ticks(scale.step)).walls
  LaidGrid(walls, scale).straight_walls
}

// Returns the gap from the wall on each line to the next grid line on its floor's side.
fn gaps(outline: Text, step: Int, margin: Int = 0) -> List<Text> {
  scale = Scale { step: step * measure.ticks_per_unit, margin: margin * measure.ticks_per_unit }
  aligned_walls(outline, scale)
    .sorted_by(wall => wall.line_number)
    .map(wall => measure.describe((-wall.level()).floor_mod(scale.step)))
}

test "facing walls get the same gap, which is the smallest that leaves the margin" {
  room = "east 103\nnorth 50.001\nwest 103\nsouth 50.001"
  expect gaps(room, 10) == ["0.0005", "1.5", "0.0005", "1.5"]
  expect gaps(room, 10, margin: 1) == ["5.0005", "1.5", "5.0005", "1.5"]
  expect gaps(room, 10, margin: 2) == ["5.0005", "6.5", "5.0005", "6.5"]
}

test "the grid goes by the longest wall, or the outermost of equals" {
  expect gaps("east 50\nnorth 42\nwest 20\nsouth 2\nwest 30\nsouth 40", 10)[0] == "0"
  expect gaps("east 50\nnorth 42\nwest 25\nsouth 2\nwest 25\nsouth 40", 10)[0] == "1"
}

test "the squares that are kept are the model's, and every change of row is known" (seed: u64) {
  var rng = random.new(seed)
  room = Taped.random(edit rng)
  scale = room.scale()
  walls = aligned_walls(room.text(), scale)
  (kept, origin) = (KeptSquares(walls, scale), room.origin_of(walls))

  var found = Set<Point>()
  for row in -200..200 {
    runs = kept.in_row(row)
    expect runs == kept.in_row(row - 1) or kept.changing_rows().has(row)
    for index, run in runs {
      expect index == 0 or runs[index - 1].end < run.start
      for x in run.start..run.end { found.add(Point { x: origin.x + x, y: origin.y + row }) }
    }
  }

  expect found == room.kept_squares()

  var covered = List<Point>()
  for area in find_kept(walls, scale) {
    for x in area.low.x..=area.high.x {
      for y in area.low.y..=area.high.y { covered.push(Point { x: origin.x + x, y: origin.y + y }) }
    }
  }

  expect Set.of(covered) == found and covered.size == found.size
}
