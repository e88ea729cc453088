import random
import ./drawings { Drawing }
import ./refusals
import ./samples

fn spelled(moves: [Heading]) -> Text { moves.map(move => "{move.name[..1]}").join("") }

test "the classic spiral" {
  repeat = Repeat.parse(samples.spiral().text)
  expect spelled(repeat.hook) == "nnnneeeessswwnenwwssseee"
  expect (repeat.width, repeat.height, repeat.baseline, repeat.connector) == (4, 4, 0, 1)
}

test "the connectors may run along the middle" {
  repeat = Repeat.parse(samples.twist().text)
  expect (repeat.width, repeat.height, repeat.baseline, repeat.connector) == (5, 4, 2, 1)
}

test "what leads in and out is the connector, which is at least one step" {
  repeat = Repeat.parse("\n . . +-+ # top\n     | |\n ----+ +--\n")
  expect (spelled(repeat.hook), repeat.connector) == ("nes", 3)
  expect Repeat.parse("+-+\n| |\n+ +") == Repeat { ..repeat, connector: 1 }
}

test "each example is read as it was drawn" {
  drawing = each(samples.spiral(), samples.hook(), samples.tee(), samples.twist())
  expect Repeat.parse(drawing.text) == drawing.repeat
}

test "every line on a small grid is read as it was drawn, or isn't a repeat" {
  sheet = Area { low: Point { x: 0, y: 0 }, high: Point { x: 3, y: 3 } }
  start = Point { x: each(0..=3), y: each(0..=3) }
  var waiting: List<List<Point>> = [[start]]
  while waiting.pop() is some(path) {
    for point in drawings.next_points(path, sheet) { waiting.push(path + [point]) }

    // The text doesn't show which end the line was drawn from.
    if (Drawing.of(path) else Drawing.of(path.reversed())) is some(drawing) {
      expect Repeat.parse(drawing.text) == drawing.repeat
    } else {
      expect refusals.of_repeat(drawings.text_of(path)) != "accepted"
    }
  }
}

test "indents, dots, comments and line endings don't change a repeat" (seed: u64) {
  var rng = random.new(seed)
  drawing = samples.random_drawing(edit rng)
  indent = " ".repeat(rng.below(4))
  var text = "# +-+\n".repeat(rng.below(4))
  for line in drawing.text.lines() {
    text.add(indent + if rng.chance(0.5) { line.replace(" ", ".") } else { line })
    text.add(rng.choice(["\n", "\r\n", "  \n", "# |\n"]) else panic("there are endings"))
  }

  expect Repeat.parse(text) == drawing.repeat
}

test "a mistake in a drawing is explained" {
  expect refusals.of_repeat("+-é") == "line 1, column 3: expected +, -, |, a dot or a space"
  expect refusals.of_repeat("+--+\n|  |\n+  +")
    == "line 1, column 4: this is off the grid, whose points are two characters apart"
  expect Repeat.parse("+-+\n| |\n+ +-") fails RepeatError.off_grid(Place { line: 3, column: 4 })
  expect refusals.of_repeat("  +-+\n  | |\n+-+-+-+") == "line 3, column 3: the line touches itself"
  expect Repeat.parse("+-+\n|\n+") fails RepeatError.ends_not_level
  expect Repeat.parse("+---+\n|   |\n+-+ +") fails RepeatError.ends_not_at_edges
  expect Repeat.parse("+---+") fails RepeatError.no_hook
}

test "a drawing is one line with two ends" {
  ring = "+-+\n| |\n+-+"
  drawing = each("", "+", "+-+ +-+", "{ring}", "{ring}\n\n+-+", "+-+\n| |\n+ + +")
  expect Repeat.parse(drawing) fails RepeatError.not_one_line
}

test "a damaged drawing is refused, or is still a hook that comes back to its baseline" {
  twist = samples.twist().text
  var drawing = copy twist.bytes
  drawing[each(0..twist.size)] = each(' ', '+', '-', '|', '\n')
  repeat = Repeat.parse(drawing.utf8_lossy()) catch _ { return }
  expect repeat.hook.sum(move => move.dx) == repeat.width
  expect repeat.hook.sum(move => move.dy) == 0
}
