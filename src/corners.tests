import random
import ./samples

// Draws a piece as repeats are drawn, with a step of the connector at each end.
fn picture(piece: Piece, corner: Corner) -> Text {
  var at = Point { x: 0, y: 0 }, bounds = Area.between(at, at), marks = Map<Point, Text>()
  leaving: Heading = if corner == :inside { :north } else { :south }
  var moves: List<Heading> = [:east]
  for move in moves + piece.moves + [leaving] {
    for _ in 0..2 {
      marks[at] = if at.x % 2 == 0 and at.y % 2 == 0 {
        "+"
      } else if move.dx == 0 {
        "|"
      } else {
        "-"
      }

      at = at.moved(move)
      bounds = bounds.including(at)
    }
  }

  var rows = List<Text>()
  for y in reverse bounds.low.y..=bounds.high.y {
    var row = ""
    for x in bounds.low.x..=bounds.high.x { row.add(marks.get(Point { x, y }) else " ") }
    if not row.is_blank() { rows.push(row.trim_end()) }
  }

  rows.join("\n")
}

test "the classic spiral keeps winding in and out at both kinds of corner" {
  pieces = find_pieces(samples.spiral().repeat)
  expect picture(pieces.inside, :inside) == """
              |
      +-+-+-+ +
      |     | |
      + +-+ + +
      | | | | |
      + + + + +
      | | | | |
      + + +-+ +
      | |     |
    +-+ +-+-+-+
    """
  expect picture(pieces.outside, :outside) == """
      +-+-+-+-+-+
      |         |
      + +-+-+-+ +
      | |     | |
      + + +-+ + +
      | | | | | |
      + + + +-+ +
      | | |     |
    +-+ + +-+-+-+
        |
    """
}

// Here the tracks meet at (0, 0), and the wall before the corner runs along the south.
fn expect_joins_the_walls(piece: Piece, corner: Corner, repeat: Repeat) {
  height = repeat.height
  var at = Point { x: -piece.before, y: repeat.baseline }, passed = Set.of([at])
  for move in piece.moves {
    at = at.moved(move)
    expect not passed.has(at)
    passed.add(at)
  }

  match corner {
    :inside => {
      expect at == Point { x: -repeat.baseline, y: piece.after }
      expect passed.all(p => {
        (-piece.before <= p.x <= 0 and 0 <= p.y <= height)
          or (-height <= p.x <= 0 and 0 <= p.y <= piece.after)
      })
    }
    :outside => {
      expect at == Point { x: repeat.baseline, y: -piece.after }
      expect passed.all(p => {
        (-piece.before <= p.x <= height and 0 <= p.y <= height)
          or (0 <= p.x <= height and -piece.after <= p.y <= height)
      })
    }
  }
}

test "even the narrowest search joins one baseline to the next, within the band" (seed: u64) {
  var rng = random.new(seed)
  repeat = samples.random_drawing(edit rng).repeat
  pieces = find_pieces(repeat, effort: rng.below(20_000))
  expect_joins_the_walls(pieces.inside, :inside, repeat)
  expect_joins_the_walls(pieces.outside, :outside, repeat)
}

test "a repeat that's drawn twice as large gets the same pieces, twice as large" {
  small = find_pieces(Repeat.parse("+-+\n| |\n+ +-+"))
  large = find_pieces(Repeat.parse("+---+\n|   |\n|   |\n|   |\n+   +---+"))
  for (one, two) in [(small.inside, large.inside), (small.outside, large.outside)] {
    moves = one.moves.flat_map(move => List.filled(2, move))
    expect two == Piece { moves, before: 2 * one.before, after: 2 * one.after }
  }
}
