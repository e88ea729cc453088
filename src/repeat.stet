// Reads the drawing of one repeat. Its grid points are two characters apart, across and down, and
// are joined by `-` and `|`. The wall is below the drawing.
import ./grid { Area, Heading, Point }

pub type Steps = Int where it >= 1

// A repeat is a hook, which is never changed, and a straight connector, which may be stretched.
pub data Repeat {
  hook: List<Heading>,  // single steps, as they'd go along a wall that heads east
  width: Steps,         // from the hook's first column to its last
  height: Steps,        // from its bottom row to its top
  baseline: Size,       // how far the connectors are above the bottom row
  connector: Steps,     // the length that was drawn, which is the shortest
}

// A position in the drawing's text, counted from 1.
pub data Place { line: Int, column: Int }

pub type RepeatError =
  | bad_character(Place)
  | off_grid(Place)
  | touches_itself(Place)
  | not_one_line
  | ends_not_at_edges
  | ends_not_level
  | no_hook

pub RepeatError is Shown {
  fn text(self) -> Text {
    match self {
      :bad_character(place) => "{place.describe()}: expected +, -, |, a dot or a space"
      :off_grid(place) =>
        "{place.describe()}: this is off the grid, whose points are two characters apart"
      :touches_itself(place) => "{place.describe()}: the line touches itself"
      :not_one_line => "the drawing has to be one unbroken line with two ends"
      :ends_not_at_edges => "the line has to start at the left edge and end at the right edge"
      :ends_not_level => "the line has to end on the row where it starts"
      :no_hook => "the line is straight, so there's no hook"
    }
  }
}

fn Place.describe(self) -> Text { "line {@line}, column {@column}" }

pub fn Repeat.parse(drawing: Str) -> Repeat {
  marks = read_marks(drawing)
  (start, moves) = follow_line(marks)

  // The straight pieces that lead to the hook and away from it make up the connector.
  var at = start, upright_columns = List<Int>(), bounds = Area.between(start, start)
  for move in moves {
    if move.dx == 0 { upright_columns.push(at.x) }
    at = at.moved(move)
    bounds = bounds.including(at)
  }

  if start.x != bounds.low.x or at.x != bounds.high.x { fail RepeatError.ends_not_at_edges }
  if start.y != at.y { fail RepeatError.ends_not_level }
  (some(left), some(right)) =
    (upright_columns.min(), upright_columns.max()) else fail RepeatError.no_hook

  (lead, tail) = (left - start.x, at.x - right)
  Repeat {
    hook: moves[lead..moves.size - tail],
    width: right - left,
    height: bounds.high.y - bounds.low.y,
    baseline: start.y - bounds.low.y,
    connector: max(lead + tail, 1),  // With none at all, neighboring hooks would share a column.
  }
}

// Returns where each character of the line is in the text. The keys count half steps from the
// drawing's top left, so those of grid points are even.
fn read_marks(drawing: Str) -> Map<Point, Place> {
  var found = List<(Char, Place)>()
  for row, line in drawing.lines() {
    (content, _) = line.cut('#')
    for column, character in content.char_list() {
      place = Place { line: row + 1, column: column + 1 }
      match character {
        '+' | '-' | '|' => found.push((character, place))
        ' ' | '.' => {}
        else => fail RepeatError.bad_character(place)
      }
    }
  }

  left = found.map(((_, place)) => place.column).min() else fail RepeatError.not_one_line
  top = found[0].1.line

  var marks = Map<Point, Place>()
  for (character, place) in found {
    position = Point { x: place.column - left, y: top - place.line }
    if not fits_grid(character, position.x % 2 == 0, position.y % 2 == 0) {
      fail RepeatError.off_grid(place)
    }

    marks[position] = place
  }

  marks
}

table fits_grid(character: Char, on_grid_column: Bool, on_grid_row: Bool) -> Bool {
  _   | true  | true  => true
  '-' | false | true  => true
  '|' | true  | false => true
  _   | _     | _     => false
}

// Returns the grid point at the line's left end, and the whole steps that lead to its other end.
fn follow_line(marks: Map<Point, Place>) -> (Point, List<Heading>) {
  var ends = List<Point>()
  for position, place in marks {
    joins = Heading.all.count(heading => marks.has(position.moved(heading)))
    if joins > 2 { fail RepeatError.touches_itself(place) }
    if joins == 1 { ends.push(position) }
  }

  [start, end] = ends.sorted_by(position => position.x) else fail RepeatError.not_one_line
  for position in ends {
    if position.x % 2 != 0 or position.y % 2 != 0 { fail RepeatError.off_grid(marks[position]) }
  }

  var at = start, moves = List<Heading>()
  while at != end {
    back = moves.last()?.opposite()
    heading = Heading.all.first_where(way => back != way and marks.has(at.moved(way)))
      else panic("a line only stops at its ends")
    moves.push(heading)
    at = at.moved(heading, 2)
  }

  if marks.size != 2 * moves.size + 1 { fail RepeatError.not_one_line }
  (Point { x: start.x / 2, y: start.y / 2 }, moves)
}
