// Lists what goes on each wall, for the painter to mark out.
import unicode
import ./layout { Side }
import ./line { ClosedLine }

pub fn describe(sides: [Side], line: ClosedLine) -> Text {
  var rows: List<List<Text>> = [
    ["line", "length", "repeats", "plain", "corner pieces", "connectors"],
  ]
  for side in sides.sorted_by(side => side.wall.line_number) { rows.push(describe_side(side)) }

  listing = unicode.format_table(rows, [:right, :right, :right, :right, :right, :left])
  repeats = sides.sum(side => side.rows.sum(row => row.hooks())).with_noun("repeat", "repeats")
  pieces = sides.count(side => side.last_piece is not none)
  "{listing}{repeats}, and pieces at {pieces} of {sides.size} corners, "
    + "in one line of {line.points.size} steps"
}

fn describe_side(side: Side) -> List<Text> {
  rows = side.rows.filter(row => row.hooks() > 0)
  [
    "{side.wall.line_number}",
    "{side.wall.length}",
    "{rows.sum(row => row.hooks())}",
    "{side.span().length() - rows.sum(row => row.span.length())}",
    "{[side.first_piece, side.last_piece].count(piece => piece is not none)}",
    describe_connectors(rows.flat_map(row => row.connectors)),
  ]
}

fn describe_connectors(connectors: [Int]) -> Text {
  if connectors.is_empty() { return "none" }

  connectors.sorted()
    .chunks_by(length => length)
    .map(alike => "{alike.size} of {alike[0].with_noun("step", "steps")}")
    .join(", ")
}
