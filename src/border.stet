// Draws the line that a layout describes.
import ./layout { Row, Side }
import ./line { ClosedLine, Pen }
import ./repeat { Repeat }
import ./room { Wall }

pub fn trace_line(sides: [Side], repeat: Repeat) -> ClosedLine {
  first = sides[0].wall
  var pen = Pen(first.square(first.track_start(), 0))
  for side in sides { trace_side(edit pen, side, repeat) }

  pen.finish() else panic("the border is broken, or touches itself")
}

fn trace_side(edit pen: Pen, side: Side, repeat: Repeat) {
  wall = side.wall
  for row in side.rows {
    pen.line_to(wall.square(row.span.start, 0))
    pen.line_to(wall.square(row.span.start, repeat.baseline))
    trace_row(edit pen, wall, row, repeat)
    pen.line_to(wall.square(row.span.end, 0))
  }

  pen.line_to(wall.square(wall.track_end(), 0))
}

fn trace_row(edit pen: Pen, wall: Wall, row: Row, repeat: Repeat) {
  for index, connector in row.connectors {
    if index > 0 { pen.follow(repeat.hook, wall.heading) }
    pen.advance(wall.heading, connector)
  }
}
