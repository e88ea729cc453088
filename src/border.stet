// Draws the line that a layout describes.
import ./layout { Side }
import ./line { ClosedLine, Pen }
import ./repeat { Repeat }
import ./room { WallInSteps }
import ./spacing { Row }

// A square, given by how far along a wall it is and how far out from it.
data Station { along: Int, depth: Int }

pub fn trace_line(sides: [Side], repeat: Repeat) -> ClosedLine {
  first = sides[0]
  depth = if first.first_piece is none { 0 } else { repeat.baseline }
  var pen = Pen(first.wall.square(first.span().start, depth))
  for side in sides { trace_side(edit pen, side, repeat) }

  pen.finish() else panic("the border is broken, or touches itself")
}

// Draws a wall and the corner that ends it.
fn trace_side(edit pen: Pen, side: Side, repeat: Repeat) {
  (wall, span, baseline) = (side.wall, side.span(), repeat.baseline)
  step = layout.step_across(repeat)
  var from = if side.first_piece is none {
    Station { along: span.start, depth: 0 }
  } else {
    Station { along: span.start + step, depth: baseline }
  }

  for row in side.rows {
    trace_plain_run(edit pen, wall, from, Station { along: row.span.start, depth: baseline })
    trace_row(edit pen, wall, row, repeat)
    from = Station { along: row.span.end, depth: baseline }
  }

  if side.last_piece is some(piece) {
    trace_plain_run(edit pen, wall, from, Station { along: span.end - step, depth: baseline })
    pen.line_to(wall.square(span.end, baseline))
    pen.follow(piece.moves, wall.heading)
  } else {
    trace_plain_run(edit pen, wall, from, Station { along: span.end, depth: 0 })
  }
}

// Goes by way of the track. There's nothing to draw where a row and a corner join directly.
fn trace_plain_run(edit pen: Pen, wall: WallInSteps, from: Station, to: Station) {
  if to.along <= from.along { return }

  pen.line_to(wall.square(from.along, from.depth))
  pen.line_to(wall.square(from.along, 0))
  pen.line_to(wall.square(to.along, 0))
  pen.line_to(wall.square(to.along, to.depth))
}

fn trace_row(edit pen: Pen, wall: WallInSteps, row: Row, repeat: Repeat) {
  for index, connector in row.connectors {
    if index > 0 { pen.follow(repeat.hook, wall.heading) }
    pen.advance(wall.heading, connector)
  }
}
