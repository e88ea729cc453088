// Draws the line around a room.
import ./line { ClosedLine, Pen }
import ./room { Room }

pub fn trace_line(room: Room) -> ClosedLine {
  first = room.walls[0]
  var pen = Pen(first.square(first.track_start(), 0))
  for wall in room.walls { pen.line_to(wall.square(wall.track_end(), 0)) }

  pen.finish() else panic("the border is broken, or touches itself")
}
