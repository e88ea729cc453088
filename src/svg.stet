// Draws a room and its border as seen from above, with north at the top. One unit is one grid step.
import markup
import ./grid { Area, Point }
import ./line { ClosedLine }
import ./room { Room }

const margin = 3  // This is in grid steps, and leaves space for the walls.
const pixels_per_step = 10

pub fn draw(room: Room, line: ClosedLine) -> Text {
  corners = room.walls.map(wall => wall.start)
  var bounds = Area.between(corners[0], corners[0])
  for corner in corners { bounds = bounds.including(corner) }

  width = bounds.high.x - bounds.low.x + 2 * margin
  height = bounds.high.y - bounds.low.y + 2 * margin
  top_left = Point { x: bounds.low.x - margin, y: bounds.high.y + margin }
  floor = closed_path(corners, top_left)
  border = closed_path(line.turns(), top_left)

  // The floor is painted over the inner half of the walls' stroke. The border is shifted from the
  // southwest corners of its squares to their middles.
  picture: Html = """
    <svg xmlns="http://www.w3.org/2000/svg" viewBox="0 0 {width} {height}" width="{width * pixels_per_step}" height="{height * pixels_per_step}">
    <title>Greek key border</title>
    <rect width="{width}" height="{height}" fill="#fbf8f1"/>
    <path id="walls" d="{floor}" fill="none" stroke="#b5562f" stroke-width="2.4"/>
    <path id="floor" d="{floor}" fill="#f0dfbd" stroke="#f0dfbd" stroke-width="0.5"/>
    <path id="border" d="{border}" transform="translate(0.5 -0.5)" fill="none" stroke="#26201d" stroke-width="0.5"/>
    </svg>

    """
  picture.text()
}

fn closed_path(corners: [Point], top_left: Point) -> Text {
  pairs = corners.map(corner => "{corner.x - top_left.x},{top_left.y - corner.y}")
  "M{pairs.join(" ")}Z"
}
