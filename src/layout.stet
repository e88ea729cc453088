// Decides where the hooks go. The walls' tracks already form a closed line that doesn't touch
// itself. Hooks stand on a track, in an area that nothing else reaches, so they keep it that way.
import ./grid { Area }
import ./repeat { Repeat }
import ./room { Room, Wall }
import ./spacing

// The squares along a wall from `start` to `end`, both included.
pub data Span { start: Int, end: Int }

// Hooks along a wall, with a connector before, between and after them.
pub data Row { span: Span, connectors: List<Int> }

pub fn Row.hooks(self) -> Int { @connectors.size - 1 }

// The line runs plain along any part of the wall that has no row.
pub data Side { wall: Wall, rows: List<Row> = [] }

pub fn plan(room: Room, repeat: Repeat) -> List<Side> {
  var sides = room.walls.map(wall => Side { wall })
  var taken = room.walls.map(wall => wall.track())

  // Where two walls want the same floor, the longer one gets it.
  for index in List.filled_by(sides.size, i => i).sorted_by(i => -room.walls[i].length) {
    edit side = sides[index]
    side.rows = fill(clear_spans(side, repeat, taken), repeat)
    for row in side.rows {
      taken.push(side.wall.strip(row.span.start, row.span.end, repeat.height))
    }
  }

  sides
}

// Returns the parts of a wall that have the band's whole depth free in front of them.
fn clear_spans(side: Side, repeat: Repeat, taken: [Area]) -> List<Span> {
  wall = side.wall
  (from, to) = (wall.track_start(), wall.track_end())
  band = wall.strip(from, to, repeat.height)
  blocked = taken
    .filter(area => area.overlaps(band) and area != wall.track())
    .map(area => shadow(wall, area))
    .sorted_by(span => span.start)

  // A connector on the track can run right up to an obstacle. One that's farther from the wall
  // needs a free square to step out in.
  step_out = if repeat.baseline > 0 { 1 } else { 0 }

  // The next wall's track is always the last obstacle, and ends the last span.
  var spans = List<Span>(), last_blocked = from
  for obstacle in blocked {
    span = Span { start: last_blocked + step_out, end: obstacle.start - step_out }
    if span.start < span.end { spans.push(span) }
    last_blocked = max(last_blocked, obstacle.end)
  }

  spans
}

// Returns the part of the wall that an area is in front of.
fn shadow(wall: Wall, area: Area) -> Span {
  (a, b) = (wall.along(area.low), wall.along(area.high))
  Span { start: min(a, b), end: max(a, b) }
}

fn Span.length(self) -> Int { @end - @start }

fn fill(spans: [Span], repeat: Repeat) -> List<Row> {
  span = spans.max_by(span => span.length()) else return []
  row = Row { span, connectors: spacing.spread(span.length(), repeat.width, repeat.connector) }
  if row.hooks() > 0 { [row] } else { [] }
}
