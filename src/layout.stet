// Decides where the corner pieces and the hooks go. The walls' tracks already form a closed line
// that doesn't touch itself. Each piece and each row of hooks stands on a track, in an area that
// nothing else reaches, so they keep it that way.
import ./corners { Piece, Pieces }
import ./grid { Area }
import ./repeat { Repeat }
import ./room { Room, Wall }
import ./spacing { Row, Span }

// The line runs plain along any part of the wall that has no row, and bends plainly at a corner
// that has no piece.
pub data Side { wall: Wall, first_piece: Piece?, last_piece: Piece?, rows: List<Row> = [] }

// Returns the part of the wall between its two corner pieces or bends.
pub fn Side.span(self) -> Span {
  Span {
    start: @wall.track_start() + (@first_piece?.after else 0),
    end: @wall.track_end() - (@last_piece?.before else 0),
  }
}

// Floor that's in use. A corner piece has two owners, which are positions in the room's walls.
data Taken { area: Area, owners: [Int; 2] }

pub fn plan(room: Room, repeat: Repeat, pieces: Pieces) -> List<Side> {
  walls = room.walls
  var sides = walls.map(wall => Side { wall, first_piece: none, last_piece: none })
  var taken = List.filled_by(walls.size, i => Taken { area: walls[i].track(), owners: [i, i] })

  for spot in spots_with_room(walls, repeat, pieces) {
    [before, after] = spot.owners
    sides[before].last_piece = spot.piece
    sides[after].first_piece = spot.piece
    for area in spot.areas { taken.push(Taken { area, owners: spot.owners }) }
  }

  // Where two walls want the same floor, the longer one gets it.
  for index in List.filled_by(walls.size, i => i).sorted_by(i => -walls[i].length) {
    edit side = sides[index]
    band = side.wall.band(repeat.height)
    obstacles = taken.filter(other => other.area.overlaps(band) and not other.owners.has(index))
    side.rows = fill(side, obstacles.map(other => shadow(side.wall, other.area)), repeat)
    for row in side.rows {
      depth = if row.hooks() > 0 { repeat.height } else { repeat.baseline }
      area = side.wall.strip(row.span.start, row.span.end, depth)
      taken.push(Taken { area, owners: [index, index] })
    }
  }

  sides
}

// A baseline that isn't on the track needs a square of its own for the line to step across in.
pub fn step_across(repeat: Repeat) -> Int {
  if repeat.baseline > 0 { 1 } else { 0 }
}

// A piece at one of the room's corners, and the floor that it needs.
data Spot { piece: Piece, owners: [Int; 2], areas: [Area; 2] }

fn Spot.new(walls: [Wall], index: Int, repeat: Repeat, pieces: Pieces) -> Spot {
  next = (index + 1) % walls.size
  (before, after) = (walls[index], walls[next])
  piece = pieces.at(before.last_corner)
  overhang = if before.last_corner == :outside { repeat.height } else { 0 }
  (end, start, step) = (before.track_end(), after.track_start(), step_across(repeat))
  areas = [
    before.strip(end - piece.before - step, end + overhang, repeat.height),
    after.strip(start, start + piece.after + step, repeat.height),
  ]
  Spot { piece, owners: [index, next], areas }
}

fn Spot.overlaps(self, area: Area) -> Bool { @areas.any(own => own.overlaps(area)) }

// A piece never takes floor from another wall's band. Two that clash are both left out, so that the
// two sides of an alcove match.
fn spots_with_room(walls: [Wall], repeat: Repeat, pieces: Pieces) -> List<Spot> {
  bands = walls.map(wall => wall.band(repeat.height))
  spots = List.filled_by(walls.size, index => Spot(walls, index, repeat, pieces)).filter(spot => {
    for index, band in bands {
      if spot.overlaps(band) and not spot.owners.has(index) { return false }
    }

    true
  })

  spots.filter(spot => {
    not spots.any(
      other => other.areas.any(area => spot.overlaps(area)) and other.owners != spot.owners
    )
  })
}

// Returns the parts of a side that have the band's whole depth free in front of them.
fn clear_spans(side: Side, blocked: [Span], repeat: Repeat) -> List<Span> {
  (whole, step) = (side.span(), step_across(repeat))

  // A corner piece leaves the line on the baseline, but a bend leaves it on the track.
  var start = whole.start + if side.first_piece is none { step } else { 0 }
  end = whole.end - if side.last_piece is none { step } else { 0 }

  var spans = List<Span>()
  for obstacle in blocked.sorted_by(span => span.start) {
    if obstacle.end <= whole.start or obstacle.start >= whole.end { continue }
    spans.push(Span { start, end: obstacle.start - step })
    start = max(start, obstacle.end + step)
  }

  spans.push(Span { start, end })
  spans.filter(span => span.length() > 0)
}

// Returns the part of the wall that an area is in front of.
fn shadow(wall: Wall, area: Area) -> Span {
  (a, b) = (wall.along(area.low), wall.along(area.high))
  Span { start: min(a, b), end: max(a, b) }
}

fn fill(side: Side, blocked: [Span], repeat: Repeat) -> List<Row> {
  rows = spacing.fit_rows(clear_spans(side, blocked, repeat), repeat.width, repeat.connector)

  // From one corner piece to the next, even a plain run stays on the baseline.
  has_pieces = side.first_piece is not none and side.last_piece is not none
  rows.filter(row => row.hooks() > 0 or (has_pieces and row.span == side.span()))
}
