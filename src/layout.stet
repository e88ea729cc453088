// Decides where the corner pieces and the hooks go. The walls' tracks already form a closed line
// that doesn't touch itself. Each piece and each row of hooks stands on a track, in an area that
// nothing else reaches, so they keep it that way.
import ./corners { Piece, Pieces }
import ./grid { AreaInSteps, Point }
import ./repeat { Repeat }
import ./room { Room, WallInSteps, along_of, is_in_strip }
import ./spacing { Row, Span }

// The line runs plain along any part of the wall that has no row, and bends plainly at a corner
// that has no piece.
pub data Side { wall: WallInSteps, first_piece: Piece?, last_piece: Piece?, rows: List<Row> = [] }

spec fn side_start(side: Side) -> Int {
  (if side.wall.first_corner == :inside { 0 } else { -1 }) + (side.first_piece?.after else 0)
}

spec fn side_end(side: Side) -> Int {
  past = if side.wall.last_corner == :inside { -1 } else { 0 }
  side.wall.length + past - (side.last_piece?.before else 0)
}

// The rows hold whole hooks, in order between the side's corners. Their connectors differ by at
// most one step, and none beside a hook is shorter than was drawn.
spec fn is_well_spaced(rows: [Row], side: Side, repeat: Repeat) -> Bool {
  spacing.rows_are_in_order(rows) and every row in rows {
    side_start(side) <= row.span.start <= row.span.end <= side_end(side)
      and spacing.is_whole(row, repeat.width)
      and (row.connectors.size == 1
        or every length in row.connectors { length >= repeat.connector })
      and every other in rows { spacing.is_within_a_step(row, other) }
  }
}

// Returns the part of the wall between its two corner pieces or bends.
pub fn Side.span(self) -> Span {
  claim result.start == side_start(self) and result.end == side_end(self)

  Span {
    start: @wall.track_start() + (@first_piece?.after else 0),
    end: @wall.track_end() - (@last_piece?.before else 0),
  }
}

// Floor that's in use. A corner piece has two owners, which are positions in the room's walls.
data Taken { area: AreaInSteps, owners: [Int; 2] }

spec fn agree_on_corners(sides: [Side], pieces: Pieces) -> Bool {
  every i, side in sides {
    piece = if side.wall.last_corner == :inside { pieces.inside } else { pieces.outside }
    (side.last_piece is none or side.last_piece == piece)
      and side.last_piece == sides[if i == sides.size - 1 { 0 } else { i + 1 }].first_piece
  }
}

spec fn is_on_track(square: Point, wall: WallInSteps) -> Bool {
  first = if wall.first_corner == :inside { 0 } else { -1 }
  last = if wall.last_corner == :inside { wall.length - 1 } else { wall.length }
  is_in_strip(square, wall, first, last, 0)
}

// A row's hooks are somewhere between its two end columns, and may take the band's whole depth.
spec fn is_in_row(square: Point, wall: WallInSteps, row: Row, repeat: Repeat) -> Bool {
  row.connectors.size > 1
    and is_in_strip(square, wall, row.span.start + 1, row.span.end - 1, repeat.height)
}

spec fn is_among_hooks(square: Point, side: Side, repeat: Repeat) -> Bool {
  any row in side.rows { is_in_row(square, side.wall, row, repeat) }
}

// A wall's hooks never reach the squares beside another wall, or that wall's hooks.
spec fn keep_apart(sides: [Side], repeat: Repeat) -> Bool {
  every square: Point {
    every i, side in sides {
      every j, other in sides {
        i == j
          or not is_among_hooks(square, side, repeat)
          or not (is_on_track(square, other.wall) or is_among_hooks(square, other, repeat))
      }
    }
  }
}

spec fn is_taken_by(owner: Int, square: Point, taken: [Taken]) -> Bool {
  any part in taken {
    part.owners[0] == owner and part.owners[1] == owner and part.area.has(square)
  }
}

spec fn is_all_taken(sides: [Side], taken: [Taken], repeat: Repeat) -> Bool {
  every square: Point {
    every i, side in sides {
      if is_on_track(square, side.wall) or is_among_hooks(square, side, repeat) {
        is_taken_by(i, square, taken)
      }
    }
  }
}

pub fn plan(room: Room, repeat: Repeat, pieces: Pieces) -> List<Side> {
  // Every wall has its side, and the two sides of a corner agree on its piece.
  claim result.size == room.walls.size and every i, side in result { side.wall == room.walls[i] }
  claim agree_on_corners(result, pieces)
  claim every side in result { is_well_spaced(side.rows, side, repeat) }
  claim keep_apart(result, repeat)

  walls = room.walls
  var sides = walls.map(wall => Side { wall, first_piece: none, last_piece: none })
  var taken = List.filled_by(walls.size, i => Taken { area: walls[i].track(), owners: [i, i] })

  for spot in spots_with_room(walls, repeat, pieces) {
    invariant every i, side in sides { side.wall == walls[i] and side.rows.is_empty() }

    [before, after] = spot.owners
    sides[before].last_piece = spot.piece
    sides[after].first_piece = spot.piece
    for area in spot.areas { taken.push(Taken { area, owners: spot.owners }) }
  }

  // Where two walls want the same floor, the longer one gets it.
  for index in List.filled_by(walls.size, i => i).sorted_by(i => -walls[i].length) {
    invariant is_all_taken(sides, taken, repeat)
    invariant keep_apart(sides, repeat)

    edit side = sides[index]
    line_with_hooks(edit side, index, edit taken, repeat)
  }

  sides
}

// Gives a side its rows, on floor that no other wall has taken, and takes that floor.
fn line_with_hooks(edit side: Side, index: Int, edit taken: List<Taken>, repeat: Repeat) {
  claim side == Side { ..old side, rows: side.rows }
  claim is_well_spaced(side.rows, side, repeat)
  claim every part in old taken { taken.has(part) }
  claim every square: Point {
    if is_among_hooks(square, side, repeat) { is_taken_by(index, square, taken) }
  }

  claim every square: Point {
    every part in old taken {
      if is_among_hooks(square, side, repeat) and part.area.has(square) { part.owners.has(index) }
    }
  }

  band = side.wall.band(repeat.height)
  obstacles = taken.filter(other => other.area.overlaps(band) and not other.owners.has(index))
  side.rows = fill(side, obstacles.map(other => shadow(side.wall, other.area)), repeat)

  // The hooks lie within the band, so only what overlaps it could be in their way.
  prove every square: Point {
    if is_among_hooks(square, side, repeat) { band.has(square) }
  }

  for done, row in side.rows {
    invariant every square: Point {
      every i in 0..done {
        if is_in_row(square, side.wall, side.rows[i], repeat) { is_taken_by(index, square, taken) }
      }
    }

    depth = if row.hooks() > 0 { repeat.height } else { repeat.baseline }
    area = side.wall.strip(row.span.start, row.span.end, depth)
    taken.push(Taken { area, owners: [index, index] })
  }
}

// A baseline that isn't on the track needs a square of its own for the line to step across in.
pub fn step_across(repeat: Repeat) -> Int {
  if repeat.baseline > 0 { 1 } else { 0 }
}

// A piece at one of the room's corners, and the floor that it needs.
data Spot { piece: Piece, owners: [Int; 2], areas: [AreaInSteps; 2] }

spec fn is_at_corner(spot: Spot, walls: [WallInSteps], pieces: Pieces) -> Bool {
  [before, after] = spot.owners
  0 <= before < walls.size
    and after == (if before == walls.size - 1 { 0 } else { before + 1 })
    and spot.piece
      == if walls[before].last_corner == :inside { pieces.inside } else { pieces.outside }
}

fn Spot.new(walls: [WallInSteps], index: Int, repeat: Repeat, pieces: Pieces) -> Spot {
  claim is_at_corner(result, walls, pieces)

  next = (index + 1) % walls.size
  (before, after) = (walls[index], walls[next])
  piece = pieces.at(before.last_corner)
  overhang = if before.last_corner == :outside { repeat.height } else { 0 }
  (end, start, step) = (before.track_end(), after.track_start(), step_across(repeat))
  areas = [
    before.strip(end - piece.before - step, end + overhang, repeat.height),
    after.strip(start, start + piece.after + step, repeat.height),
  ]
  Spot { piece, owners: [index, next], areas }
}

fn Spot.overlaps(self, area: AreaInSteps) -> Bool { @areas.any(own => own.overlaps(area)) }

// A piece never takes floor from another wall's band. Two that clash are both left out, so that the
// two sides of an alcove match.
fn spots_with_room(walls: [WallInSteps], repeat: Repeat, pieces: Pieces) -> List<Spot> {
  claim every spot in result { is_at_corner(spot, walls, pieces) }

  bands = walls.map(wall => wall.band(repeat.height))
  spots = List.filled_by(walls.size, index => Spot(walls, index, repeat, pieces)).filter(spot => {
    for index, band in bands {
      if spot.overlaps(band) and not spot.owners.has(index) { return false }
    }

    true
  })

  spots.filter(spot => {
    not spots.any(
      other => other.areas.any(area => spot.overlaps(area)) and other.owners != spot.owners
    )
  })
}

spec fn is_clear(span: Span, blocked: [Span], spare: Int) -> Bool {
  every obstacle in blocked {
    obstacle.end + spare <= span.start or span.end <= obstacle.start - spare
  }
}

// A row could go here, and leave the line a square to step across in at each bend and obstacle.
spec fn is_free(part: Span, side: Side, blocked: [Span], repeat: Repeat) -> Bool {
  step = if repeat.baseline > 0 { 1 } else { 0 }
  first = side_start(side) + if side.first_piece is none { step } else { 0 }
  last = side_end(side) - if side.last_piece is none { step } else { 0 }
  first <= part.start < part.end <= last and is_clear(part, blocked, step)
}

// Returns the parts of a side that have the band's whole depth free in front of them.
fn clear_spans(side: Side, blocked: [Span], repeat: Repeat) -> List<Span> {
  proved require every obstacle in blocked { obstacle.start <= obstacle.end }
  claim spacing.are_in_order(result)
  claim every span in result {
    side_start(side) <= span.start < span.end <= side_end(side) and is_clear(span, blocked, 0)
  }

  // No free part of the wall is missed, or split in two.
  claim every part: Span {
    if is_free(part, side, blocked, repeat) {
      any span in result { spacing.is_inside(part, span) }
    }
  }

  (whole, step) = (side.span(), step_across(repeat))

  // A corner piece leaves the line on the baseline, but a bend leaves it on the track.
  var start = whole.start + if side.first_piece is none { step } else { 0 }
  end = whole.end - if side.last_piece is none { step } else { 0 }

  var spans = List<Span>()
  spec first = start
  obstacles = blocked.sorted_by(span => span.start)
  for index, obstacle in obstacles {
    invariant start >= first
    invariant every i in 0..index { obstacles[i].end <= start or obstacles[i].start >= whole.end }
    invariant every span in spans {
      first <= span.start <= start and span.end <= start and span.end <= end
    }

    invariant every span in spans { span.start >= span.end or is_clear(span, obstacles, 0) }
    invariant spacing.are_in_order(spans)
    invariant every part: Span {
      if first <= part.start < part.end <= end and is_clear(part, obstacles, step) {
        start <= part.start or any span in spans { spacing.is_inside(part, span) }
      }
    }

    if obstacle.end <= whole.start or obstacle.start >= whole.end { continue }
    spans.push(Span { start, end: obstacle.start - step })
    start = max(start, obstacle.end + step)
  }

  spans.push(Span { start, end })
  spans.filter(span => span.length() > 0)
}

// Returns the part of the wall that an area is in front of.
fn shadow(wall: WallInSteps, area: AreaInSteps) -> Span {
  claim result.start <= result.end
  claim every square: Point {
    if area.has(square) { result.start <= along_of(wall, square) <= result.end }
  }

  (a, b) = (wall.along(area.low), wall.along(area.high))
  Span { start: min(a, b), end: max(a, b) }
}

fn fill(side: Side, blocked: [Span], repeat: Repeat) -> List<Row> {
  proved require every obstacle in blocked { obstacle.start <= obstacle.end }
  claim is_well_spaced(result, side, repeat)
  claim every row in result { is_clear(row.span, blocked, 0) }

  // Every free part gets as many hooks as would fit there as they were drawn.
  claim every part: Span {
    if is_free(part, side, blocked, repeat)
        and spacing.holds(part, 1, repeat.width, repeat.connector) {
      any row in result {
        row.span.start < part.end
          and part.start < row.span.end
          and not spacing.holds(part, row.connectors.size, repeat.width, repeat.connector)
      }
    }
  }

  // Some row is stretched to that length, unless that would put connectors two steps apart.
  claim every part: Span {
    if is_free(part, side, blocked, repeat)
        and spacing.holds(part, 1, repeat.width, repeat.connector) {
      any row in result {
        row.connectors.size > 1
          and (row.span.end - row.span.start >= part.end - part.start
            or spacing.is_held_back(row, result))
      }
    }
  }

  (spans, whole) = (clear_spans(side, blocked, repeat), side.span())
  rows = spacing.fit_rows(spans, repeat.width, repeat.connector)

  // So what a row leaves of its span is too short for a hook, and no free part with room misses it.
  prove every row in rows {
    spacing.holds(row.span, row.connectors.size - 1, repeat.width, repeat.connector)
  }

  // From one corner piece to the next, even a plain run stays on the baseline.
  has_pieces = side.first_piece is not none and side.last_piece is not none
  if rows.is_empty() and has_pieces and spans.has(whole) {
    return [Row { span: whole, connectors: [whole.length()] }]
  }

  rows
}
