// The geometry of a room's walls, and of the squares beside them.
import ./grid { Area, AreaInSteps, Heading, Point, find_overlap }

// A corner of the room itself is an inside corner. One that juts into the room is an outside
// corner.
pub type Corner = inside | outside

// Whichever way the user walked, a wall's heading has the floor on its left.
pub data Wall {
  line_number: Int,
  start: Point,
  heading: Heading,
  length: Int,
  first_corner: Corner,
  last_corner: Corner,
  is_skipped: Bool = false,
}

// A signature that says just Wall works in either unit. The compiler doesn't tell these apart.
pub type WallInSteps = Wall
pub type WallInTicks = Wall

// An outline that closes, in steps or in ticks. Its walls go counterclockwise, and only touch at
// their corners.
pub type Walk {
  pub readonly walls: List<Wall>,
  pub readonly is_clockwise: Bool,  // whether the user walked the other way
}

// A walk that's in steps, and in which the walls' tracks only touch at their corners too.
pub type Room { pub readonly walls: List<WallInSteps>, pub readonly is_clockwise: Bool }

// Two walls touch or cross, so they aren't a Walk. In both of these, the lower line comes first.
pub data WallsMeet { first_line: Int, second_line: Int }

pub WallsMeet is Shown {
  fn text(self) -> Text {
    "the walls on lines {@first_line} and {@second_line} run into each other"
  }
}

// Two walls need the same square for their tracks, so they aren't a Room.
pub data OneStepApart { first_line: Int, second_line: Int }

pub OneStepApart is Shown {
  fn text(self) -> Text {
    "the walls on lines {@first_line} and {@second_line} are one step apart, so the line would "
      + "touch itself"
  }
}

// A wall, or part of one, that doesn't yet have a position.
pub data Leg { line_number: Int, heading: Heading, length: Int, is_skipped: Bool = false }

// Takes a leg for each wall, counterclockwise from `start` and back to it. Any may come first.
pub fn Walk.new(start: Point, legs: [Leg], is_clockwise: Bool) -> Walk {
  walls = in_tie_order(build_walls(start, legs), is_clockwise)
  if find_meeting_walls(walls) is some((a, b)) {
    (first_line, second_line) = line_numbers(walls[a], walls[b])
    fail WallsMeet { first_line, second_line }
  }

  Walk { walls, is_clockwise }
}

// The layout breaks ties by the walls' order, which has to follow their line numbers. So the ring
// begins at the lowest, or at the highest if the user walked the other way.
fn in_tie_order(ring: [Wall], is_clockwise: Bool) -> List<Wall> {
  way = if is_clockwise { -1 } else { 1 }
  first = ring.find_min_by(wall => way * wall.line_number) else panic("an outline has walls")
  ring[first..] + ring[..first]
}

// The walk has to be in steps.
pub fn Room.of(take walk: Walk) -> Room {
  Walk { walls, is_clockwise } = take walk
  if find_one_step_apart(walls) is some((a, b)) {
    (first_line, second_line) = line_numbers(walls[a], walls[b])
    fail OneStepApart { first_line, second_line }
  }

  Room { walls, is_clockwise }
}

fn line_numbers(a: Wall, b: Wall) -> (Int, Int) {
  (min(a.line_number, b.line_number), max(a.line_number, b.line_number))
}

fn build_walls(first_start: Point, legs: [Leg]) -> List<Wall> {
  var walls = List<Wall>(), start = first_start
  for index, leg in legs {
    walls.push(Wall {
      line_number: leg.line_number,
      start,
      heading: leg.heading,
      length: leg.length,
      first_corner: corner_between(legs[(index - 1).floor_mod(legs.size)], leg),
      last_corner: corner_between(leg, legs[(index + 1) % legs.size]),
      is_skipped: leg.is_skipped,
    })

    start = start.moved(leg.heading, leg.length)
  }

  walls
}

fn corner_between(before: Leg, after: Leg) -> Corner {
  if after.heading == before.heading.left() { :inside } else { :outside }
}

fn find_meeting_walls(walls: [Wall]) -> (Int, Int)? {
  for index, wall in walls {
    next = (index + 1) % walls.size
    if walls[next].heading == wall.heading.opposite() { return (index, next) }
  }

  find_overlap(walls.map(wall => wall.area()))
}

fn find_one_step_apart(walls: [WallInSteps]) -> (Int, Int)? {
  if walls.find_where(wall => wall.track_start() == wall.track_end()) is some(index) {
    return ((index - 1).floor_mod(walls.size), (index + 1) % walls.size)
  }

  find_overlap(walls.map(wall => wall.track()))
}

pub fn Wall.end(self) -> Point { @start.moved(@heading, @length) }

pub fn Wall.area(self) -> Area { Area.between(@start, @end()) }

// Where a wall is, on a scale that runs across it and grows toward its floor.
pub fn Wall.level(self) -> Int { @start.distance_toward(@heading.left()) }

// The rest of this file is about the grid's squares, so it's only for walls in steps.

// How many squares along a wall a square is, and how many lie between the two. These say it for
// each heading in turn, to check the geometry below.
pub spec fn along_of(wall: WallInSteps, square: Point) -> Int {
  match wall.heading {
    :east => square.x - wall.start.x
    :north => square.y - wall.start.y
    :west => wall.start.x - square.x - 1
    :south => wall.start.y - square.y - 1
  }
}

pub spec fn depth_of(wall: WallInSteps, square: Point) -> Int {
  match wall.heading {
    :east => square.y - wall.start.y
    :north => wall.start.x - square.x - 1
    :west => wall.start.y - square.y - 1
    :south => square.x - wall.start.x
  }
}

pub spec fn is_in_strip(square: Point, wall: WallInSteps, from: Int, to: Int, depth: Int) -> Bool {
  from <= along_of(wall, square) <= to and 0 <= depth_of(wall, square) <= depth
}

// The line runs through the middles of the floor's grid squares, and each square is known by its
// southwest corner. This returns the one that's `along` squares from the wall's start, and has
// `depth` squares between it and the wall.
pub fn Wall.square(self, along: Int, depth: Int) -> Point {
  claim along_of(self, result) == along and depth_of(self, result) == depth

  inward = @heading.left()
  first = Area.between(@start, @start.moved(@heading).moved(inward)).low
  first.moved(@heading, along).moved(inward, depth)
}

pub fn Wall.along(self, square: Point) -> Int {
  claim result == along_of(self, square)

  first = @square(0, 0)
  (square.x - first.x) * @heading.dx + (square.y - first.y) * @heading.dy
}

pub fn Wall.strip(self, from: Int, to: Int, depth: Int) -> AreaInSteps {
  claim every square: Point {
    if is_in_strip(square, self, from, to, depth) { result.has(square) }
  }

  Area.between(@square(from, 0), @square(to, depth))
}

// A wall's track is the row of squares beside it, where a plain run goes. At an outside corner it
// runs one square past the wall, to meet the next track.
pub fn Wall.track(self) -> AreaInSteps { @band(0) }

pub fn Wall.track_start(self) -> Int {
  if @first_corner == :inside { 0 } else { -1 }
}

pub fn Wall.track_end(self) -> Int {
  if @last_corner == :inside { @length - 1 } else { @length }
}

pub fn Wall.band(self, depth: Int) -> AreaInSteps { @strip(@track_start(), @track_end(), depth) }
