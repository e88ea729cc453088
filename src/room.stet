// Reads a room's outline, which lists the walls in order, one on each line, as in "east 40".
// A line may end with "skip".
import ./grid { Area, Heading, Point, find_overlap }
import ./measure { Step }

const max_steps_round = 1_000_000  // An outline that's longer probably mixes units.

// A corner of the room itself is an inside corner. One that juts into the room is an outside
// corner.
pub type Corner = inside | outside

// Whichever way the user walked, a wall's heading has the floor on its left.
pub data Wall {
  line_number: Int,
  start: Point,
  heading: Heading,
  length: Int,
  first_corner: Corner,
  last_corner: Corner,
  is_skipped: Bool = false,
}

// An outline that closes. Its walls go counterclockwise, and only touch at their corners.
pub type Walk {
  pub readonly walls: List<Wall>,
  pub readonly is_clockwise: Bool,  // whether the user walked the other way
}

// A walk that's in steps, and in which the walls' tracks only touch at their corners too.
pub type Room { pub readonly walls: List<Wall>, pub readonly is_clockwise: Bool }

// Two walls touch or cross, so they aren't a Walk. In both of these, the lower line comes first.
pub data WallsMeet { first_line: Int, second_line: Int }

pub WallsMeet is Shown {
  fn text(self) -> Text {
    "the walls on lines {@first_line} and {@second_line} run into each other"
  }
}

// Two walls need the same square for their tracks, so they aren't a Room.
pub data OneStepApart { first_line: Int, second_line: Int }

pub OneStepApart is Shown {
  fn text(self) -> Text {
    "the walls on lines {@first_line} and {@second_line} are one step apart, so the line would "
      + "touch itself"
  }
}

pub type RoomError =
  | bad_wall(line_number: Int)
  | wall_too_long(line_number: Int)
  | no_walls
  | not_closed(gap: Point)
  | too_many_steps
  | bad_measured_wall(line_number: Int)
  | measured_not_closed(gap: Point)
  | too_many_measured_steps
  | too_many_ticks

pub RoomError is Shown {
  fn text(self) -> Text {
    match self {
      :bad_wall(line_number) => describe_bad_line(line_number, "a whole number of steps above 0")
      :wall_too_long(line_number) =>
        "line {line_number}: this wall is too long, since the whole outline may be at most "
          + "{max_steps_round.with_commas()} steps round"
      :no_walls => "there are no walls"
      :not_closed(gap) => describe_miss(gap, steps => steps.with_noun("step", "steps"))
      :too_many_steps => "the outline is too long, at more than {max_steps_round.with_commas()} steps round, so check "
        + "that its lengths are in grid steps"
      :bad_measured_wall(line_number) =>
        describe_bad_line(line_number, "a length above 0 with three decimals at most")
      :measured_not_closed(gap) => describe_miss(gap, ticks => measure.describe(ticks))
      :too_many_measured_steps => "the outline is too long, at more than {max_steps_round.with_commas()} steps round, so check "
        + "that it's in the same unit as --step"
      :too_many_ticks =>
        "the outline is too long, at more than {measure.describe(measure.max_ticks)} round"
    }
  }
}

fn describe_bad_line(line_number: Int, length: Str) -> Text {
  "line {line_number}: expected north, south, east or west, and then {length}, "
    + `which "skip" may follow`
}

fn describe_miss(offset: Point, describe_length: fn(Int) -> Text) -> Text {
  var parts = List<Text>()
  for heading in Heading.all {
    length = offset.distance_toward(heading)
    if length > 0 { parts.push("{describe_length(length)} {heading.name}") }
  }

  "the outline ends {parts.join(" and ")} of where it starts"
}

// One line of the outline.
pub data Leg { line_number: Int, heading: Heading, length: Int, is_skipped: Bool = false }

pub fn Walk.parse_in_steps(outline: Str) -> Walk {
  legs = parse_legs(outline, parse_leg_in_steps)
  if find_miss(legs) is some(gap) { fail RoomError.not_closed(gap) }

  walk = Walk.of(legs)
  if legs.sum(leg => leg.length) > max_steps_round { fail RoomError.too_many_steps }
  walk
}

// The walls' positions and lengths are in ticks.
pub fn Walk.parse_measured(outline: Str, step: Step) -> Walk {
  legs = parse_legs(outline, parse_measured_leg)

  // Within this limit, no position in the room can overflow.
  var ticks_round = 0
  for leg in legs {
    ticks_round += leg.length
    if ticks_round > measure.max_ticks { fail RoomError.too_many_ticks }
  }

  if find_miss(legs) is some(gap) { fail RoomError.measured_not_closed(gap) }

  walk = Walk.of(legs)
  if ticks_round.ceil_div(step) > max_steps_round { fail RoomError.too_many_measured_steps }
  walk
}

// Returns where the walk ends, unless that's where it starts.
fn find_miss(legs: [Leg]) -> Point? {
  gap = Point {
    x: legs.sum(leg => leg.heading.dx * leg.length),
    y: legs.sum(leg => leg.heading.dy * leg.length),
  }

  if gap == Point { x: 0, y: 0 } { none } else { gap }
}

fn Walk.of(legs: [Leg]) -> Walk {
  joined = join_straight_legs(legs)
  is_clockwise = turns_clockwise(joined)
  Walk(Point { x: 0, y: 0 }, if is_clockwise { walked_back(joined) } else { joined }, is_clockwise)
}

// Takes a leg for each wall, counterclockwise from `start` and back to it.
pub fn Walk.new(start: Point, legs: [Leg], is_clockwise: Bool) -> Walk {
  walls = build_walls(start, legs)
  if find_meeting_walls(walls) is some((a, b)) {
    (first_line, second_line) = line_numbers(walls[a], walls[b])
    fail WallsMeet { first_line, second_line }
  }

  Walk { walls, is_clockwise }
}

pub fn Room.of(take walk: Walk) -> Room {
  Walk { walls, is_clockwise } = take walk
  if find_one_step_apart(walls) is some((a, b)) {
    (first_line, second_line) = line_numbers(walls[a], walls[b])
    fail OneStepApart { first_line, second_line }
  }

  Room { walls, is_clockwise }
}

fn line_numbers(a: Wall, b: Wall) -> (Int, Int) {
  (min(a.line_number, b.line_number), max(a.line_number, b.line_number))
}

fn parse_legs(outline: Str, parse_leg: fn(Str, Int) -> Leg fails RoomError) -> List<Leg> {
  var legs = List<Leg>()
  for index, line in outline.lines() {
    (content, _) = line.cut('#')
    if content.is_blank() { continue }
    legs.push(parse_leg(content, index + 1))
  }

  if legs.is_empty() { fail RoomError.no_walls }
  legs
}

// Returns a line's heading, its number, and whether it says to skip the wall.
fn split_leg(text: Str) -> (Heading, Str, Bool)? {
  (direction, number, is_skipped) = match text.words().list() {
    [first, second] => (first, second, false)
    [first, second, third] if third.lower_ascii() == "skip" => (first, second, true)
    else => return none
  }

  (try Heading.from_name(direction.lower_ascii()), number, is_skipped)
}

fn parse_leg_in_steps(text: Str, line_number: Int) -> Leg {
  (heading, number, is_skipped) = split_leg(text) else fail RoomError.bad_wall(line_number)
  if not measure.are_digits(number) { fail RoomError.bad_wall(line_number) }

  // With 32-bit lengths, no position in the room can overflow.
  length = number.parse_digits(10) else fail RoomError.wall_too_long(line_number)
  if length > i32.max_value() { fail RoomError.wall_too_long(line_number) }
  if length == 0 { fail RoomError.bad_wall(line_number) }
  Leg { line_number, heading, length, is_skipped }
}

fn parse_measured_leg(text: Str, line_number: Int) -> Leg {
  (heading, number, is_skipped) = split_leg(text) else fail RoomError.bad_measured_wall(line_number)
  length = measure.parse(number) catch problem {
    match problem {
      :malformed => fail RoomError.bad_measured_wall(line_number)
      :too_large => fail RoomError.too_many_ticks
    }
  }

  if length == 0 { fail RoomError.bad_measured_wall(line_number) }
  Leg { line_number, heading, length, is_skipped }
}

// A wall may be measured in parts, and the outline may start in the middle of one.
fn join_straight_legs(legs: [Leg]) -> List<Leg> {
  var joined = List<Leg>()
  for leg in legs {
    if joined.last()?.heading == leg.heading {
      joined[joined.size - 1].add_part(leg)
    } else {
      joined.push(leg)
    }
  }

  if joined.size > 1 and joined[0].heading == joined[joined.size - 1].heading {
    last = joined.remove(joined.size - 1)
    joined[0].add_part(last)
  }

  joined
}

fn Leg.add_part(edit self, part: Leg) {
  @length += part.length
  if part.is_skipped { @is_skipped = true }
}

fn turns_clockwise(legs: [Leg]) -> Bool {
  var left_turns = 0
  for index, leg in legs {
    if legs[(index + 1) % legs.size].heading == leg.heading.left() { left_turns += 1 }
  }

  2 * left_turns <= legs.size
}

fn walked_back(legs: [Leg]) -> List<Leg> {
  legs.reversed().map(leg => Leg { ..leg, heading: leg.heading.opposite() })
}

fn build_walls(first_start: Point, legs: [Leg]) -> List<Wall> {
  var walls = List<Wall>(), start = first_start
  for index, leg in legs {
    walls.push(Wall {
      line_number: leg.line_number,
      start,
      heading: leg.heading,
      length: leg.length,
      first_corner: corner_between(legs[(index - 1).floor_mod(legs.size)], leg),
      last_corner: corner_between(leg, legs[(index + 1) % legs.size]),
      is_skipped: leg.is_skipped,
    })

    start = start.moved(leg.heading, leg.length)
  }

  walls
}

fn corner_between(before: Leg, after: Leg) -> Corner {
  if after.heading == before.heading.left() { :inside } else { :outside }
}

fn find_meeting_walls(walls: [Wall]) -> (Int, Int)? {
  for index, wall in walls {
    next = (index + 1) % walls.size
    if walls[next].heading == wall.heading.opposite() { return (index, next) }
  }

  find_overlap(walls.map(wall => wall.area()))
}

fn find_one_step_apart(walls: [Wall]) -> (Int, Int)? {
  if walls.find_where(wall => wall.track_start() == wall.track_end()) is some(index) {
    return ((index - 1).floor_mod(walls.size), (index + 1) % walls.size)
  }

  find_overlap(walls.map(wall => wall.track()))
}

pub fn Wall.end(self) -> Point { @start.moved(@heading, @length) }

pub fn Wall.area(self) -> Area { Area.between(@start, @end()) }

// Where a wall is, on a scale that runs across it and grows toward its floor.
pub fn Wall.level(self) -> Int { @start.distance_toward(@heading.left()) }

// How many squares along a wall a square is, and how many lie between the two. These say it for
// each heading in turn, to check the geometry below.
pub spec fn along_of(wall: Wall, square: Point) -> Int {
  match wall.heading {
    :east => square.x - wall.start.x
    :north => square.y - wall.start.y
    :west => wall.start.x - square.x - 1
    :south => wall.start.y - square.y - 1
  }
}

pub spec fn depth_of(wall: Wall, square: Point) -> Int {
  match wall.heading {
    :east => square.y - wall.start.y
    :north => wall.start.x - square.x - 1
    :west => wall.start.y - square.y - 1
    :south => square.x - wall.start.x
  }
}

pub spec fn is_in_strip(square: Point, wall: Wall, from: Int, to: Int, depth: Int) -> Bool {
  from <= along_of(wall, square) <= to and 0 <= depth_of(wall, square) <= depth
}

// The line runs through the middles of the floor's grid squares, and each square is known by its
// southwest corner. This returns the one that's `along` squares from the wall's start, and has
// `depth` squares between it and the wall.
pub fn Wall.square(self, along: Int, depth: Int) -> Point {
  claim along_of(self, result) == along and depth_of(self, result) == depth

  inward = @heading.left()
  first = Area.between(@start, @start.moved(@heading).moved(inward)).low
  first.moved(@heading, along).moved(inward, depth)
}

pub fn Wall.along(self, square: Point) -> Int {
  claim result == along_of(self, square)

  first = @square(0, 0)
  (square.x - first.x) * @heading.dx + (square.y - first.y) * @heading.dy
}

pub fn Wall.strip(self, from: Int, to: Int, depth: Int) -> Area {
  claim every square: Point {
    if is_in_strip(square, self, from, to, depth) { result.has(square) }
  }

  Area.between(@square(from, 0), @square(to, depth))
}

// A wall's track is the row of squares beside it, where a plain run goes. At an outside corner it
// runs one square past the wall, to meet the next track.
pub fn Wall.track(self) -> Area { @band(0) }

pub fn Wall.track_start(self) -> Int {
  if @first_corner == :inside { 0 } else { -1 }
}

pub fn Wall.track_end(self) -> Int {
  if @last_corner == :inside { @length - 1 } else { @length }
}

pub fn Wall.band(self, depth: Int) -> Area { @strip(@track_start(), @track_end(), depth) }
