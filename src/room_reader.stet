// Reads a room's outline, which lists the walls in order, one on each line, as in "east 40".
// A line may end with "skip".
import ./grid { Heading, Point }
import ./measure { Step }
import ./room { Leg, Walk }

const max_steps_round = 1_000_000  // An outline that's longer probably mixes units.

pub type ReadError =
  | bad_wall(line_number: Int)
  | wall_too_long(line_number: Int)
  | no_walls
  | not_closed(gap: Point)
  | too_many_steps
  | bad_measured_wall(line_number: Int)
  | measured_not_closed(gap: Point)
  | too_many_measured_steps
  | too_many_ticks

pub ReadError is Shown {
  fn text(self) -> Text {
    match self {
      :bad_wall(line_number) => describe_bad_line(line_number, "a whole number of steps above 0")
      :wall_too_long(line_number) =>
        "line {line_number}: this wall is too long, since the whole outline may be at most "
          + "{max_steps_round.with_commas()} steps round"
      :no_walls => "there are no walls"
      :not_closed(gap) => describe_miss(gap, steps => steps.with_noun("step", "steps"))
      :too_many_steps => "the outline is too long, at more than {max_steps_round.with_commas()} steps round, so check "
        + "that its lengths are in grid steps"
      :bad_measured_wall(line_number) =>
        describe_bad_line(line_number, "a length above 0 with three decimals at most")
      :measured_not_closed(gap) => describe_miss(gap, ticks => measure.describe(ticks))
      :too_many_measured_steps => "the outline is too long, at more than {max_steps_round.with_commas()} steps round, so check "
        + "that it's in the same unit as --step"
      :too_many_ticks =>
        "the outline is too long, at more than {measure.describe(measure.max_ticks)} round"
    }
  }
}

fn describe_bad_line(line_number: Int, length: Str) -> Text {
  "line {line_number}: expected north, south, east or west, and then {length}, "
    + `which "skip" may follow`
}

fn describe_miss(offset: Point, describe_length: fn(Int) -> Text) -> Text {
  var parts = List<Text>()
  for heading in Heading.all {
    length = offset.distance_toward(heading)
    if length > 0 { parts.push("{describe_length(length)} {heading.name}") }
  }

  "the outline ends {parts.join(" and ")} of where it starts"
}

pub fn read_in_steps(outline: Str) -> Walk {
  legs = parse_legs(outline, parse_leg_in_steps)
  if find_miss(legs) is some(gap) { fail ReadError.not_closed(gap) }

  walk = walk_along(legs)
  if legs.sum(leg => leg.length) > max_steps_round { fail ReadError.too_many_steps }
  walk
}

// The walls' positions and lengths are in ticks.
pub fn read_measured(outline: Str, step: Step) -> Walk {
  legs = parse_legs(outline, parse_measured_leg)

  // Within this limit, no position in the room can overflow.
  var ticks_round = 0
  for leg in legs {
    ticks_round += leg.length
    if ticks_round > measure.max_ticks { fail ReadError.too_many_ticks }
  }

  if find_miss(legs) is some(gap) { fail ReadError.measured_not_closed(gap) }

  walk = walk_along(legs)
  if ticks_round.ceil_div(step) > max_steps_round { fail ReadError.too_many_measured_steps }
  walk
}

// Returns where the walk ends, unless that's where it starts.
fn find_miss(legs: [Leg]) -> Point? {
  gap = Point {
    x: legs.sum(leg => leg.heading.dx * leg.length),
    y: legs.sum(leg => leg.heading.dy * leg.length),
  }

  if gap == Point { x: 0, y: 0 } { none } else { gap }
}

fn parse_legs(outline: Str, parse_leg: fn(Str, Int) -> Leg fails ReadError) -> List<Leg> {
  var legs = List<Leg>()
  for index, line in outline.lines() {
    (content, _) = line.cut('#')
    if content.is_blank() { continue }
    legs.push(parse_leg(content, index + 1))
  }

  if legs.is_empty() { fail ReadError.no_walls }
  legs
}

// Returns a line's heading, its number, and whether it says to skip the wall.
fn split_leg(text: Str) -> (Heading, Str, Bool)? {
  (direction, number, is_skipped) = match text.words().list() {
    [first, second] => (first, second, false)
    [first, second, third] if third.lower_ascii() == "skip" => (first, second, true)
    else => return none
  }

  (try Heading.from_name(direction.lower_ascii()), number, is_skipped)
}

fn parse_leg_in_steps(text: Str, line_number: Int) -> Leg {
  (heading, number, is_skipped) = split_leg(text) else fail ReadError.bad_wall(line_number)
  if not measure.are_digits(number) { fail ReadError.bad_wall(line_number) }

  // With 32-bit lengths, no position in the room can overflow.
  length = number.parse_digits(10) else fail ReadError.wall_too_long(line_number)
  if length > i32.max_value() { fail ReadError.wall_too_long(line_number) }
  if length == 0 { fail ReadError.bad_wall(line_number) }
  Leg { line_number, heading, length, is_skipped }
}

fn parse_measured_leg(text: Str, line_number: Int) -> Leg {
  (heading, number, is_skipped) = split_leg(text) else fail ReadError.bad_measured_wall(line_number)
  length = measure.parse(number) catch problem {
    match problem {
      :malformed => fail ReadError.bad_measured_wall(line_number)
      :too_large => fail ReadError.too_many_ticks
    }
  }

  if length == 0 { fail ReadError.bad_measured_wall(line_number) }
  Leg { line_number, heading, length, is_skipped }
}

fn walk_along(legs: [Leg]) -> Walk {
  joined = join_straight_legs(legs)
  is_clockwise = turns_clockwise(joined)
  Walk(Point { x: 0, y: 0 }, if is_clockwise { walked_back(joined) } else { joined }, is_clockwise)
}

// A wall may be measured in parts, and the outline may start in the middle of one.
fn join_straight_legs(legs: [Leg]) -> List<Leg> {
  var joined = List<Leg>()
  for leg in legs {
    if joined.last()?.heading == leg.heading {
      add_part(edit joined[joined.size - 1], leg)
    } else {
      joined.push(leg)
    }
  }

  if joined.size > 1 and joined[0].heading == joined[joined.size - 1].heading {
    last = joined.remove(joined.size - 1)
    add_part(edit joined[0], last)
  }

  joined
}

fn add_part(edit whole: Leg, part: Leg) {
  whole.length += part.length
  if part.is_skipped { whole.is_skipped = true }
}

fn turns_clockwise(legs: [Leg]) -> Bool {
  var left_turns = 0
  for index, leg in legs {
    if legs[(index + 1) % legs.size].heading == leg.heading.left() { left_turns += 1 }
  }

  2 * left_turns <= legs.size
}

fn walked_back(legs: [Leg]) -> List<Leg> {
  legs.reversed().map(leg => Leg { ..leg, heading: leg.heading.opposite() })
}
