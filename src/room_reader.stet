// Reads a room's outline, which lists the walls in order, one on each line, as in "east 40".
// A line may end with "skip".
import ./grid { Heading, Point }
import ./measure { Step }
import ./room { Leg, Walk }

const max_steps_round = 1_000_000  // An outline that's longer probably mixes units.

// What an outline's lengths are read as. They're in ticks if they were measured with a tape.
pub type Unit = steps | ticks(per_step: Step)

pub type ReadError =
  | bad_line(line_number: Int, unit: Unit)
  | no_walls
  | not_closed(miss: Point, unit: Unit)
  | too_many_steps(Unit)
  | wall_too_long(line_number: Int)  // only in steps
  | too_many_ticks                   // only in ticks

// The walk's positions and lengths are in `unit`. Each of these calls may refuse the outline, and
// NOTES.md gives their order.
pub fn parse(outline: Str, unit: Unit) -> Walk {
  legs = parse_legs(outline, unit)
  steps_round = count_steps_round(legs, unit)
  if find_miss(legs) is some(miss) { fail ReadError.not_closed(miss, unit) }

  walk = walk_along(legs)
  if steps_round > max_steps_round { fail ReadError.too_many_steps(unit) }
  walk
}

fn parse_legs(outline: Str, unit: Unit) -> List<Leg> {
  var legs = List<Leg>()
  for index, line in outline.lines() {
    (content, _) = line.cut('#')
    if content.is_blank() { continue }
    legs.push(parse_leg(content, index + 1, unit))
  }

  if legs.is_empty() { fail ReadError.no_walls }
  legs
}

fn parse_leg(text: Str, line_number: Int, unit: Unit) -> Leg {
  bad_line = ReadError.bad_line(line_number, unit)
  (direction, number, is_skipped) = match text.words().list() {
    [first, second] => (first, second, false)
    [first, second, third] if third.lower_ascii() == "skip" => (first, second, true)
    else => fail bad_line
  }

  heading = Heading.from_name(direction.lower_ascii()) else fail bad_line
  length = parse_length(number, line_number, unit) else fail bad_line
  if length == 0 { fail bad_line }
  Leg { line_number, heading, length, is_skipped }
}

// Returns none if the number is malformed. This and `count_steps_round` hold all that differs
// between the units' limits. No position in the room may overflow, so in steps each length has to
// fit in 32 bits, and in ticks the lengths' sum has a limit.
fn parse_length(number: Str, line_number: Int, unit: Unit) -> Int? {
  match unit {
    :steps => {
      if not measure.are_digits(number) { return none }
      steps = number.parse_digits(10) else fail ReadError.wall_too_long(line_number)
      if steps > i32.max_value() { fail ReadError.wall_too_long(line_number) }
      steps
    }
    :ticks(_) => measure.parse(number) catch problem {
      match problem {
        :malformed => return none
        :too_large => fail ReadError.too_many_ticks
      }
    }
  }
}

// Part of a step counts as a whole one.
fn count_steps_round(legs: [Leg], unit: Unit) -> Int {
  :ticks(per_step) = unit else return legs.sum(leg => leg.length)

  var ticks = 0
  for leg in legs {
    ticks += leg.length
    if ticks > measure.max_ticks { fail ReadError.too_many_ticks }
  }

  ticks.ceil_div(per_step)
}

// Returns where the walk ends, unless that's where it starts.
fn find_miss(legs: [Leg]) -> Point? {
  miss = Point {
    x: legs.sum(leg => leg.heading.dx * leg.length),
    y: legs.sum(leg => leg.heading.dy * leg.length),
  }

  if miss == Point { x: 0, y: 0 } { none } else { miss }
}

fn walk_along(legs: [Leg]) -> Walk {
  joined = join_straight_legs(legs)
  is_clockwise = turns_clockwise(joined)
  Walk(Point { x: 0, y: 0 }, if is_clockwise { walked_back(joined) } else { joined }, is_clockwise)
}

// A wall may be measured in parts, and the outline may start in the middle of one.
fn join_straight_legs(legs: [Leg]) -> List<Leg> {
  var joined = List<Leg>()
  for leg in legs {
    if joined.last()?.heading == leg.heading {
      add_part(edit joined[joined.size - 1], leg)
    } else {
      joined.push(leg)
    }
  }

  if joined.size > 1 and joined[0].heading == joined[joined.size - 1].heading {
    last = joined.remove(joined.size - 1)
    add_part(edit joined[0], last)
  }

  joined
}

fn add_part(edit whole: Leg, part: Leg) {
  whole.length += part.length
  if part.is_skipped { whole.is_skipped = true }
}

fn turns_clockwise(legs: [Leg]) -> Bool {
  var left_turns = 0
  for index, leg in legs {
    if legs[(index + 1) % legs.size].heading == leg.heading.left() { left_turns += 1 }
  }

  2 * left_turns <= legs.size
}

fn walked_back(legs: [Leg]) -> List<Leg> {
  legs.reversed().map(leg => Leg { ..leg, heading: leg.heading.opposite() })
}

pub ReadError is Shown {
  fn text(self) -> Text {
    limit = "{max_steps_round.with_commas()} steps round"
    match self {
      :bad_line(line_number, unit) =>
        "line {line_number}: expected north, south, east or west, and then {wanted_length(unit)}, "
          + `which "skip" may follow`
      :no_walls => "there are no walls"
      :not_closed(miss, unit) => "the outline ends {describe_miss(miss, unit)} of where it starts"
      :too_many_steps(unit) =>
        "the outline is too long, at more than {limit}, so check that {what_to_check(unit)}"
      :wall_too_long(line_number) =>
        "line {line_number}: this wall is too long, since the whole outline may be at most {limit}"
      :too_many_ticks =>
        "the outline is too long, at more than {measure.describe(measure.max_ticks)} round"
    }
  }
}

table wanted_length(unit: Unit) -> Str {
  :steps    => "a whole number of steps above 0"
  :ticks(_) => "a length above 0 with three decimals at most"
}

table what_to_check(unit: Unit) -> Str {
  :steps    => "its lengths are in grid steps"
  :ticks(_) => "it's in the same unit as --step"
}

fn describe_miss(miss: Point, unit: Unit) -> Text {
  var parts = List<Text>()
  for heading in Heading.all {
    length = miss.distance_toward(heading)
    if length > 0 { parts.push("{describe_length(length, unit)} {heading.name}") }
  }

  parts.join(" and ")
}

fn describe_length(length: Int, unit: Unit) -> Text {
  match unit {
    :steps => length.with_noun("step", "steps")
    :ticks(_) => measure.describe(length)
  }
}
