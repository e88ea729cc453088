// What the user is told of a repeat or a room, or "accepted".
import ./measure { Scale }
import ./repeat { Repeat }
import ./site { Site }

pub fn of_repeat(drawing: Str) -> Text { message_of(() => Repeat.parse(drawing)) }

// The outline is in steps unless it's given the option `--step`.
pub fn of_room(outline: Str, step: Str? = none) -> Text {
  tape = step.map(number => Scale { step: measure.parse(number), margin: 0 })
  message_of(() => Site(outline, tape))
}

fn message_of<T, E: Shown>(read: fn() -> T fails E) -> Text {
  _ = read() catch e { return "{e}" }
  "accepted"
}
