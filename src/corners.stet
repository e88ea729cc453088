// Searches for corner pieces: paths that turn a corner, and look as much like the hook as they can.
//
// A piece is worked out for a wall that heads east, in the square where two bands meet, from (0, 0)
// to (height, height). It may also take one more column from the wall before and the wall after.
// It needs one wherever the line would otherwise come in and go out at the same point.
import ./grid { Area, Heading, Point }
import ./repeat { Repeat }
import ./room { Corner }
import ./strokes { Likeness, Stroke, Turn }

// A piece starts and ends on the baseline. It starts `before` squares short of the point where the
// two walls' tracks meet, and ends `after` squares past it.
pub data Piece { moves: List<Heading>, before: Size, after: Size }

pub data Pieces { inside: Piece, outside: Piece }

pub fn Pieces.at(self, corner: Corner) -> Piece {
  match corner {
    :inside => @inside
    :outside => @outside
  }
}

// These are on the scale of `Likeness`, where it costs 1 to stretch a stroke by a step.
const density_cost = 2  // for each point too many or too few, beside the hook's share of its area
const column_cost = 1   // for each column that's taken from a wall

// A larger hook gets a narrower search for the same effort, though it still takes longer. README.md
// gives the times, under "Limits".
const default_effort = 4_000_000

pub fn find_pieces(repeat: Repeat, effort: Int = default_effort) -> Pieces {
  Pieces { inside: find(repeat, :inside, effort), outside: find(repeat, :outside, effort) }
}

// The hook, on the coarsest grid that it fits. One that was drawn with its lines two steps apart
// then gets corners whose lines are too.
data Model {
  scale: Int,
  strokes: List<Stroke>,
  points: Int,
  width: Int,
  height: Int,
  baseline: Int,
}

fn Model.of(repeat: Repeat) -> Model {
  var scale = repeat.height
  for stroke in strokes.strokes_of(repeat.hook) { scale = scale.gcd(stroke.length) }

  // Like every draft, the model has a step of the connector at each end.
  var moves: List<Heading> = [:east]
  for index in 0..repeat.hook.size by scale { moves.push(repeat.hook[index]) }
  moves.push(:east)

  Model {
    scale,
    strokes: strokes.strokes_of(moves),
    points: moves.size - 1,
    width: repeat.width / scale,
    height: repeat.height / scale,
    baseline: repeat.baseline / scale,
  }
}

// A path that has reached the far connector, and how unlike the hook it is.
data Found { strokes: List<Stroke>, cost: Int, sheet: Sheet }

fn find(repeat: Repeat, corner: Corner, effort: Int) -> Piece {
  model = Model.of(repeat)
  var found = List<Found>()
  for before in 0..=1 {
    for after in 0..=1 {
      found.push(search(Sheet.new(model, corner, before, after), model, effort))
    }
  }

  best = found.min_by(path => path.cost) else panic("four sheets were searched")
  moves = strokes.moves_of(best.strokes)
  square = if corner == :inside { model.height } else { 0 }
  Piece {
    moves: moves[1..moves.size - 1].flat_map(move => List.filled(model.scale, move)),
    before: (square + best.sheet.before) * model.scale,
    after: (square + best.sheet.after) * model.scale,
  }
}

// Where a piece may go. Points are numbered row by row, and the rim is blocked.
data Sheet {
  before: Int,
  after: Int,
  width: Int,
  is_free: List<Bool>,
  start: Int,         // the last point of one connector
  goal: Int,          // the first point of the next
  wanted_steps: Int,  // from the start to the goal, for a piece that's as dense as the hook
}

const rim = 3  // This is a wall's column, a point of its connector, and a blocked point.

fn Sheet.new(model: Model, corner: Corner, before: Int, after: Int) -> Sheet {
  top = model.height
  (leaving, goal) = match corner {
    :inside => (
      Area.between(Point { x: 0, y: 0 }, Point { x: top, y: top + after }),
      Point { x: top - model.baseline, y: top + after + 1 },
    )
    :outside => (
      Area.between(Point { x: 0, y: -after }, Point { x: top, y: top }),
      Point { x: model.baseline, y: -after - 1 },
    )
  }

  arriving = Area.between(Point { x: -before, y: 0 }, Point { x: top, y: top })

  width = top + 1 + 2 * rim
  is_free = List.filled_by(width * width, number => {
    point = Point { x: number % width - rim, y: number / width - rim }
    arriving.has(point) or leaving.has(point) or point == goal
  })

  Sheet {
    before,
    after,
    width,
    is_free,
    start: (model.baseline + rim) * width + rim - before - 1,
    goal: (goal.y + rim) * width + rim + goal.x,
    wanted_steps: model.points * (top + 1 + before + after) / (model.width + 1) + 1,
  }
}

fn Sheet.offset(self, heading: Heading) -> Int { heading.dy * @width + heading.dx }

// Counts the free points that a path could still get to. Returns none if it's cut off from the
// goal.
fn Sheet.count_reachable(self, from: Int, take is_free: List<Bool>) -> Int? {
  offsets = [1, -1, @width, -@width]
  var waiting: List<Int> = [from], count = 0
  while waiting.pop() is some(point) {
    for offset in offsets {
      if is_free[point + offset] {
        is_free[point + offset] = false
        waiting.push(point + offset)
        count += 1
      }
    }
  }

  if is_free[@goal] { none } else { count }
}

// A path from the sheet's start, which can still reach its goal.
data Draft {
  strokes: List<Stroke> = [],
  at: Int,
  heading: Heading = :east,
  steps: Int = 0,
  is_free: List<Bool>,
  likeness: Likeness,
  cost: Int = 0,  // This is a forecast until the path reaches the goal.
}

// A beam search: each round adds a stroke to every draft, and keeps the most promising results.
fn search(sheet: Sheet, model: Model, effort: Int) -> Found {
  beam_width = max(effort / (sheet.is_free.size * sheet.wanted_steps), 1)
  likeness = Likeness.of_empty_path(model.strokes)
  var drafts: List<Draft> = [Draft { at: sheet.start, is_free: sheet.is_free, likeness }]
  var found = List<Found>()
  while not drafts.is_empty() {
    var longer = List<Draft>()
    for draft in drafts { draft.add_extensions(edit longer, sheet, model) }
    longer.sort_by_int(draft => draft.cost)

    if longer.first_where(draft => draft.at == sheet.goal) is some(done) {
      found.push(Found { strokes: done.strokes, cost: done.cost, sheet })
    }

    to_beat = found.map(path => path.cost).min() else Int.max_value()
    longer.retain(draft => draft.at != sheet.goal and draft.least_cost(sheet) < to_beat)
    longer.truncate(beam_width)
    drafts = longer
  }

  found.min_by(path => path.cost) else panic("every draft can reach the goal")
}

// However the draft goes on, it will cost at least this much.
fn Draft.least_cost(self, sheet: Sheet) -> Int {
  @likeness.least_distance() + density_cost * max(@steps - sheet.wanted_steps, 0)
}

// Adds each way to draw one more stroke. It ends where the path can turn, or at the goal, so a
// draft always has an extension.
fn Draft.add_extensions(self, edit drafts: List<Draft>, sheet: Sheet, model: Model) {
  turns: List<Turn> = if @strokes.is_empty() { [:straight] } else { [:left, :right] }
  for turn in turns {
    heading = turn.from(@heading)
    var at = @at, length = 0, is_free = copy @is_free
    while is_free[at + sheet.offset(heading)] {
      at += sheet.offset(heading)
      length += 1
      is_free[at] = false
      var reachable = 0
      if at != sheet.goal {
        reachable = sheet.count_reachable(at, copy is_free) else break
        if not sheet.can_turn(at, heading, is_free) { continue }
      }

      stroke = Stroke { turn, length }
      likeness = @likeness.after(stroke, model.strokes)
      steps = @steps + length
      cost = forecast(likeness, steps, reachable, sheet, model)
      drafts.push(Draft {
        strokes: @strokes + [stroke],
        at,
        heading,
        steps,
        is_free,
        likeness,
        cost,
      })
    }
  }
}

fn Sheet.can_turn(self, at: Int, heading: Heading, is_free: [Bool]) -> Bool {
  [heading.left(), heading.right()].any(way => {
    next = at + @offset(way)
    if not is_free[next] { return false }
    var rest = copy is_free
    rest[next] = false
    next == @goal or @count_reachable(next, rest) is not none
  })
}

fn forecast(likeness: Likeness, steps: Int, reachable: Int, sheet: Sheet, model: Model) -> Int {
  steps_to_come = (sheet.wanted_steps - steps).clamp(0, reachable)
  unlikeness = if reachable == 0 {
    likeness.distance()
  } else {
    likeness.forecast(steps_to_come, model.strokes)
  }

  unlikeness
    + density_cost * (sheet.wanted_steps - steps - steps_to_come).abs()
    + column_cost * (sheet.before + sheet.after)
}
