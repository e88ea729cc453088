// Searches for corner pieces: paths that turn a corner, and look as much like the hook as they can.
//
// A piece is worked out for a wall that heads east, in the square where two bands meet, from (0, 0)
// to (height, height). It may also take one more column from the wall before and the wall after.
// It needs one wherever the line would otherwise come in and go out at the same point.
import ./grid { Area, Heading, Point }
import ./repeat { Repeat }
import ./room { Corner }
import ./strokes { Likeness, Stroke, Turn }

// A piece starts and ends on the baseline. It starts `before` squares short of the point where the
// two walls' tracks meet, and ends `after` squares past it.
pub data Piece { moves: List<Heading>, before: Size, after: Size }

pub data Pieces { inside: Piece, outside: Piece }

pub fn Pieces.at(self, corner: Corner) -> Piece {
  match corner {
    :inside => @inside
    :outside => @outside
  }
}

// These are on the scale of `Likeness`, where it costs 1 to stretch a stroke by a step.
const density_cost = 2  // for each point too many or too few, beside the hook's share of its area
const column_cost = 1   // for each column that's taken from a wall

// This much takes under a second for a hook that's up to 20 steps high. A larger one gets a
// narrower search, though a sparse one still takes seconds at 100 steps, and a minute at 200.
const default_effort = 4_000_000

pub fn find_pieces(repeat: Repeat, effort: Int = default_effort) -> Pieces {
  Pieces { inside: find(repeat, :inside, effort), outside: find(repeat, :outside, effort) }
}

// The hook, on the coarsest grid that it fits. One that was drawn with its lines two steps apart
// then gets corners whose lines are too.
data Model {
  scale: Int,
  strokes: List<Stroke>,
  points: Int,
  width: Int,
  height: Int,
  baseline: Int,
}

fn Model.of(repeat: Repeat) -> Model {
  var scale = repeat.height
  for stroke in strokes.strokes_of(repeat.hook) { scale = scale.gcd(stroke.length) }

  // Like every draft, the model has a step of the connector at each end.
  var moves: List<Heading> = [:east]
  for index in 0..repeat.hook.size by scale { moves.push(repeat.hook[index]) }
  moves.push(:east)

  Model {
    scale,
    strokes: strokes.strokes_of(moves),
    points: moves.size - 1,
    width: repeat.width / scale,
    height: repeat.height / scale,
    baseline: repeat.baseline / scale,
  }
}

// A path that has reached the far connector, and how unlike the hook it is.
data Found { strokes: List<Stroke>, cost: Int, site: Site }

fn find(repeat: Repeat, corner: Corner, effort: Int) -> Piece {
  model = Model.of(repeat)
  var found = List<Found>()
  for before in 0..=1 {
    for after in 0..=1 {
      found.push(search(Site.new(model, corner, before, after), model, effort))
    }
  }

  best = found.min_by(path => path.cost) else panic("four sites were searched")
  moves = strokes.moves_of(best.strokes)
  square = if corner == :inside { model.height } else { 0 }
  Piece {
    moves: moves[1..moves.size - 1].flat_map(move => List.filled(model.scale, move)),
    before: (square + best.site.before) * model.scale,
    after: (square + best.site.after) * model.scale,
  }
}

// Where a piece may go. Points are numbered row by row, on a sheet with a blocked rim.
data Site {
  before: Int,
  after: Int,
  side: Int,
  is_free: List<Bool>,
  start: Int,         // the last point of one connector
  goal: Int,          // the first point of the next
  wanted_steps: Int,  // from the start to the goal, for a piece that's as dense as the hook
}

const rim = 3  // This is a wall's column, a point of its connector, and a blocked point.

fn Site.new(model: Model, corner: Corner, before: Int, after: Int) -> Site {
  top = model.height
  (leaving, goal) = match corner {
    :inside => (
      Area.between(Point { x: 0, y: 0 }, Point { x: top, y: top + after }),
      Point { x: top - model.baseline, y: top + after + 1 },
    )
    :outside => (
      Area.between(Point { x: 0, y: -after }, Point { x: top, y: top }),
      Point { x: model.baseline, y: -after - 1 },
    )
  }

  arriving = Area.between(Point { x: -before, y: 0 }, Point { x: top, y: top })

  side = top + 1 + 2 * rim
  is_free = List.filled_by(side * side, number => {
    point = Point { x: number % side - rim, y: number / side - rim }
    arriving.has(point) or leaving.has(point) or point == goal
  })

  Site {
    before,
    after,
    side,
    is_free,
    start: (model.baseline + rim) * side + rim - before - 1,
    goal: (goal.y + rim) * side + rim + goal.x,
    wanted_steps: model.points * (top + 1 + before + after) / (model.width + 1) + 1,
  }
}

fn Site.offset(self, heading: Heading) -> Int { heading.dy * @side + heading.dx }

// Counts the free points that a path could still get to. Returns none if it's cut off from the
// goal.
fn Site.count_reachable(self, from: Int, take is_free: List<Bool>) -> Int? {
  offsets = [1, -1, @side, -@side]
  var waiting: List<Int> = [from], count = 0
  while waiting.pop() is some(point) {
    for offset in offsets {
      if is_free[point + offset] {
        is_free[point + offset] = false
        waiting.push(point + offset)
        count += 1
      }
    }
  }

  if is_free[@goal] { none } else { count }
}

// A path from the site's start, which can still reach its goal.
data Draft {
  strokes: List<Stroke> = [],
  at: Int,
  heading: Heading = :east,
  steps: Int = 0,
  is_free: List<Bool>,
  likeness: Likeness,
  cost: Int = 0,  // This is a forecast until the path reaches the goal.
}

// A beam search: each round adds a stroke to every draft, and keeps the most promising results.
fn search(site: Site, model: Model, effort: Int) -> Found {
  beam_width = max(effort / (site.is_free.size * site.wanted_steps), 1)
  likeness = Likeness.of_empty_path(model.strokes)
  var drafts: List<Draft> = [Draft { at: site.start, is_free: site.is_free, likeness }]
  var found = List<Found>()
  while not drafts.is_empty() {
    var longer = List<Draft>()
    for draft in drafts { draft.add_extensions(edit longer, site, model) }
    longer.sort_by_int(draft => draft.cost)

    if longer.first_where(draft => draft.at == site.goal) is some(done) {
      found.push(Found { strokes: done.strokes, cost: done.cost, site })
    }

    to_beat = found.map(path => path.cost).min() else Int.max_value()
    longer.retain(draft => draft.at != site.goal and draft.least_cost(site) < to_beat)
    longer.truncate(beam_width)
    drafts = longer
  }

  found.min_by(path => path.cost) else panic("every draft can reach the goal")
}

// However the draft goes on, it will cost at least this much.
fn Draft.least_cost(self, site: Site) -> Int {
  @likeness.least_distance() + density_cost * max(@steps - site.wanted_steps, 0)
}

// Adds each way to draw one more stroke. It ends where the path can turn, or at the goal, so a
// draft always has an extension.
fn Draft.add_extensions(self, edit drafts: List<Draft>, site: Site, model: Model) {
  turns: List<Turn> = if @strokes.is_empty() { [:straight] } else { [:left, :right] }
  for turn in turns {
    heading = turn.from(@heading)
    var at = @at, length = 0, is_free = copy @is_free
    while is_free[at + site.offset(heading)] {
      at += site.offset(heading)
      length += 1
      is_free[at] = false
      var reachable = 0
      if at != site.goal {
        reachable = site.count_reachable(at, copy is_free) else break
        if not site.can_turn(at, heading, is_free) { continue }
      }

      stroke = Stroke { turn, length }
      likeness = @likeness.after(stroke, model.strokes)
      steps = @steps + length
      cost = forecast(likeness, steps, reachable, site, model)
      drafts.push(Draft {
        strokes: @strokes + [stroke],
        at,
        heading,
        steps,
        is_free,
        likeness,
        cost,
      })
    }
  }
}

fn Site.can_turn(self, at: Int, heading: Heading, is_free: [Bool]) -> Bool {
  [heading.left(), heading.right()].any(way => {
    next = at + @offset(way)
    if not is_free[next] { return false }
    var rest = copy is_free
    rest[next] = false
    next == @goal or @count_reachable(next, rest) is not none
  })
}

fn forecast(likeness: Likeness, steps: Int, reachable: Int, site: Site, model: Model) -> Int {
  steps_to_come = (site.wanted_steps - steps).clamp(0, reachable)
  unlikeness = if reachable == 0 {
    likeness.distance()
  } else {
    likeness.forecast(steps_to_come, model.strokes)
  }

  unlikeness
    + density_cost * (site.wanted_steps - steps - steps_to_come).abs()
    + column_cost * (site.before + site.after)
}
