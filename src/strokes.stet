// Measures how alike two paths look, by the edits that turn one's strokes into the other's. Strokes
// are known by their turns and not their headings, so a path looks the same when it's rotated.
import ./grid { Heading }

pub type Turn = straight | left | right

// A turn, and the straight line that follows it.
pub data Stroke { turn: Turn, length: Int }

// Adding or dropping a stroke costs this much, besides its length.
const turn_cost = 2

pub fn Turn.from(self, heading: Heading) -> Heading {
  match self {
    :straight => heading
    :left => heading.left()
    :right => heading.right()
  }
}

// The path arrives heading east.
pub fn strokes_of(moves: [Heading]) -> List<Stroke> {
  var strokes = List<Stroke>(), heading = Heading.east
  for run in moves.chunks_by(move => move) {
    turn = Turn.all.first_where(turn => turn.from(heading) == run[0]) else panic("it doubles back")
    strokes.push(Stroke { turn, length: run.size })
    heading = run[0]
  }

  strokes
}

pub fn moves_of(strokes: [Stroke]) -> List<Heading> {
  var moves = List<Heading>(), heading = Heading.east
  for stroke in strokes {
    heading = stroke.turn.from(heading)
    moves.grow_by(stroke.length, heading)
  }

  moves
}

// Compares a path with a model while the path grows. `costs[n]` is the edit distance between the
// path so far and the model's first n strokes.
pub data Likeness { costs: List<Int> }

pub fn Likeness.of_empty_path(model: [Stroke]) -> Likeness {
  var costs: List<Int> = [0]
  for index, stroke in model { costs.push(costs[index] + stroke.cost()) }
  Likeness { costs }
}

pub fn Likeness.after(self, drawn: Stroke, model: [Stroke]) -> Likeness {
  var costs = List.filled(@costs.size, @costs[0] + drawn.cost())
  for index, wanted in model {
    var best = min(@costs[index + 1] + drawn.cost(), costs[index] + wanted.cost())
    if drawn.turn == wanted.turn {
      best = min(best, @costs[index] + (drawn.length - wanted.length).abs())
    }

    costs[index + 1] = best
  }

  Likeness { costs }
}

pub fn Likeness.distance(self) -> Int { @costs[@costs.size - 1] }

// However the path goes on, the distance will be at least this.
pub fn Likeness.least_distance(self) -> Int {
  @costs.min() else panic("there's always a first cost")
}

// Guesses what the distance will be once the path has gone this many more steps.
pub fn Likeness.forecast(self, steps: Int, model: [Stroke]) -> Int {
  var best = @distance() + steps, rest = 0
  for index, stroke in reverse model {
    rest += stroke.length
    best = min(best, @costs[index] + (rest - steps).abs())
  }

  best
}

fn Stroke.cost(self) -> Int { turn_cost + @length }
