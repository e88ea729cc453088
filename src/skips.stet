// Runs straight past the doorways and pilasters that the outline says to skip. It works in the
// outline's own unit, whether that's steps or ticks.
import ./grid { Area }
import ./room { Leg, Walk, Wall }

pub table Problem  | message: Str {
  no_returns       | "it has to lie between equally long returns, with walls beyond them that head its way"
  neighbor_skipped | "one of its returns, or a wall just beyond them, is skipped too"
  shares_return    | "a wall just beyond its returns is a return of another skipped wall"
  meets_wall       | "the straight wall would run into another"
  in_the_way       | "it juts out so far that the chalk line would run into it, or come within the margin"
}

pub data Refusal { line_number: Int, problem: Problem }

pub Refusal is Shown {
  fn text(self) -> Text {
    "line {@line_number}: can't skip this wall: {@problem.message}"
  }
}

// A skipped wall that juts into the room. It's still there, so it may be in the border's way.
data Pilaster { line_number: Int, footprint: Area }

// The outline once every skip that its shape allows has been carried out.
pub type Straightened {
  pub readonly walk: Walk,
  refusal: Refusal?,          // the lowest of the other skips
  pilasters: List<Pilaster>,  // those that the walk runs past
}

// A skipped wall, and the two on each side of it.
data Skip { before: Wall, first_return: Wall, wall: Wall, last_return: Wall, after: Wall }

pub fn straighten(measured: Walk) -> Straightened {
  var skips = find_skips(measured.walls), refusals = List<Refusal>()
  refuse(edit skips, edit refusals, :no_returns, skip => not skip.has_returns())
  refuse(edit skips, edit refusals, :neighbor_skipped, skip => skip.has_skipped_neighbor())

  returns = Set.of(skips.flat_map(skip => skip.returns()).map(wall => wall.line_number))
  refuse(edit skips, edit refusals, :shares_return, skip => {
    returns.has(skip.before.line_number) or returns.has(skip.after.line_number)
  })

  // An opening is always part of its own straight wall.
  straight = run_past(measured.walls, skips).map(wall => wall.area())
  var blocked = skips.filter(skip => skip.walls_in_opening(straight) > 1)

  // The walls of a skip that's refused stay where they are, which may be in another's opening.
  while not blocked.is_empty() {
    refuse(edit skips, edit refusals, :meets_wall, skip => blocked.has(skip))
    restored = blocked.flat_map(skip => skip.passed_walls()).map(wall => wall.area())
    blocked = skips.filter(skip => skip.walls_in_opening(restored) > 0)
  }

  Straightened {
    walk: walk_past(measured, skips),
    refusal: refusals.min_by(refusal => refusal.line_number),
    pilasters: skips.filter_map(skip => skip.pilaster()),
  }
}

fn refuse(
  edit skips: List<Skip>,
  edit refusals: List<Refusal>,
  problem: Problem,
  has_problem: fn(Skip) -> Bool,
) {
  for skip in skips {
    if has_problem(skip) {
      refusals.push(Refusal { line_number: skip.wall.line_number, problem })
    }
  }

  skips.retain(skip => not has_problem(skip))
}

// Returns the lowest skip that can't be carried out, for its shape or for being in the border's
// way. `find_in_the_way` takes pilasters' footprints, and returns the position of the first that
// is.
pub fn Straightened.lowest_refusal(self, find_in_the_way: fn([Area]) -> Int?) -> Refusal? {
  var pilasters = @pilasters.sorted_by(pilaster => pilaster.line_number)
  if @refusal is some(refused) {
    pilasters.retain(pilaster => pilaster.line_number < refused.line_number)
  }

  index = find_in_the_way(pilasters.map(pilaster => pilaster.footprint)) else return @refusal
  Refusal { line_number: pilasters[index].line_number, problem: :in_the_way }
}

fn find_skips(walls: [Wall]) -> List<Skip> {
  var skips = List<Skip>()
  for index, wall in walls {
    if not wall.is_skipped { continue }

    skips.push(Skip {
      before: walls[(index - 2).floor_mod(walls.size)],
      first_return: walls[(index - 1).floor_mod(walls.size)],
      wall,
      last_return: walls[(index + 1) % walls.size],
      after: walls[(index + 2) % walls.size],
    })
  }

  skips
}

fn Skip.has_returns(self) -> Bool {
  @first_return.length == @last_return.length
    and @first_return.heading == @last_return.heading.opposite()
    and @before.heading == @wall.heading
    and @after.heading == @wall.heading
}

fn Skip.has_skipped_neighbor(self) -> Bool {
  [@before, @first_return, @last_return, @after].any(wall => wall.is_skipped)
}

fn Skip.returns(self) -> List<Wall> { [@first_return, @last_return] }

fn Skip.passed_walls(self) -> List<Wall> { [@first_return, @wall, @last_return] }

// Returns none for a doorway or another recess. The skip has to have its returns.
fn Skip.pilaster(self) -> Pilaster? {
  if @wall.first_corner == :inside { return none }

  footprint = Area.between(@first_return.start, @last_return.start)
  Pilaster { line_number: @wall.line_number, footprint }
}

// Counts the walls that touch or cross the straight way from one return to the other.
fn Skip.walls_in_opening(self, walls: [Area]) -> Int {
  opening = Area.between(@before.end(), @after.start)
  walls.count(wall => wall.overlaps(opening))
}

fn walk_past(measured: Walk, skips: [Skip]) -> Walk {
  if skips.is_empty() { return measured }

  walls = run_past(measured.walls, skips)
  legs = walls.map(wall => Leg {
    line_number: wall.line_number,
    heading: wall.heading,
    length: wall.length,
  })

  Walk(walls[0].start, legs, measured.is_clockwise) catch _ {
    panic("a skip whose straight wall meets another was refused")
  }
}

fn run_past(walls: [Wall], skips: [Skip]) -> List<Wall> {
  passed = Set.of(skips.flat_map(skip => skip.passed_walls()).map(wall => wall.line_number))
  var straight = List<Wall>()
  for wall in walls {
    if passed.has(wall.line_number) { continue }

    if edit straight.last() is some(last) and last.heading == wall.heading {
      last = joined(last, wall)
    } else {
      straight.push(wall)
    }
  }

  if straight.last()?.heading == straight[0].heading {
    last = straight.remove(straight.size - 1)
    straight[0] = joined(last, straight[0])
  }

  straight
}

// Returns the wall from the start of one to the end of another that's in line with it.
fn joined(first: Wall, last: Wall) -> Wall {
  Wall {
    ..first,
    line_number: min(first.line_number, last.line_number),
    length: last.end().distance_toward(first.heading) - first.start.distance_toward(first.heading),
    last_corner: last.last_corner,
  }
}
