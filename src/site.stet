// Turns an outline into the room that the border is laid out in, or refuses it.
import ./chalk
import ./clearance
import ./grid { Area }
import ./measure { Scale }
import ./room { Room, Wall, WallInSteps, WallInTicks }
import ./room_reader { Unit }
import ./skips
import ./squares { LaidGrid }

// A chalk line among its walls. Both are measured from the same point on the grid.
pub type Site {
  pub readonly room: Room,                // the chalk line, whose walls are its sides
  pub readonly walls: List<WallInTicks>,  // the measured walls
  pub readonly scale: Scale,
}

// `tape` is none if the outline is in steps. A room is refused first for its outline, then for its
// lowest skip, and last for being too narrow.
pub fn Site.new(outline: Str, tape: Scale?) -> Site {
  unit: Unit = if tape is some(scale) { :ticks(scale.step) } else { :steps }
  measured = room_reader.parse(outline, unit)

  straight = skips.straighten(measured)
  laid_grid = tape.map(scale => LaidGrid(straight.walk.walls, scale))
  refusal = straight.lowest_refusal(footprints => find_in_the_way(footprints, laid_grid))
  if refusal is some(lowest) { fail lowest }

  if laid_grid is some(laid) {
    room = chalk.chalk_line(laid, measured.is_clockwise)
    return Site { room, walls: laid.align_walls(measured.walls), scale: laid.scale }
  }

  // The straight walls of a room that's given in steps are their own chalk line.
  scale = Scale { step: measure.ticks_per_unit, margin: 0 }
  Site { room: Room.of(straight.walk), walls: in_ticks(measured.walls, scale), scale }
}

// Takes pilasters in the outline's unit, and returns the position of the first that's on a kept
// square, or within the margin of one.
fn find_in_the_way(footprints: [Area], laid_grid: LaidGrid?) -> Int? {
  // A room that's given in steps has no gap, so every pilaster is in the way.
  laid = laid_grid else return if footprints.is_empty() { none } else { 0 }
  clearance.find_too_near(laid.kept, footprints.map(area => laid.align_area(area)), laid.scale)
}

fn in_ticks(walls: [WallInSteps], scale: Scale) -> List<WallInTicks> {
  walls.map(wall => Wall {
    ..wall,
    start: wall.start.scaled(scale.step),
    length: wall.length * scale.step,
  })
}
