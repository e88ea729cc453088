// Reads an SVG picture back as a viewer would show it.
import ./grid { Area, Point }
import ./outlines { Floor, Outline }

// North is up, and the floor's bounds start at (0, 0). The line is the squares whose middles it
// passes through, in order.
pub data Picture { floor: List<Point>, line: List<Point> }

// Where the two paths' corners are shown, in thousandths of a step. North is up.
pub data Paths { floor: List<Point>, border: List<Point> }

data Tag { name: Text, attributes: Map<Text, Text> }

// It takes a Text, since `stet test` would damage a Str to look for panics in this reader.
pub fn Paths.read(svg: Text) -> Paths {
  // With no groups or styles, a path's own attributes say where it is. Later ones are on top.
  tags = svg.split('<')
    .filter(text => not text.is_empty() and text[0] != '/')
    .map(text => Tag.read(text))
  expect tags.map(tag => tag.attributes.get("id") else tag.name)
    == ["svg", "title", "rect", "walls", "floor", "border"]
  [root, _, _, walls, floor, border] = tags else panic("they were just listed")
  expect not root.attributes.has("transform")

  // Strokes in neighboring squares mustn't merge, and nor may the line and the wall.
  expect border.get("fill") == "none" and border.get("stroke") != floor.get("fill")
  expect 0 < number(border.get("stroke-width")) < 1
  expect floor.get("stroke") == floor.get("fill") and walls.corners() == floor.corners()

  [x, y, width, height] = thousandths(root.get("viewBox")) else panic("it isn't a box")
  view = Area.between(Point { x, y: -y }, Point { x: x + width, y: -y - height })
  expect floor.corners().all(corner => view.has(corner))

  Paths { floor: floor.corners(), border: border.corners() }
}

// Takes the southwest corner of the square that's to be called (0, 0).
pub fn Paths.line_from(self, origin: Point) -> List<Point> {
  first_middle = Point { x: origin.x + 500, y: origin.y + 500 }
  outlines.walk_around(@border.map(corner => whole_steps(first_middle, corner)))
}

pub fn Picture.read(svg: Text) -> Picture {
  paths = Paths.read(svg)
  origin = outlines.bounds_of(paths.floor).low
  Picture {
    floor: paths.floor.map(corner => whole_steps(origin, corner)),
    line: paths.line_from(origin),
  }
}

fn Tag.read(text: Str) -> Tag {
  (inside, _) = text.cut('>')
  (name, some(rest)) = inside.cut(' ') else return Tag { name: inside, attributes: Map() }
  var attributes = Map<Text, Text>()
  for pair in rest.split('"').list().chunks(2) {
    if pair is [key, value] { attributes[key.trim_chars(ascii_set(" ="))] = value }
  }

  Tag { name, attributes }
}

fn Tag.get(self, key: Str) -> Str { @attributes.get(key) else panic("{@name} has no {key}") }

// Returns where a closed path's corners are shown, in thousandths of a step.
fn Tag.corners(self) -> List<Point> {
  transform = @attributes.get("transform") else "translate(0 0)"
  [dx, dy] = thousandths(between(transform, "translate(", ")")) else panic("it isn't a shift")
  thousandths(between(@get("d"), "M", "Z"))
    .chunks(2)
    .map(pair => Point { x: pair[0] + dx, y: -(pair[1] + dy) })
}

fn between(text: Str, prefix: Str, suffix: Str) -> Str {
  text.strip_prefix(prefix)?.strip_suffix(suffix) else panic("expected {prefix}…{suffix}: {text}")
}

fn number(text: Str) -> F64 { text.to_float() else panic("{text} isn't a number") }

fn thousandths(numbers: Str) -> List<Int> {
  numbers.replace(",", " ").words().map(word => {
    count = (1000 * number(word)).round().to_int() else panic("{word} is too large")
    expect F64(count) / 1000 == number(word)
    count
  })
}

fn whole_steps(from: Point, to: Point) -> Point {
  (x, y) = (to.x - from.x, to.y - from.y)
  expect x % 1000 == 0 and y % 1000 == 0
  Point { x: x / 1000, y: y / 1000 }
}

// The floor is the outline's, and the line is closed, stays on it and never touches itself.
pub fn Picture.expect_border_in(self, outline: Outline) {
  corners = outline.walls.map(wall => wall.start)
  first = @floor.find(corners[0]) else panic("the floor has no corner at {corners[0]}")
  expect @floor[first..] + @floor[..first] == corners

  floor = Floor.inside(@floor)
  expect @line.all(square => floor.has(square))
  expect Set.of(@line).size == @line.size
}
