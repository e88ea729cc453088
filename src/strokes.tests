fn distance(path: [Heading], model: [Heading]) -> Int {
  wanted = strokes_of(model)
  var likeness = Likeness.of_empty_path(wanted)
  for stroke in strokes_of(path) { likeness = likeness.after(stroke, wanted) }
  likeness.distance()
}

const step: List<Heading> = [:east, :north, :north, :east]

test "moves become strokes, and come back" {
  expect strokes_of(step).map(stroke => (stroke.turn, stroke.length))
    == [(:straight, 1), (:left, 2), (:right, 1)]
  expect moves_of(strokes_of(step)) == step
}

test "stretching a stroke costs less than adding, dropping or mirroring one" {
  expect distance(step, step) == 0
  expect distance([:east, :north, :east], step) == 1
  expect distance([:east, :north, :north], step) == 3
  expect distance([:east, :north, :north, :east, :south], step) == 3
  expect distance([:east, :north, :north, :west], step) == 6
}
