fn draw(corners: [(Int, Int)]) -> ClosedLine? {
  var pen = Pen(Point { x: 0, y: 0 })
  for (x, y) in corners { pen.line_to(Point { x, y }) }
  pen.finish()
}

test "a rectangle is a closed line with four turns" {
  line = draw([(1, 0), (3, 0), (3, 2), (0, 2), (0, 0)]) else panic("it was refused")
  expect line.points.size == 10
  expect line.turns().map(point => (point.x, point.y)) == [(0, 0), (3, 0), (3, 2), (0, 2)]
}

test "a line is refused if it's open, doubles back or touches itself" {
  expect draw([]) is none
  expect draw([(3, 0), (3, 2), (0, 2), (0, 1)]) is none
  expect draw([(1, 0), (0, 0)]) is none
  expect draw([(1, 0), (1, 2), (2, 2), (2, 1), (0, 1), (0, 0)]) is none
}
