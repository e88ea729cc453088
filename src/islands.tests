// Takes each rectangle's outermost columns and rows. Gives each island's size and its edges.
fn summary(rectangles: [(Int, Int, Int, Int)]) -> List<(Int, Text)> {
  areas = rectangles.map(((west, south, east, north)) => {
    Area { low: Point { x: west, y: south }, high: Point { x: east, y: north } }
  })

  find(areas).map(island => {
    edges = island.edges.map(edge => "{edge.heading.name} {edge.length}")
    (island.count_squares(), edges.join(", "))
  })
}

test "rectangles that share part of an edge are one island" {
  expect summary([(-3, 0, 1, 1), (-3, 2, -2, 4)])
    == [(16, "east 5, north 2, west 3, north 3, west 2, south 5")]
}

test "rectangles that only meet at a corner are two islands" {
  expect summary([(0, 0, 1, 1), each((2, 2, 4, 3), (-3, 2, -1, 3))])
    == [(4, "east 2, north 2, west 2, south 2"), (6, "east 3, north 2, west 3, south 2")]
}
