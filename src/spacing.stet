// Fits whole hooks into a stretch of wall, with a connector before, between and after them.
import ./repeat { Steps }

// The squares along a wall from `start` to `end`, both included.
pub data Span { start: Int, end: Int }

pub fn Span.length(self) -> Int { @end - @start }

// Hooks along a wall, with a connector before, between and after them.
pub data Row { span: Span, connectors: List<Int> }

pub fn Row.hooks(self) -> Int { @connectors.size - 1 }

pub spec fn is_whole(row: Row, hook_width: Int) -> Bool {
  row.connectors.size >= 1
    and (row.connectors.size - 1) * hook_width + row.connectors.sum()
      == row.span.end - row.span.start
}

// The span is long enough for this many hooks, with their connectors as they were drawn.
pub spec fn holds(span: Span, hooks: Int, hook_width: Int, shortest: Int) -> Bool {
  hooks * hook_width + (hooks + 1) * shortest <= span.end - span.start
}

pub spec fn is_within_a_step(row: Row, other: Row) -> Bool {
  every a in row.connectors {
    every b in other.connectors { a - b <= 1 }
  }
}

pub spec fn is_inside(inner: Span, outer: Span) -> Bool {
  outer.start <= inner.start <= inner.end <= outer.end
}

pub spec fn are_in_order(spans: [Span]) -> Bool {
  every j in 0..spans.size {
    every i in 0..j { spans[i].end <= spans[j].start }
  }
}

pub spec fn rows_are_in_order(rows: [Row]) -> Bool {
  every j in 0..rows.size {
    every i in 0..j { rows[i].span.end <= rows[j].span.start }
  }
}

// The row can't stretch any further, since all of its connectors are longer than one of the wall's.
pub spec fn is_held_back(row: Row, rows: [Row]) -> Bool {
  any other in rows {
    any short in other.connectors {
      every length in row.connectors { length > short }
    }
  }
}

// Takes the clear spans of one wall, in order. There's only one, unless something comes too close
// to the wall. Each that has room for a hook gets a row, and the most crowded one sets the spacing.
pub fn fit_rows(spans: [Span], hook_width: Steps, shortest: Steps) -> List<Row> {
  // No hook is chopped off, and all the connectors on the wall differ by at most one step.
  claim every row in result { is_whole(row, hook_width) and row.connectors.size > 1 }
  claim every row in result {
    every other in result { is_within_a_step(row, other) }
  }

  // No connector is shorter than was drawn.
  claim every row in result {
    every length in row.connectors { length >= shortest }
  }

  // Every span gets all the hooks that fit, whatever the other spans are.
  claim every span in spans {
    if holds(span, 1, hook_width, shortest) {
      any row in result {
        is_inside(row.span, span) and not holds(span, row.connectors.size, hook_width, shortest)
      }
    }
  }

  // The longest span is filled from end to end, unless that would put connectors two steps apart.
  claim result.is_empty() or any row in result {
    any span in spans {
      is_inside(row.span, span)
        and (row.span == span or is_held_back(row, result))
        and every other in spans { other.end - other.start <= span.end - span.start }
    }
  }

  // A row never leaves its span, or runs into another row.
  claim every row in result {
    any span in spans { is_inside(row.span, span) }
  }

  claim if are_in_order(spans) { rows_are_in_order(result) }

  full_rows = fill_spans(spans, hook_width, shortest)
  longest = full_rows.find_max_by(row => row.span.length()) else return []
  tightest = full_rows.flat_map(row => row.connectors).min() else panic("every row has connectors")

  var rows = List<Row>()
  for index, full in full_rows {
    invariant rows.size == index
    invariant every i, row in rows {
      is_tightened(
        row,
        full_rows[i],
        if i == longest { tightest + 1 } else { tightest },
        hook_width,
      )
    }

    // Only the longest row stretches, so that the others take no more floor than they must.
    limit = if index == longest { tightest + 1 } else { tightest }

    // The rows at the wall's two ends have to reach its corners.
    rows.push(full.tightened(limit, hook_width, at_start: index == 0 or index < longest))
  }

  // The tightest connector is left as it was. If the longest row was shortened, it has none as
  // short.
  prove any row in rows { row.connectors.has(tightest) }
  prove rows[longest].span == full_rows[longest].span or is_held_back(rows[longest], rows)

  rows
}

// Fills each span that has room for a hook from end to end, as if it were alone on its wall.
fn fill_spans(spans: [Span], hook_width: Steps, shortest: Steps) -> List<Row> {
  claim every row in result { spans.has(row.span) and is_full(row, hook_width, shortest) }
  claim every span in spans {
    if holds(span, 1, hook_width, shortest) {
      any row in result { row.span == span }
    }
  }

  claim if are_in_order(spans) { rows_are_in_order(result) }

  var rows = List<Row>()
  for index, span in spans {
    invariant every row in rows {
      any i in 0..index { row.span == spans[i] }
    }

    row = Row { span, connectors: spread(span.length(), hook_width, shortest) }
    if row.hooks() > 0 { rows.push(row) }
  }

  rows
}

spec fn is_full(row: Row, hook_width: Int, shortest: Int) -> Bool {
  is_whole(row, hook_width)
    and is_within_a_step(row, row)
    and row.connectors.size > 1
    and not holds(row.span, row.connectors.size, hook_width, shortest)
    and every length in row.connectors { length >= shortest }
}

spec fn is_tightened(row: Row, full: Row, limit: Int, hook_width: Int) -> Bool {
  is_whole(row, hook_width)
    and is_inside(row.span, full.span)
    and row.connectors.size == full.connectors.size
    and (row.span == full.span or any length in full.connectors { length > limit })
    and every i, length in row.connectors { length == min(full.connectors[i], limit) }
}

// Shortens the connectors that are too long. The row keeps to one end of its span, and leaves the
// rest to the plain run at the other.
fn Row.tightened(self, limit: Steps, hook_width: Steps, at_start: Bool) -> Row {
  proved require is_whole(self, hook_width) and every length in @connectors { length >= 0 }
  claim is_tightened(result, self, limit, hook_width)

  connectors = @connectors.map(length => min(length, limit))
  length = @hooks() * hook_width + connectors.sum()
  start = if at_start { @span.start } else { @span.end - length }
  Row { span: Span { start, end: start + length }, connectors }
}

// Returns the connectors' lengths, so there's one more than there are hooks. If no hook fits, the
// only one is a plain run from end to end.
fn spread(span: Steps, hook_width: Steps, shortest: Steps) -> List<Int> {
  // Whole hooks and their connectors fill the span exactly.
  claim result.size >= 1 and (result.size - 1) * hook_width + result.sum() == span

  // The connectors differ by at most one step, and none beside a hook is shorter than was drawn.
  claim every a in result {
    every b in result { a - b <= 1 }
  }

  claim if result.size > 1 {
    every length in result { length >= shortest }
  }

  // One more hook wouldn't fit.
  claim result.size * hook_width + (result.size + 1) * shortest > span

  hooks = hooks_that_fit(span, hook_width, shortest)
  share(span - hooks * hook_width, hooks + 1)
}

fn hooks_that_fit(span: Steps, hook_width: Steps, connector: Steps) -> Int {
  if span < connector { 0 } else { (span - connector) / (hook_width + connector) }
}

// Splits a length into nearly equal parts, with the longer ones scattered evenly among the rest.
fn share(total: Int, count: Steps) -> List<Int> {
  require total >= 0
  claim result.size == count and result.sum() == total
  claim every part in result { total / count <= part <= total / count + 1 }

  (base, leftover) = (total / count, total % count)

  // Starting the carry halfway balances the two ends of the wall.
  var parts = List<Int>(), carry = count / 2
  for done in 0..count {
    invariant 0 <= carry < count and parts.sum() * count + carry == done * total + count / 2

    carry += leftover
    if carry >= count {
      carry -= count
      parts.push(base + 1)
    } else {
      parts.push(base)
    }
  }

  parts
}

test "an exact fit needs no stretching" { expect spread(16, 4, 1) == [1, 1, 1, 1] }

test "the leftover is scattered along the wall" {
  expect spread(33, 4, 1) == [1, 2, 1, 1, 1, 2, 1]
  expect spread(10, 4, 1) == [3, 3]
}

test "a span that's too short for a hook is one plain run" {
  expect spread(6, 4, 1) == [1, 1]
  expect spread(5, 4, 1) == [5]
  expect spread(1, 4, 3) == [1]
}

fn describe_rows(ends: [(Int, Int)]) -> List<Text> {
  spans = ends.map(((start, end)) => Span { start, end })
  fit_rows(spans, 4, 1).map(row => "{row.span.start} to {row.span.end}: {row.connectors}")
}

test "shorter spans on the same wall copy the longest one's spacing" {
  expect describe_rows([(0, 11), (13, 31), (33, 36), (38, 53)])
    == ["0 to 11: [1, 1, 1]", "13 to 31: [2, 1, 2, 1]", "42 to 53: [1, 1, 1]"]
}

test "a longer span gives up its stretched connectors, and a shorter one never its hook" {
  expect describe_rows([(0, 10), (12, 18)]) == ["0 to 8: [2, 2]", "12 to 18: [1, 1]"]
}
