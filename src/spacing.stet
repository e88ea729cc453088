// Fits whole hooks into a stretch of wall, with a connector before, between and after them.
import ./repeat { Steps }

// The squares along a wall from `start` to `end`, both included.
pub data Span { start: Int, end: Int }

pub fn Span.length(self) -> Int { @end - @start }

// Hooks along a wall, with a connector before, between and after them.
pub data Row { span: Span, connectors: List<Int> }

pub fn Row.hooks(self) -> Int { @connectors.size - 1 }

pub spec fn is_whole(row: Row, hook_width: Int) -> Bool {
  row.connectors.size >= 1
    and (row.connectors.size - 1) * hook_width + row.connectors.sum()
      == row.span.end - row.span.start
}

// The span is long enough for this many hooks, with their connectors as they were drawn.
pub spec fn holds(span: Span, hooks: Int, hook_width: Int, shortest: Int) -> Bool {
  hooks * hook_width + (hooks + 1) * shortest <= span.end - span.start
}

pub spec fn is_full(row: Row, hook_width: Int, shortest: Int) -> Bool {
  count = row.connectors.size
  count * hook_width + (count + 1) * shortest > row.span.end - row.span.start
}

pub spec fn is_within_a_step(row: Row, other: Row) -> Bool {
  every a in row.connectors {
    every b in other.connectors { a - b <= 1 }
  }
}

pub spec fn is_inside(inner: Span, outer: Span) -> Bool {
  outer.start <= inner.start <= inner.end <= outer.end
}

pub spec fn are_in_order(spans: [Span]) -> Bool {
  every j in 0..spans.size {
    every i in 0..j { spans[i].end <= spans[j].start }
  }
}

pub spec fn rows_are_in_order(rows: [Row]) -> Bool {
  every j in 0..rows.size {
    every i in 0..j { rows[i].span.end <= rows[j].span.start }
  }
}

// The span has a row of hooks, and what that leaves over is too short for one more.
spec fn is_lined(span: Span, rows: [Row], hook_width: Int, connector: Int) -> Bool {
  any row in rows {
    is_inside(row.span, span)
      and row.connectors.size > 1
      and (span.end - span.start) - (row.span.end - row.span.start) < hook_width + connector
  }
}

// Takes the clear spans of one wall, in order. There's only one, unless something comes too close
// to the wall. The longest is filled from end to end, and the others copy its spacing.
pub fn fit_rows(spans: [Span], hook_width: Steps, shortest: Steps) -> List<Row> {
  // No hook is chopped off, and all the connectors on the wall differ by at most one step.
  claim every row in result { is_whole(row, hook_width) }
  claim every row in result {
    every other in result { is_within_a_step(row, other) }
  }

  // No connector beside a hook is shorter than was drawn.
  claim every row in result {
    if row.connectors.size > 1 {
      every length in row.connectors { length >= shortest }
    }
  }

  // Every span gets all the hooks that fit, whatever the other spans are.
  claim every span in spans {
    if holds(span, 1, hook_width, shortest) {
      any row in result {
        is_inside(row.span, span) and not holds(span, row.connectors.size, hook_width, shortest)
      }
    }
  }

  // A longest span has a row from end to end, with all the hooks that fit.
  claim spans.is_empty() or any row in result {
    spans.has(row.span)
      and is_full(row, hook_width, shortest)
      and every span in spans { span.end - span.start <= row.span.end - row.span.start }
  }

  // A row never leaves its span, or runs into another row.
  claim every row in result {
    any span in spans { is_inside(row.span, span) }
  }

  claim if are_in_order(spans) { rows_are_in_order(result) }

  // Every span gets all the hooks that fit with the wall's shortest connector.
  claim every span in spans {
    every row in result {
      every length in row.connectors {
        span.end - span.start < hook_width + 2 * length
          or is_lined(span, result, hook_width, length)
      }
    }
  }

  // However far that was stretched, no span is left with bare room for two hooks as drawn.
  claim every span in spans {
    span.end - span.start < 2 * hook_width + 3 * shortest
      or is_lined(span, result, hook_width, hook_width + 3 * shortest)
  }

  longest = spans.find_max_by(span => span.length()) else return []
  connectors = spread(spans[longest].length(), hook_width, shortest)
  connector = connectors.min() else panic("a span has at least one connector")

  // The leftover is less than a repeat, and at least two connectors share it.
  prove connector * connectors.size <= connectors.sum()
  prove if connectors.size > 1 { 2 * connector < hook_width + 3 * shortest }

  var rows = List<Row>()
  for index, span in spans {
    invariant every row in rows {
      any i in 0..index { is_inside(row.span, spans[i]) }
    }

    invariant every i in 0..index {
      spans[i].end - spans[i].start < hook_width + 2 * connector
        or is_lined(spans[i], rows, hook_width, connector)
    }

    invariant if index > longest { rows.has(Row { span: spans[longest], connectors }) }

    invariant every row in rows {
      every length in row.connectors { connector <= length <= connector + 1 }
    }

    if index == longest {
      rows.push(Row { span, connectors })
    } else if matching_row(span, hook_width, connector, at_start: index < longest) is some(row) {
      rows.push(row)
    }
  }

  rows
}

// The row keeps to one end of the span, and leaves the rest to the plain run at the other.
fn matching_row(span: Span, hook_width: Steps, connector: Steps, at_start: Bool) -> Row? {
  claim if result is some(row) {
    is_whole(row, hook_width) and every length in row.connectors { length == connector }
  }

  claim (result is none) == (span.length() < hook_width + 2 * connector)
  claim if result is some(row) {
    is_inside(row.span, span)
      and row.connectors.size > 1
      and span.length() - row.span.length() < hook_width + connector
  }

  hooks = hooks_that_fit(span.length(), hook_width, connector)
  if hooks == 0 { return none }

  length = hooks * (hook_width + connector) + connector
  start = if at_start { span.start } else { span.end - length }
  Row { span: Span { start, end: start + length }, connectors: List.filled(hooks + 1, connector) }
}

// Returns the connectors' lengths, so there's one more than there are hooks. If no hook fits, the
// only one is a plain run from end to end.
fn spread(span: Steps, hook_width: Steps, shortest: Steps) -> List<Int> {
  // Whole hooks and their connectors fill the span exactly.
  claim result.size >= 1 and (result.size - 1) * hook_width + result.sum() == span

  // The connectors differ by at most one step, and none beside a hook is shorter than was drawn.
  claim every a in result {
    every b in result { a - b <= 1 }
  }

  claim if result.size > 1 {
    every length in result { length >= shortest }
  }

  // One more hook wouldn't fit.
  claim result.size * hook_width + (result.size + 1) * shortest > span

  hooks = hooks_that_fit(span, hook_width, shortest)
  share(span - hooks * hook_width, hooks + 1)
}

fn hooks_that_fit(span: Steps, hook_width: Steps, connector: Steps) -> Int {
  if span < connector { 0 } else { (span - connector) / (hook_width + connector) }
}

// Splits a length into nearly equal parts, with the longer ones scattered evenly among the rest.
fn share(total: Int, count: Steps) -> List<Int> {
  require total >= 0
  claim result.size == count and result.sum() == total
  claim every part in result { total / count <= part <= total / count + 1 }

  (base, leftover) = (total / count, total % count)

  // Starting the carry halfway balances the two ends of the wall.
  var parts = List<Int>(), carry = count / 2
  for done in 0..count {
    invariant 0 <= carry < count and parts.sum() * count + carry == done * total + count / 2

    carry += leftover
    if carry >= count {
      carry -= count
      parts.push(base + 1)
    } else {
      parts.push(base)
    }
  }

  parts
}

test "an exact fit needs no stretching" { expect spread(16, 4, 1) == [1, 1, 1, 1] }

test "the leftover is scattered along the wall" {
  expect spread(33, 4, 1) == [1, 2, 1, 1, 1, 2, 1]
  expect spread(10, 4, 1) == [3, 3]
}

test "a span that's too short for a hook is one plain run" {
  expect spread(6, 4, 1) == [1, 1]
  expect spread(5, 4, 1) == [5]
  expect spread(1, 4, 3) == [1]
}

test "shorter spans on the same wall copy the longest one's spacing" {
  spans = [(0, 11), (13, 31), (33, 36), (38, 53)].map(((start, end)) => Span { start, end })
  expect fit_rows(spans, 4, 1).map(row => "{row.span.start} to {row.span.end}: {row.connectors}")
    == ["0 to 11: [1, 1, 1]", "13 to 31: [2, 1, 2, 1]", "42 to 53: [1, 1, 1]"]
}
