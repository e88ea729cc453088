// Fits whole hooks into a stretch of wall, with a connector before, between and after them.
import ./repeat { Steps }

// Returns the connectors' lengths, so there's one more than there are hooks. If no hook fits, the
// only one is a plain run from end to end.
pub fn spread(span: Steps, hook_width: Steps, shortest: Steps) -> List<Int> {
  // Whole hooks and their connectors fill the span exactly.
  claim result.size >= 1 and (result.size - 1) * hook_width + result.sum() == span

  // The connectors differ by at most one step, and none beside a hook is shorter than was drawn.
  claim every a in result {
    every b in result { a - b <= 1 }
  }

  claim if result.size > 1 {
    every length in result { length >= shortest }
  }

  // One more hook wouldn't fit.
  claim result.size * hook_width + (result.size + 1) * shortest > span

  hooks = hooks_that_fit(span, hook_width, shortest)
  share(span - hooks * hook_width, hooks + 1)
}

pub fn hooks_that_fit(span: Steps, hook_width: Steps, connector: Steps) -> Int {
  if span < connector { 0 } else { (span - connector) / (hook_width + connector) }
}

// Splits a length into nearly equal parts, with the longer ones scattered evenly among the rest.
fn share(total: Int, count: Steps) -> List<Int> {
  require total >= 0
  claim result.size == count and result.sum() == total
  claim every part in result { total / count <= part <= total / count + 1 }

  (base, leftover) = (total / count, total % count)

  // Starting the carry halfway balances the two ends of the wall.
  var parts = List<Int>(), carry = count / 2
  for done in 0..count {
    invariant 0 <= carry < count and parts.sum() * count + carry == done * total + count / 2

    carry += leftover
    if carry >= count {
      carry -= count
      parts.push(base + 1)
    } else {
      parts.push(base)
    }
  }

  parts
}

test "an exact fit needs no stretching" { expect spread(16, 4, 1) == [1, 1, 1, 1] }

test "the leftover is scattered along the wall" {
  expect spread(33, 4, 1) == [1, 2, 1, 1, 1, 2, 1]
  expect spread(10, 4, 1) == [3, 3]
}

test "a span that's too short for a hook is one plain run" {
  expect spread(6, 4, 1) == [1, 1]
  expect spread(5, 4, 1) == [5]
  expect spread(1, 4, 3) == [1]
}
