// Finds which needles hold one another head to tail, so that chains and whirls can be drawn.
import ./vector { Vector }

const longest_link = 1.35

// Both needles of a link point within about 53 degrees of the line between them.
const least_alignment = 0.6

// The neighbor that comes after a needle in its chain, if there is one.
pub fn next_in_chain(pivots: [Vector], headings: [Vector], index: Int) -> Int? {
  var best: Int? = none, best_alignment = least_alignment
  for other, pivot in pivots {
    offset = pivot - pivots[index]
    if other == index or offset.length() > longest_link { continue }

    alignment = min(headings[index].dot(offset.unit()), headings[other].dot(offset.unit()))
    if alignment > best_alignment {
      best = other
      best_alignment = alignment
    }
  }

  best
}

test "a chain runs from head to tail, and breaks where two heads meet" {
  pivots = List.filled_by(4, i => Vector { x: F64(i) })
  headings = [90.0, 60.0, 270.0, 270.0].map(Vector.toward)
  expect List.filled_by(4, i => next_in_chain(pivots, headings, i)) == [1, none, none, 2]
}

test "a link needs both needles near, and within 53 degrees of the line between them" {
  (gap, from, to, is_linked) = each(
    (1.3, 40.0, 140.0, true),
    (1.4, 90.0, 90.0, false),
    (1.0, 35.0, 90.0, false),
    (1.0, 90.0, 145.0, false),
  )
  next = next_in_chain([Vector {}, Vector { x: gap }], [from, to].map(Vector.toward), 0)
  expect (next == 1) == is_linked
}

test "of two neighbors, the chain takes the one that's better lined up" {
  pivots = [Vector {}, Vector { x: 1.0 }, Vector { y: 1.0 }]
  expect next_in_chain(pivots, [130.0, 90.0, 180.0].map(Vector.toward), 0) == 1
  expect next_in_chain(pivots, [140.0, 90.0, 180.0].map(Vector.toward), 0) == 2
}
