// Finds which needles hold one another head to tail, so that chains and whirls can be drawn.
import ./vector { Vector }

const longest_link = 1.35

// Both needles of a link point within about 53 degrees of the line between them.
const least_alignment = 0.6

// The neighbor that comes after a needle in its chain, if there is one.
pub fn next_in_chain(pivots: [Vector], headings: [Vector], index: Int) -> Int? {
  var best: Int? = none, best_alignment = least_alignment
  for other, pivot in pivots {
    offset = pivot - pivots[index]
    if other == index or offset.length() > longest_link { continue }

    alignment = min(headings[index].dot(offset.unit()), headings[other].dot(offset.unit()))
    if alignment > best_alignment {
      best = other
      best_alignment = alignment
    }
  }

  best
}

test "a chain runs from head to tail, and breaks where two heads meet" {
  pivots = List.filled_by(4, i => Vector { x: F64(i) })
  headings = [90.0, 60.0, 270.0, 270.0].map(Vector.toward)
  expect List.filled_by(4, i => next_in_chain(pivots, headings, i)) == [1, none, none, 2]
}
