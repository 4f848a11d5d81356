// How a needle is read, and how readings are scored.
import json { Json }
import ./vector { Vector }

const diagonal = 0.7071067811865476

pub table Direction | x: F64    | y: F64 {
  north             | 0.0       | -1.0
  northeast         | diagonal  | -diagonal
  east              | 1.0       | 0.0
  southeast         | diagonal  | diagonal
  south             | 0.0       | 1.0
  southwest         | -diagonal | diagonal
  west              | -1.0      | 0.0
  northwest         | -diagonal | -diagonal
}

pub fn Direction.heading(self) -> Vector { Vector { x: @x, y: @y } }

// Reads a needle as the direction that it's closest to. One that's exactly between two is read as
// the first of them, going clockwise from north, so there's always exactly one answer.
pub fn reading(needle: Vector) -> Direction {
  claim every other: Direction { not (closeness(needle, other) > closeness(needle, result)) }
  claim every other: Direction {
    if closeness(needle, other) == closeness(needle, result) { Int(result) <= Int(other) }
  }

  var best = Direction.north
  for direction in Direction.all {
    if closeness(needle, direction) > closeness(needle, best) { best = direction }
  }

  best
}

// A needle that points just as it's pictured is a match, however closeness is measured.
claim every direction: Direction { reading(direction.heading()) == direction }

// The cosine of the angle between a needle and a direction.
fn closeness(needle: Vector, direction: Direction) -> F64 { needle.dot(direction.heading()) }

pub data Score { matches: Int, total: Int } where 0 <= matches <= total
pub Score is Json

pub fn Score.is_perfect(self) -> Bool { @matches == @total }

// Counts the needles that read as the picture has them. A near miss counts for nothing.
pub fn score(readings: [Direction], picture: [Direction]) -> Score {
  require readings.size == picture.size

  claim result.total == picture.size
  claim result.matches == range_list(0, picture.size).count(i => readings[i] == picture[i])

  // Nobody wins with a needle out of place, and nobody who has them all in place is refused.
  claim result.is_perfect() == (readings == picture)

  var matches = 0
  for i, wanted in picture {
    if readings[i] == wanted { matches += 1 }
  }

  Score { matches, total: picture.size }
}
