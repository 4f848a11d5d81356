// How the needles move. Each is a small magnet on a pivot, which feels its neighbors, the passing
// magnet, and eight shallow notches in its bearing. The notches are much weaker than the neighbors.
// They keep a needle from coming to rest where it would be hard to read.
import ./slide { Magnet, tick_seconds, ticks_per_second }
import ./vector { Vector }

pub const settling_ticks = 5 * ticks_per_second

// A brake comes on for the last of the settling period, so that nothing stops with a jerk.
const braking_ticks = 40
const drag = 3.0

const responsiveness = 8.0
const notch_depth = 0.35
const magnet_strength = 4.0
const glass_height = 0.6

// Needles further apart than this hardly feel each other, so they're left out.
const reach = 2.3

// Where each needle points at one moment, as unit vectors in the order of the pivots.
pub type Frame = List<Vector>

// `offset` leads from the neighbor to the needle that feels it.
type Neighbor { index: Int, offset: Vector, falloff: Falloff }

// The parts of a magnet's field that depend only on how far away it is.
type Falloff { along_offset: F64, against_north: F64 }

type Needle { pivot: Vector, neighbors: List<Neighbor>, speed: F64 = 0.0 }

spec fn Needle.looks_within(self, count: Int) -> Bool {
  every neighbor in @neighbors { 0 <= neighbor.index < count }
}

// Every frame of a slide: the needles at rest, then one for each tick of the magnet's course, and
// then one for each tick of the settling period.
pub fn swing(pivots: [Vector], start: Frame, course: [Magnet]) -> List<Frame> {
  require start.size == pivots.size

  claim result.size == 1 + course.size + settling_ticks
  claim every frame in result { frame.size == pivots.size }
  claim identical(result[0], start)

  var needles = pivots.map(pivot => Needle { pivot, neighbors: neighbors_of(pivot, pivots) })
  var frames: List<Frame> = [copy start]
  ticks = course.size + settling_ticks
  for tick in 0..ticks {
    brake = F64(max(0, tick - (ticks - braking_ticks)))
    frames.push(step(edit needles, frames[tick], course.get(tick), drag + brake))
  }

  frames
}

// Where the needles point when the settling period ends.
pub fn settle(pivots: [Vector], start: Frame, course: [Magnet]) -> Frame {
  require start.size == pivots.size

  claim result.size == pivots.size

  swing(pivots, start, course)[course.size + settling_ticks]
}

fn neighbors_of(pivot: Vector, pivots: [Vector]) -> List<Neighbor> {
  claim every neighbor in result { 0 <= neighbor.index < pivots.size }

  var neighbors = List<Neighbor>()
  for index, other in pivots {
    offset = pivot - other
    if 0.0 < offset.length() < reach {
      neighbors.push(Neighbor { index, offset, falloff: falloff_at(offset, height: 0.0) })
    }
  }

  neighbors
}

fn step(edit needles: [Needle], frame: Frame, magnet: Magnet?, damping: F64) -> Frame {
  proved require frame.size == needles.size
  proved require every needle in needles { needle.looks_within(frame.size) }

  claim result.size == needles.size
  claim every needle in needles { needle.looks_within(frame.size) }

  var next = Frame()
  for i in 0..needles.size {
    edit needle = needles[i]
    torque = frame[i].cross(needle.field(frame, magnet)) + notch_torque(frame[i])
    needle.speed += (responsiveness * torque - damping * needle.speed) * tick_seconds
    next.push(frame[i].nudged(needle.speed * tick_seconds))
  }

  next
}

fn Needle.field(self, frame: Frame, magnet: Magnet?) -> Vector {
  proved require @looks_within(frame.size)

  var field = Vector {}
  for neighbor in @neighbors {
    field += dipole_field(frame[neighbor.index], neighbor.offset, neighbor.falloff)
  }

  some(passing) = magnet else return field
  offset = @pivot - passing.position
  field + dipole_field(passing.north, offset, falloff_at(offset, glass_height)) * magnet_strength
}

fn falloff_at(offset: Vector, height: F64) -> Falloff {
  square = offset.dot(offset) + height * height
  cube = square * square.sqrt()
  Falloff { along_offset: 3.0 / (square * cube), against_north: 1.0 / cube }
}

fn dipole_field(north: Vector, offset: Vector, falloff: Falloff) -> Vector {
  offset * (north.dot(offset) * falloff.along_offset) - north * falloff.against_north
}

// Doubling the angle three times gives the sine of eight times it, which has a notch for each
// direction.
fn notch_torque(heading: Vector) -> F64 { -notch_depth * doubled(doubled(doubled(heading))).y }

fn doubled(heading: Vector) -> Vector {
  Vector { x: heading.x * heading.x - heading.y * heading.y, y: 2.0 * heading.x * heading.y }
}
