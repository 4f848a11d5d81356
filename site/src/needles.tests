import ./compass { Direction, reading }

fn row(count: Size) -> List<Vector> { List.filled_by(count, i => Vector { x: F64(i) }) }

fn settled(pivots: [Vector], bearings: [F64], course: [Magnet] = []) -> List<Direction> {
  settle(pivots, bearings.map(Vector.toward), course).map(reading)
}

test "needles in a row pull each other into a chain, head to tail" {
  expect settled(row(3), [40.0, 130.0, 60.0]) == [:east, :east, :east]
}

test "needles in a square hold each other in a whirl" {
  corners = [Vector {}, Vector { x: 1.0 }, Vector { x: 1.0, y: 1.0 }, Vector { y: 1.0 }]
  expect settled(corners, [10.0, 100.0, 190.0, 280.0])
    == [:northeast, :southeast, :southwest, :northwest]
}

test "a needle by itself falls into the nearest notch" {
  expect settle(row(1), [Vector.toward(30.0)], [])[0].bearing().is_near(45.0, 0.1)
}

test "a needle lines up with a magnet that points at it, and against one that's beside it" {
  east = Direction.east.heading()
  behind = List.filled(180, Magnet { position: Vector { x: -1.0 }, north: east })
  beside = List.filled(180, Magnet { position: Vector { y: 1.0 }, north: east })
  expect settled(row(1), [0.0], behind) == [:east]
  expect settled(row(1), [0.0], beside) == [:west]
}

test "flips spread from neighbor to neighbor, with no magnet there" {
  // Side by side, the needles are held only weakly, and two that are turned topple the rest.
  side_by_side = List.filled_by(8, i => Vector.toward(F64(i * 180)))
  expect settle(row(8), side_by_side, []).map(reading) == side_by_side.map(reading)

  var start = copy side_by_side
  start[0] = Direction.east.heading()
  start[1] = Direction.east.heading()
  frames = swing(row(8), start, [])
  flips = [3, 5, 7].map(i => frames.find_where(frame => reading(frame[i]) == :east) else -1)
  expect 0 < flips[0] < flips[1] < flips[2]
}
