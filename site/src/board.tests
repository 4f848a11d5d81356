import ./compass { reading }
import ./slide { Pace, gate_position, rail_radius }

test "a table has dozens of needles, each with room to turn" {
  board = Board(each(Layout.all))
  expect 36 <= board.pivots.size <= 72
  for pivot in board.pivots {
    expect board.pivots.count(other => pivot.distance(other) < 0.9) == 1
  }
}

test "left alone, a table's needles stay as they begin" {
  board = Board(each(Layout.all))
  later = settle(board.pivots, board.opening, [])
  expect later.map(reading) == board.opening.map(reading)
  for i, heading in later { expect heading.distance(board.opening[i]) < 0.02 }
}

test "every slide glides from its gate until it meets the rail, with no jump or halt" {
  longest_step = 0.1
  studs = studs_of(each(Layout.all))
  pace = each(Pace.all)
  for gate in 1..=12 {
    for aim in -10..=10 {
      path = Slide { gate, aim, pace }.path(studs)
      expect path.size > 60

      var reached = gate_position(gate)
      for next in path {
        expect 0.0 < next.distance(reached) < longest_step and next.length() <= rail_radius
        reached = next
      }

      expect reached.length() > rail_radius - longest_step
    }
  }
}

test "slides rearrange the needles without stretching them" {
  board = Board(each(Layout.all))
  frame = board.after([Slide { gate: 9 }, Slide { gate: 2, aim: 3, spin: :counterclockwise }])
  expect frame.all(heading => heading.length().is_near(1.0, 1e-9))
  expect frame.map(reading) != board.opening.map(reading)
}

test "a magnet that grazes a stud glides on to the rail" {
  path = Slide { gate: 10, aim: 2, pace: :brisk }.path(studs_of(:shoal))
  expect path[path.size - 1].length() > 5.2
}
