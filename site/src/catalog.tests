import ./compass { reading }
import ./needles { settle }

test "no two levels share a title" {
  expect Set.of(levels.map(level => level.title)).size == levels.size
}

test "each picture is of needles that have really stopped, and are easy to read" {
  puzzle = levels[each(0..levels.size)].puzzle()
  end = puzzle.board.after(puzzle.recording)
  expect settle(puzzle.board.pivots, end, []).map(reading) == puzzle.picture
  expect end.all(needle => needle.dot(reading(needle).heading()) > 19.1.to_radians().cos())
}

test "each level needs every one of its recorded slides" {
  puzzle = levels[each(0..levels.size)].puzzle()
  for skipped in puzzle.recording {
    others = puzzle.recording.filter(slide => slide != skipped)
    expect puzzle.board.after(others).map(reading) != puzzle.picture
  }
}
