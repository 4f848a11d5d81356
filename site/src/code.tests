import ./catalog { puzzles }

test "a puzzle survives its code" {
  puzzle = puzzles[each(0, 6, 11)]
  expect decode(encode(puzzle)) == puzzle
}

test "a code with no table, no slides, too many or an impossible one is refused" {
  expect decode(
    each("", "rings", "rings-", "moon-1", "rings-1008", "rings--1", "rings-1-2-3-4", "rings-x")
  ) is none
}

test "any slides leave whole needles, and a puzzle that survives its code" (
  layout: Layout,
  recording: Recording,
) {
  board = Board(layout)

  // A needle that had become NaN would quietly be read as north.
  expect board.after(recording).all(needle => needle.length().is_near(1.0, 1e-9))
  if Puzzle.record(board, recording) is some(puzzle) { expect decode(encode(puzzle)) == puzzle }
}
