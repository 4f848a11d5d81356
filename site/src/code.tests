import ./catalog { puzzles }

test "a puzzle survives its code" {
  puzzle = puzzles[each(0, 6, 11)]
  expect decode(encode(puzzle)) == puzzle
}

test "a code with no table, no slides, too many or an impossible one is refused" {
  expect decode(
    each("", "rings", "rings-", "moon-1", "rings-1008", "rings--1", "rings-1-2-3-4", "rings-x")
  ) is none
}
