import ./catalog { levels, puzzles }
import ./slide { Pace, Slide }

test "a path that crosses a scuff, or runs against it, doesn't follow it" {
  across = Slide { gate: 9 }.path([])
  scuff = scuff_at(across, across.size / 2)
  expect scuff.is_followed_by(across)
  expect not scuff.is_followed_by(Slide { gate: 8 }.path([]))
  expect not scuff.is_followed_by(Slide { gate: 3 }.path([]))
}

test "a recorded slide's scuffs are enough to tell its gate, aim and pace" {
  index = each(0..levels.size)
  (level, puzzle) = (levels[index], puzzles[index])
  for recorded in puzzle.recording {
    track = Track(recorded.path(puzzle.board.studs), level.scuffs_per_slide)
    for choice in 0..12 * 21 * 2 {
      other = Slide {
        gate: choice % 12 + 1,
        aim: choice / 12 % 21 - 10,
        pace: Pace.all[choice / (12 * 21)],
        spin: recorded.spin,
      }

      path = other.path(puzzle.board.studs)
      expect track.is_followed_by(path) == (other == recorded)
    }
  }
}
