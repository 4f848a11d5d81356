import ./board { Board, Layout }
import ./catalog { levels, puzzles }
import ./slide { Pace, Slide }

test "a path that crosses a scuff, or runs against it, doesn't follow it" {
  across = Slide { gate: 9 }.path([])
  scuff = scuff_at(across, across.size / 2)
  expect scuff.is_followed_by(across)
  expect not scuff.is_followed_by(Slide { gate: 8 }.path([]))
  expect not scuff.is_followed_by(Slide { gate: 3 }.path([]))
}

test "a recorded slide's scuffs are enough to tell its gate, aim and pace" {
  index = each(0..levels.size)
  (level, puzzle) = (levels[index], puzzles[index])
  for recorded in puzzle.recording {
    track = Track(recorded, puzzle.board.studs, level.scuffs_per_slide)
    for choice in 0..12 * 21 * 2 {
      other = Slide {
        gate: choice % 12 + 1,
        aim: choice / 12 % 21 - 10,
        pace: Pace.all[choice / (12 * 21)],
        spin: recorded.spin,
      }

      path = other.path(puzzle.board.studs)
      expect track.is_followed_by(path) == (other == recorded)
    }
  }
}

test "any slide that a link can hold leaves scuffs that can be drawn, and that it follows" {
  board = Board(each(Layout.all))
  for gate in 1..=12 {
    for aim in -10..=10 {
      for pace in Pace.all {
        track = Track(Slide { gate, aim, pace }, board.studs, 4)
        expect track.scuffs.size == 4 and track.is_followed_by(track.slide.path(board.studs))
        expect track.scuffs.all(scuff => scuff.heading().length() > 0.0)
      }
    }
  }
}

test "a slide wipes off one track that it follows, in any order, and no other" {
  (across, down, other) = (Slide { gate: 9 }, Slide { gate: 12 }, Slide { gate: 2 })
  tracks = [across, down, across].map(it => Track(it, [], 4))
  expect tracks_left(tracks, [other], []) == tracks
  expect tracks_left(tracks, [across], []) == tracks[1..]
  expect tracks_left(tracks, [down, down], []) == [tracks[0], tracks[2]]
  expect tracks_left(tracks, [across, across], []) == [tracks[1]]
}
