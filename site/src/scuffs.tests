import ./board { Board, Layout }
import ./catalog { levels, puzzles }
import ./slide { Pace, Slide, every_slide }

test "a path that crosses a scuff, or runs against it, doesn't follow it" {
  across = Slide { gate: 9 }.path([])
  scuff = scuff_at(across, across.size / 2)
  expect scuff.is_followed_by(across)
  expect not scuff.is_followed_by(Slide { gate: 8 }.path([]))
  expect not scuff.is_followed_by(Slide { gate: 3 }.path([]))
}

test "a recorded slide's scuffs are enough to tell its gate, aim and pace" {
  index = each(0..levels.size)
  (level, puzzle) = (levels[index], puzzles[index])
  for recorded in puzzle.recording {
    track = Track(recorded, puzzle.board.studs, level.scuffs_per_slide)
    for other in every_slide().filter(it => it.spin == recorded.spin) {
      path = other.path(puzzle.board.studs)
      expect track.is_followed_by(path) == (other == recorded)
    }
  }
}

test "any slide that a link can hold leaves scuffs that can be drawn, and that it follows" {
  board = Board(each(Layout.all))
  for gate in 1..=12 {
    for aim in -10..=10 {
      for pace in Pace.all {
        track = Track(Slide { gate, aim, pace }, board.studs, 4)
        expect track.scuffs.size == 4 and track.is_followed_by(track.slide.path(board.studs))
        expect track.scuffs.all(scuff => scuff.heading().length() > 0.0)
      }
    }
  }
}

test "a link's scuffs are enough to tell a slide's gate and aim, so only its pace can be wrong" {
  set_time_limit(5m)
  studs = Board(each(Layout.all)).studs

  // Spin doesn't change a course.
  slides = every_slide().filter(it => it.spin == :clockwise)
  paths = slides.map(it => it.path(studs))
  for recorded in slides {
    track = Track(recorded, studs, 4)
    for i, other in slides {
      if track.is_followed_by(paths[i]) {
        expect (other.gate, other.aim) == (recorded.gate, recorded.aim)
      }
    }
  }
}

test "a slide wipes off one track that it follows, in any order, and no other" {
  (across, down, other) = (Slide { gate: 9 }, Slide { gate: 12 }, Slide { gate: 2 })
  tracks = [across, down, across].map(it => Track(it, [], 4))
  expect tracks_left(tracks, [other]) == tracks
  expect tracks_left(tracks, [across]) == tracks[1..]
  expect tracks_left(tracks, [down, down]) == [tracks[0], tracks[2]]
  expect tracks_left(tracks, [across, across]) == [tracks[1]]
}
