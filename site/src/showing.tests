import ./board { Board }
import ./slide { Slide }

// A recording may have the same slide twice running.
const recording = [Slide { gate: 9, aim: 3 }, Slide { gate: 9, aim: 3 }, Slide { gate: 12, aim: 2 }]

fn three_slide_puzzle() -> Puzzle {
  Puzzle.record(Board(:furrows), recording) else panic("the slides moved no needle")
}

test "each tick is as it is by hand, and the last stays as pictured" {
  puzzle = three_slide_puzzle()
  var shown = Showing(puzzle), by_hand = Game(puzzle)
  expect shown.game.frame() == puzzle.board.opening
  for slide in recording {
    by_hand.slide(slide)
    while by_hand.phase() != :resting {
      expect shown.game.frame() == by_hand.frame() and shown.game.magnet() == by_hand.magnet()
      by_hand.advance(1)
      shown.advance(1)
    }
  }

  shown.advance(10_000)
  expect shown.game.phase() == :resting and shown.game.score() is none
  expect shown.game.frame().map(reading) == puzzle.picture
}

test "however many ticks pass at once, only the slide that's playing ends" {
  var shown = Showing(three_slide_puzzle())
  for count in [2, 3] {
    shown.advance(10_000)
    expect shown.game.slides == recording[..count]
    expect shown.game.phase() == :gliding and shown.game.ticks_glided() == 0
  }
}
