const across = Slide { gate: 9, aim: 3 }
const down = Slide { gate: 12, aim: 2, pace: :brisk }

fn two_slide_game() -> Game {
  Game(Puzzle.record(Board(:furrows), [across, down]) else panic("the slides moved no needle"))
}

fn Game.play(edit self, slide: Slide) {
  @slide(slide)
  @advance(10_000)
}

test "the recorded slides win, however the ticks are dealt out" {
  ticks_per_frame = each(1, 7, 1000)
  var game = two_slide_game()
  for slide in [across, down] {
    expect game.score() is some(score) and not score.is_perfect()
    expect game.slide(slide)
    while game.phase() != :resting { game.advance(ticks_per_frame) }
  }

  expect game.score() is some(score) and score.is_perfect()
}

test "the order of the slides matters" {
  var game = two_slide_game()
  game.play(down)
  game.play(across)
  expect game.score() is some(score) and not score.is_perfect()
}

test "needles are judged five seconds after the magnet leaves, and no sooner" {
  var game = two_slide_game()
  game.slide(across)
  while game.phase() == :gliding {
    expect game.score() is none and not game.slide(down)
    game.advance(1)
  }

  game.advance(299)
  expect game.phase() == :settling and game.score() is none and not game.slide(down)
  game.advance(1)
  expect game.score() is not none
}

test "a fourth slide is refused" {
  var game = two_slide_game()
  for _ in 0..3 { game.play(across) }
  expect not game.slide(down)
  expect game.slides == [across, across, across]
}

test "rewinding puts the needles back, even in the middle of a slide" {
  var game = two_slide_game()
  game.play(across)
  before = game.frame()
  game.slide(down)
  game.advance(each(50, 300, 10_000))
  expect game.frame() != before
  game.rewind(1)
  expect game.frame() == before and game.can_slide()
  game.rewind(0)
  expect game.frame() == game.board.opening
}

test "free play has no score" {
  var game = Game.free(Board(:rings))
  game.play(across)
  expect game.score() is none
}
