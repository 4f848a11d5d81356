const across = Slide { gate: 9, aim: 3 }
const down = Slide { gate: 12, aim: 2, pace: :brisk }

fn two_slide_game() -> Game {
  Game(Puzzle.record(Board(:furrows), [across, down]) else panic("the slides moved no needle"))
}

fn Game.play(edit self, slide: Slide) {
  @slide(slide)
  @advance(10_000)
}

test "the recorded slides win, however the ticks are dealt out" {
  ticks_per_frame = each(1, 7, 1000)
  var game = two_slide_game()
  for slide in [across, down] {
    expect game.score() is some(score) and not score.is_perfect()
    expect game.slide(slide)
    while game.phase() != :resting { game.advance(ticks_per_frame) }
  }

  expect game.score() is some(score) and score.is_perfect()
}

test "the order of the slides matters" {
  var game = two_slide_game()
  game.play(down)
  game.play(across)
  expect game.score() is some(score) and not score.is_perfect()
}

test "needles are judged five seconds after the magnet leaves, and no sooner" {
  var game = two_slide_game()
  game.slide(across)
  while game.phase() == :gliding {
    expect game.score() is none and not game.slide(down)
    game.advance(1)
  }

  game.advance(299)
  expect game.phase() == :settling and game.score() is none and not game.slide(down)
  game.advance(1)
  expect game.score() is not none
}

test "a fourth slide is refused" {
  var game = two_slide_game()
  for _ in 0..3 { game.play(across) }
  expect not game.slide(down)
  expect game.slides == [across, across, across]
}

test "rewinding puts the needles back, even in the middle of a slide" {
  var game = two_slide_game()
  game.play(across)
  before = game.frame()
  game.slide(down)
  game.advance(each(50, 300, 10_000))
  expect game.frame() != before
  game.rewind(1)
  expect game.frame() == before and game.can_slide()
  game.rewind(0)
  expect game.frame() == game.board.opening
}

test "free play has no score" {
  var game = Game.free(Board(:rings))
  game.play(across)
  expect game.score() is none
}

fn flips(before: Frame, after: Frame) -> Int {
  List.filled_by(before.size, i => reading(before[i]) != reading(after[i])).count(it => it)
}

test "no needle jumps, from the start of a slide to the end of its settling" {
  var game = two_slide_game()
  for slide in [across, down] {
    var before = game.frame()
    game.slide(slide)
    expect game.frame() == before
    while game.phase() != :resting {
      game.advance(1)
      now = game.frame()

      // That's about 20 degrees in a tick, and a twentieth of one in the last, under the brake.
      limit = if game.phase() == :resting { 0.001 } else { 0.35 }
      for i, heading in now { expect heading.distance(before[i]) < limit }
      before = now
    }
  }
}

test "needles swing as the magnet reaches them, and not before" {
  var game = two_slide_game()
  game.slide(across)

  // In a second and a half, it has passed the first two columns.
  game.advance(90)
  magnet = game.magnet() else panic("the magnet has left")
  expect flips(game.board.opening, game.frame()) >= 3
  for i, heading in game.frame() {
    if game.board.pivots[i].distance(magnet.position) < 3.5 { continue }
    expect reading(heading) == reading(game.board.opening[i])
  }
}

test "needles go on flipping in each of the three seconds after the magnet has left" {
  var game = Game.free(Board(:furrows))
  game.slide(Slide { gate: 7, aim: -3 })
  while game.phase() == :gliding { game.advance(1) }
  for _ in 0..3 {
    before = game.frame()
    game.advance(60)
    expect flips(before, game.frame()) > 0
  }
}
