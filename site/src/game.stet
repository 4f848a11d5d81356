// One go at a table: the slides so far, the one that's playing out, and the score.
//
// A slide is simulated in full as it's made, and time only chooses which frame to show. So the
// frame rate, a hidden tab or skipping ahead can't change how the needles end up.
import ./board { Board }
import ./compass { Score, reading }
import ./needles { Frame, swing }
import ./puzzle { Puzzle, max_slides }
import ./slide { Magnet, Slide }

pub type Phase = resting | gliding | settling

pub type Slides = List<Slide> where it.size <= max_slides

type Motion { course: List<Magnet>, frames: List<Frame> }

pub type Game {
  pub readonly board: Board,
  pub readonly puzzle: Puzzle?,  // In free play, there's none.
  pub readonly slides: List<Slide> = [],
  pub readonly ticks_left: Int = 0,  // Until the settling period ends.
  rest: Frame,
  motion: Motion = Motion { course: [], frames: [] },
}
  claim @slides.size <= 3
  claim if @puzzle is some(puzzle) { identical(puzzle.board, @board) }
  claim @ticks_left == 0 or 0 < @ticks_left < @motion.frames.size

  // Nothing but the slides decides where the needles come to rest.
  claim identical(@rest, @board.after(@slides))

  // What plays out is the last slide, from where the earlier ones left the needles.
  claim if @ticks_left > 0 {
    not @slides.is_empty()
      and identical(@motion.course, last_course(@board, @slides))
      and identical(@motion.frames, last_swing(@board, @slides))
  }

spec fn last_course(board: Board, slides: [Slide]) -> List<Magnet> {
  require not slides.is_empty()

  slides[slides.size - 1].course(board.studs)
}

spec fn last_swing(board: Board, slides: [Slide]) -> List<Frame> {
  require not slides.is_empty()

  swing(board.pivots, board.after(slides[..slides.size - 1]), last_course(board, slides))
}

// How long ago the slide that's playing out was made.
spec fn Game.ticks_played(self) -> Int {
  require @ticks_left > 0

  last_course(@board, @slides).size + 5 * 60 - @ticks_left
}

// Any slides that a game begins with have already settled.
pub fn Game.new(puzzle: Puzzle, slides: Slides = []) -> Game {
  claim identical(result.puzzle, some(puzzle)) and result.slides == slides
  claim result.ticks_left == 0 and result.can_slide() == (slides.size < 3)

  Game { board: puzzle.board, puzzle, slides, rest: puzzle.board.after(slides) }
}

pub fn Game.free(board: Board, slides: Slides = []) -> Game {
  claim identical(result.board, board) and result.puzzle is none
  claim result.slides == slides and result.ticks_left == 0

  Game { board, puzzle: none, slides, rest: board.after(slides) }
}

pub fn Game.can_slide(self) -> Bool { @ticks_left == 0 and @slides.size < max_slides }

// Returns false, and does nothing, if the needles are still moving or the slides are used up.
pub fn Game.slide(edit self, slide: Slide) -> ignorable Bool {
  claim result == (old @ticks_left == 0 and old @slides.size < 3)
  claim if result { @slides == old @slides + [slide] } else { identical(self, old self) }
  claim identical(@puzzle, old @puzzle) and identical(@board, old @board)

  // The wait is the whole of the magnet's course, and then five seconds more.
  claim if result { @ticks_left == slide.course(@board.studs).size + 5 * 60 }

  if not @can_slide() { return false }
  course = slide.course(@board.studs)
  frames = swing(@board.pivots, @rest, course)
  @slides.push(slide)
  @ticks_left = frames.size - 1
  @rest = frames[@ticks_left]
  @motion = Motion { course, frames }
  true
}

pub fn Game.advance(edit self, ticks: Size) {
  claim @ticks_left == max(0, old @ticks_left - ticks)
  claim @slides == old @slides
  claim identical(@puzzle, old @puzzle) and identical(@board, old @board)

  @ticks_left = max(0, @ticks_left - ticks)
}

// Takes back every slide after the first `kept`, even one that's still playing out.
pub fn Game.rewind(edit self, kept: Size) {
  claim @slides == (old @slides)[..min(kept, old @slides.size)]
  claim identical(@puzzle, old @puzzle) and identical(@board, old @board)
  claim if kept < old @slides.size { @can_slide() } else { identical(self, old self) }

  if kept >= @slides.size { return }
  @slides.truncate(kept)
  @rest = @board.after(@slides)
  @ticks_left = 0
}

// There's no score until the magnet is off the glass and the settling period has ended.
pub fn Game.score(self) -> Score? {
  claim (result is none) == (@puzzle is none or @ticks_left > 0)
  claim if result is not none { @magnet() is none }
  claim if result is some(score) and @puzzle is some(puzzle) {
    score == compass.score(@board.after(@slides).map(reading), puzzle.picture)
  }

  // Whoever repeats the recorded slides wins.
  claim if result is some(score) and @puzzle is some(puzzle) and @slides == puzzle.recording {
    score.is_perfect()
  }

  if @ticks_left > 0 { return none }
  compass.score(@rest.map(reading), (try @puzzle).picture)
}

// Whether the slides so far win, if the last is left to settle.
pub fn Game.will_win(self) -> Bool {
  claim result == (@puzzle is some(puzzle) and @board.after(@slides).map(reading) == puzzle.picture)

  @puzzle is some(puzzle) and @rest.map(reading) == puzzle.picture
}

// Nobody wins by leaving a slide that would have lost if they'd stayed, or the other way round.
pub proof fn leaving_wins_as_staying_does(played: Game, settled: Game) {
  require identical(settled.puzzle, played.puzzle) and settled.slides == played.slides
  require settled.ticks_left == 0
  claim played.will_win() == (settled.score() is some(score) and score.is_perfect())
}

// The needles that the score didn't count.
pub fn Game.misses(self) -> List<Int> {
  claim if @ticks_left > 0 or @puzzle is none { result.is_empty() }
  claim if @ticks_left == 0 and @puzzle is some(puzzle) {
    every i, wanted in puzzle.picture { result.has(i) == (reading(@rest[i]) != wanted) }
  }

  // Each is a needle that exists, and they come in order, so none is listed twice.
  claim every i in result { 0 <= i < @board.pivots.size }
  claim every at in 1..result.size { result[at - 1] < result[at] }

  // The rings on the table never disagree with the tally.
  claim if @score() is some(score) { result.size == score.total - score.matches }

  var misses = List<Int>()
  if @ticks_left == 0 and @puzzle is some(puzzle) {
    spec readings = @rest.map(reading)
    for i, wanted in puzzle.picture {
      invariant every j: Int {
        misses.has(j) == (0 <= j < i and reading(@rest[j]) != puzzle.picture[j])
      }

      invariant misses.size == i - range_list(0, i).count(j => readings[j] == puzzle.picture[j])

      if reading(@rest[i]) != wanted { misses.push(i) }
    }
  }

  misses
}

// Where the needles point now.
pub fn Game.frame(self) -> Frame {
  // The needles that are judged are the ones on show.
  claim if @ticks_left == 0 { identical(result, @board.after(@slides)) }

  // Until then, each tick shows its own frame of the swing.
  claim if @ticks_left > 0 {
    identical(result, last_swing(@board, @slides)[@ticks_played()])
  }

  if @ticks_left == 0 { @rest } else { @motion.frames[@tick()] }
}

// The magnet, while it's on the glass.
pub fn Game.magnet(self) -> Magnet? {
  claim (result is none) == (@ticks_left <= 5 * 60)
  claim if result is some(magnet) {
    identical(magnet, last_course(@board, @slides)[@ticks_played()])
  }

  if @ticks_left == 0 { return none }
  try @motion.course.get(@tick())
}

// How much of its course the magnet has covered, in the slide that's playing out.
pub fn Game.ticks_glided(self) -> Int {
  claim if @ticks_left > 0 {
    result == min(@ticks_played(), last_course(@board, @slides).size)
  }

  if @ticks_left == 0 { 0 } else { min(@tick(), @motion.course.size) }
}

pub fn Game.phase(self) -> Phase {
  claim (result == :resting) == (@ticks_left == 0)
  claim (result == :gliding) == (@ticks_left > 5 * 60)

  if @ticks_left == 0 { :resting } else if @magnet() is none { :settling } else { :gliding }
}

fn Game.tick(self) -> Int { @motion.frames.size - 1 - @ticks_left }
