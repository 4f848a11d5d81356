// A puzzle's recorded slides, played out for the player to watch.
//
// It's a game of its own, so it can't touch the player's. That game has no puzzle, so it has no
// score, and can't be won.
import ./compass { reading }
import ./game { Game }
import ./puzzle { Puzzle }

pub type Showing { pub readonly puzzle: Puzzle, pub readonly game: Game }
  claim identical(@game.board, @puzzle.board) and @game.puzzle is none

  // The slides so far are the first of the recording, and it only comes to rest after the last.
  claim 1 <= @game.slides.size <= @puzzle.recording.size
  claim @game.slides == @puzzle.recording[..@game.slides.size]
  claim @game.ticks_left > 0 or @game.slides == @puzzle.recording

pub fn Showing.new(puzzle: Puzzle) -> Showing {
  claim identical(result.puzzle, puzzle) and result.game.slides.size == 1
  claim result.has_just_set_off()

  var game = Game.free(puzzle.board)
  game.slide(puzzle.recording[0])
  Showing { puzzle, game }
}

// The latest slide has its whole course, and five seconds more, still to play.
spec fn Showing.has_just_set_off(self) -> Bool {
  @game.slides.last() is some(latest)
    and @game.ticks_left == latest.course(@puzzle.board.studs).size + 5 * 60
}

// Ticks that are left over when a slide has settled aren't passed on to the next.
pub fn Showing.advance(edit self, ticks: Size) {
  spec moves_on = ticks >= old @game.ticks_left and old @game.slides != old @puzzle.recording
  claim identical(@puzzle, old @puzzle)
  claim if moves_on {
    @game.slides.size == old @game.slides.size + 1 and @has_just_set_off()
  }

  claim if not moves_on {
    @game.slides == old @game.slides and @game.ticks_left == max(0, old @game.ticks_left - ticks)
  }

  @game.advance(ticks)
  if @game.ticks_left == 0 and @puzzle.recording.get(@game.slides.size) is some(next) {
    @game.slide(next)
  }
}

// At every tick, it shows what a player would see who had made the same slides by hand.
pub proof fn plays_as_by_hand(shown: Showing, by_hand: Game) {
  require identical(by_hand.puzzle, some(shown.puzzle))
  require by_hand.slides == shown.game.slides and by_hand.ticks_left == shown.game.ticks_left
  claim identical(shown.game.frame(), by_hand.frame())
  claim identical(shown.game.magnet(), by_hand.magnet())
}

pub proof fn ends_as_pictured(shown: Showing) {
  require shown.game.phase() == :resting
  claim shown.game.frame().map(reading) == shown.puzzle.picture
}

pub proof fn is_never_judged(shown: Showing) {
  claim shown.game.score() is none and shown.game.misses().is_empty()
}
