// What's kept of a player's go at a puzzle. The needles and the score follow from the slides.
import json { Json }
import ./board { Layout }
import ./game { Game, Slides }
import ./puzzle { Puzzle }
import ./slide { Slide }

// The layout and the recording say which puzzle it was made on.
pub data Try { layout: Layout, recording: List<Slide>, slides: Slides, hints_taken: Size }
pub Try is Json { is_saved = true }

pub fn Try.new(puzzle: Puzzle, slides: Slides = [], hints_taken: Size = 0) -> Try {
  claim result.is_on(puzzle) and result.slides == slides and result.hints_taken == hints_taken

  Try { layout: puzzle.board.layout, recording: puzzle.recording, slides, hints_taken }
}

pub fn Try.is_on(self, puzzle: Puzzle) -> Bool {
  @layout == puzzle.board.layout and @recording == puzzle.recording
}

// The try that a puzzle opens with.
pub fn resumed(puzzle: Puzzle, saved: Try?) -> Try {
  claim if saved is some(it) and it.is_on(puzzle) { result == it }

  // Slides and hints never pass from one puzzle to another, even on the same table.
  claim if not result.slides.is_empty() or result.hints_taken > 0 {
    saved == result
      and result.layout == puzzle.board.layout
      and result.recording == puzzle.recording
  }

  if saved is some(it) and it.is_on(puzzle) { it } else { Try(puzzle) }
}

// What's kept when a tab takes a hint. Its own try may be behind the one that another tab has
// saved.
pub fn after_hint(puzzle: Puzzle, own: Try, saved: Try?) -> Try {
  require own.is_on(puzzle)

  claim result.is_on(puzzle)
  claim if saved is some(it) and it.is_on(puzzle) {
    result.slides == it.slides and result.hints_taken == max(it.hints_taken, own.hints_taken)
  } else {
    result == own
  }

  // The puzzle next opens with every slide and hint that it would have had, and with the new hint.
  spec before = resumed(puzzle, saved)
  spec after = resumed(puzzle, result)
  claim before.slides.is_empty() or after.slides == before.slides
  claim after.hints_taken >= before.hints_taken and after.hints_taken >= own.hints_taken

  if saved is some(it) and it.is_on(puzzle) {
    Try { ..it, hints_taken: max(it.hints_taken, own.hints_taken) }
  } else {
    own
  }
}

// However a game was played, its slides alone bring back its needles and its score.
pub proof fn comes_back_as_played(played: Game, puzzle: Puzzle) {
  require identical(played.puzzle, some(puzzle)) and played.ticks_left == 0
  claim identical(Game(puzzle, slides: Slides(played.slides)).frame(), played.frame())
  claim Game(puzzle, slides: Slides(played.slides)).score() == played.score()
}
