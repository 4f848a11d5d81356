// A puzzle is a picture to reproduce, together with the slides that produced it.
import ./board { Board }
import ./compass { Direction, reading }
import ./slide { Slide }

pub const max_slides = 3

pub type Recording = List<Slide> where 1 <= it.size <= max_slides

pub type Puzzle {
  pub readonly board: Board,
  pub readonly recording: Recording,
  pub readonly picture: List<Direction>,
}
  // There's no way to make a puzzle whose picture its own slides didn't produce.
  claim @picture == @board.after(@recording).map(reading)

  // Nobody is handed a puzzle that's solved before they begin.
  claim @picture != @board.opening.map(reading)

// Plays the slides, and takes the picture. It's none if they leave every needle as it began.
pub fn Puzzle.record(board: Board, recording: Recording) -> Puzzle? {
  claim (result is none) == (board.after(recording).map(reading) == board.opening.map(reading))
  claim if result is some(puzzle) {
    identical(puzzle.board, board) and puzzle.recording == recording
  }

  picture = board.after(recording).map(reading)
  if picture == board.opening.map(reading) { return none }
  Puzzle { board, recording, picture }
}
