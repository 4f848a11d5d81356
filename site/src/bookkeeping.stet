// What each of the player's moves saves: the try, the hints that count against the medal, the win
// and the best score. Only a change to a try is saved, so a tab that merely opens or leaves a
// puzzle erases nothing.
import ./days
import ./game { Game, Slides }
import ./puzzle { Puzzle }
import ./saved_medals
import ./saved_scores
import ./saved_tries
import ./slide { ticks_per_second }
import ./sources { Source }
import ./tries { Try }
import ./winning_slides

pub fn note_slide(source: Source, game: Game, hints_taken: Size) {
  puzzle = game.puzzle else return
  count_hints_against_medal(source, puzzle, hints_taken)
  saved_tries.save(source, try_so_far(puzzle, game, hints_taken))
  if source is :day(day) and game.will_win() {
    lasts = 1s * game.ticks_left / ticks_per_second
    winning_slides.begin(days.name_of(day), puzzle.recording.size, lasts)
  }
}

pub fn note_hint(source: Source, game: Game, hints_taken: Size) {
  puzzle = game.puzzle else return
  count_hints_against_medal(source, puzzle, hints_taken)
  own = try_so_far(puzzle, game, hints_taken)
  saved_tries.save(source, tries.after_hint(puzzle, own, saved_tries.load(source)))
}

pub fn note_undo(source: Source, game: Game, hints_taken: Size) {
  puzzle = game.puzzle else return
  winning_slides.take_back()

  // It takes a slide or a hint for a link to replace the one that's saved.
  if saved_tries.is_unsaved_link(source) { return }
  count_hints_against_medal(source, puzzle, hints_taken)
  saved_tries.save(source, try_so_far(puzzle, game, hints_taken))
}

// This does nothing until the needles have settled.
pub fn note_score(source: Source, game: Game, hints_taken: Size) {
  (some(puzzle), some(score)) = (game.puzzle, game.score()) else return
  if score.is_perfect() { note_win(source, puzzle, hints_taken) }
  if source.name() is some(name) { saved_scores.note(name, score) }
}

fn note_win(source: Source, puzzle: Puzzle, hints_taken: Size) {
  count_hints_against_medal(source, puzzle, hints_taken)

  // A win stays on show, but its puzzle next opens bare.
  if not saved_tries.is_unsaved_link(source) { saved_tries.save(source, Try(puzzle)) }

  // The streak needs a day's win to have the date of its slide. Nothing goes by a level's date.
  name = source.name() else return
  if source is :day(_) {
    winning_slides.count_win(name, puzzle.recording.size)
  } else {
    saved_medals.note_win_today(name, puzzle.recording.size)
  }
}

// Hints count even after the try has lost them. Those of a try from before there were medals are
// written nowhere else, so this has to come before the try is replaced.
fn count_hints_against_medal(source: Source, puzzle: Puzzle, hints_taken: Size) {
  name = source.name() else return
  saved_medals.note_hints(name, max(hints_taken, saved_tries.to_resume(source, puzzle).hints_taken))
}

fn try_so_far(puzzle: Puzzle, game: Game, hints_taken: Size) -> Try {
  Try(puzzle, slides: Slides(copy game.slides), hints_taken: hints_taken)
}
