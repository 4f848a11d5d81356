// The game that's on the table, and what the player can do to it.
import ./address
import ./board { Board }
import ./bookkeeping
import ./catalog { puzzles }
import ./days
import ./game { Game }
import ./hints
import ./puzzle { Puzzle }
import ./saved_medals
import ./saved_patterns
import ./saved_tries
import ./slide { Slide }
import ./sources { Source }
import ./watching
import ./winning_slides

const first_plan = Slide { gate: 6 }

pub var source = address.source()
var game = new_game(@source)

// The slide that's being lined up.
pub var plan = first_plan
pub var hints_taken = resumed_hints(@source, @game.puzzle)

pub fn on_table() -> Game {
  if watching.showing is some(it) { it.game } else { @game }
}

// A game changes on every frame, so each view reads just the part that it draws.
pub live board = @game.board
pub live puzzle = @game.puzzle
pub live recording = @puzzle?.recording else []
pub live slides = @game.slides
pub live slides_on_table = on_table().slides
pub live frame = on_table().frame()
pub live phase = on_table().phase()
pub live ticks_glided = on_table().ticks_glided()
pub live score = on_table().score()
pub live can_show = @puzzle is not none and @game.phase() == :resting
pub live is_solved = @score is some(it) and it.is_perfect()
pub live can_slide = @game.can_slide() and not @is_solved and not watching.is_on
pub live can_undo = not @slides.is_empty() and not watching.is_on

pub live has_hint =
  not @is_solved and not watching.is_on and @hints_taken < hints.count(@recording.size)

pub live planned_path = @plan.path(@board.studs)

fn new_game(from: Source) -> Game {
  match from {
    :level(index) => resumed_game(from, puzzles[index])
    :day(day) => resumed_game(from, days.puzzle_for(day))
    :link(shared) => resumed_game(from, shared)
    :free(layout) => Game.free(Board(layout), slides: saved_patterns.left_on(layout))
  }
}

fn resumed_game(from: Source, on_puzzle: Puzzle) -> Game {
  Game(on_puzzle, slides: saved_tries.to_resume(from, on_puzzle).slides)
}

fn resumed_hints(from: Source, on_puzzle: Puzzle?) -> Size {
  saved_tries.to_resume(from, on_puzzle else return 0).hints_taken
}

pub fn put_on_table(next: Source) {
  if next == @source { return }

  winning_slides.leave()
  @source = next
  @game = new_game(next)
  watching.end()
  @plan = first_plan
  @hints_taken = resumed_hints(next, @game.puzzle)
}

// Takes up what another tab has saved.
pub fn reload_game() { @game = new_game(@source) }

pub fn take_hint() {
  claim if old watching.showing is not none { @hints_taken == old @hints_taken }

  if not @has_hint { return }

  @hints_taken += 1
  bookkeeping.note_hint(@source, @game, @hints_taken)
}

pub fn line_up(slide: Slide) {
  claim if old watching.showing is not none { @plan == old @plan }

  if @can_slide { @plan = slide }
}

pub fn launch() {
  claim if old watching.showing is not none { identical(@game, old @game) }

  if not @can_slide { return }

  @game.slide(@plan)
  bookkeeping.note_slide(@source, @game, @hints_taken)
}

pub fn start_showing() {
  // All that it saves is the medal's cost.
  claim never uses Storage.set except [saved_medals.note_showing]

  if @can_show { watching.start(@source, @puzzle else return) }
}

pub fn skip_ahead() { advance(on_table().ticks_left) }

pub fn advance(ticks: Size) {
  claim if old watching.showing is not none { identical(@game, old @game) }

  if @phase == :resting { return }

  if watching.is_on {
    watching.advance(ticks)
  } else {
    @game.advance(ticks)
    judge()
  }
}

// A slide that was left playing out comes back settled, and hasn't been scored yet.
pub fn judge_resumed_try() {
  if not watching.is_on and not @slides.is_empty() { judge() }
}

fn judge() {
  // Only this scores what's on the table, so watching can't win.
  proved require watching.showing is none

  bookkeeping.note_score(@source, @game, @hints_taken)
}

pub fn undo() { rewind(max(0, @slides.size - 1)) }

pub fn start_over() { rewind(0) }

// The first slide that's taken back is lined up again, ready to be adjusted.
fn rewind(kept: Size) {
  claim if old watching.showing is not none { identical(@game, old @game) and @plan == old @plan }

  if not @can_undo { return }

  @plan = @slides.get(kept) else return
  @game.rewind(kept)
  bookkeeping.note_undo(@source, @game, @hints_taken)
}
