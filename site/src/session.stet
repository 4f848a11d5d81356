// The game that's on the table, and what the player can do to it.
import ./catalog { levels }
import ./game { Game }
import ./slide { Slide, tick_seconds }

pub var game = Game(levels[0].puzzle())

// The slide that's being lined up.
pub var plan = Slide { gate: 6 }

// The game changes on every frame, so each view reads just the part that it draws.
pub live board = @game.board
pub live puzzle = @game.puzzle
pub live slides = @game.slides
pub live frame = @game.frame()
pub live phase = @game.phase()
pub live ticks_glided = @game.ticks_glided()
pub live score = @game.score()
pub live is_solved = @score is some(it) and it.is_perfect()
pub live can_slide = @game.can_slide() and not @is_solved
pub live planned_path = @plan.path(@board.studs)
pub live scuffs_per_slide = levels[0].scuffs_per_slide

pub fn line_up(slide: Slide) {
  if @can_slide { @plan = slide }
}

pub fn launch() {
  if @can_slide { @game.slide(@plan) }
}

pub fn skip_ahead() { @game.advance(@game.ticks_left) }

pub fn undo() { rewind(max(0, @slides.size - 1)) }

pub fn start_over() { rewind(0) }

// The first slide that's taken back is lined up again, ready to be adjusted.
fn rewind(kept: Size) {
  @plan = @slides.get(kept) else return
  @game.rewind(kept)
}

task keep_time {
  run while @phase != :resting

  var last_frame = await Window.next_frame(), ticks_owed = 0.0
  loop {
    now = await Window.next_frame()

    // A hidden tab gets no frames, and the slide should wait there until the player is back.
    ticks_owed += ((now - last_frame) / 1000.0).clamp(0.0, 0.25) / tick_seconds
    last_frame = now
    @game.advance(Int(ticks_owed))
    ticks_owed -= ticks_owed.floor()
  }
}
