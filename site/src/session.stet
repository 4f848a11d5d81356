// The game that's on the table, and what the player can do to it.
import router
import storage
import widgets/toasts
import ./board { Board, Layout }
import ./catalog { levels, puzzles }
import ./code
import ./game { Game, Slides }
import ./patterns { Patterns }
import ./progress { Progress }
import ./puzzle { Puzzle }
import ./saved_tries
import ./slide { Slide, tick_seconds }
import ./tries { Try }

const first_plan = Slide { gate: 6 }

// Where the game on the table came from.
pub type Source = level(Int) | link(Puzzle) | free(Layout)

live saved = storage.slot("progress", Progress {})
pub live progress = @saved.value

live patterns = storage.slot("patterns", Patterns {}, on.outside_change: follow_other_tab())

// The title of the level that was last opened or played, in any tab.
live last_level = storage.slot("last_level", "", shows_notice: false)

live linked = code.decode(router.query("puzzle") else "")

pub var source = addressed_source()
pub var game = new_game(@source)

// The slide that's being lined up.
pub var plan = first_plan
pub var hints_taken = hints_kept(@source)

// The game changes on every frame, so each view reads just the part that it draws.
pub live board = @game.board
pub live puzzle = @game.puzzle
pub live recording = @puzzle?.recording else []
pub live slides = @game.slides
pub live frame = @game.frame()
pub live phase = @game.phase()
pub live ticks_glided = @game.ticks_glided()
pub live score = @game.score()
pub live is_solved = @score is some(it) and it.is_perfect()
pub live can_slide = @game.can_slide() and not @is_solved
pub live has_hint = not @is_solved and @hints_taken < 2 * @recording.size
pub live planned_path = @plan.path(@board.studs)

pub live scuffs_per_slide = if @source is :level(index) {
  levels[index].scuffs_per_slide
} else {
  4
}

pub live next_level = unsolved_level(from: if @source is :level(index) { index + 1 } else { 0 })

// The search wraps round, to pick up levels that were skipped.
fn unsolved_level(from: Int) -> Int? {
  order = List.filled_by(levels.size, i => (from + i) % levels.size)
  try order.first_where(index => not @progress.is_solved(levels[index].title))
}

fn addressed_source() -> Source {
  if @linked is some(shared) { return :link(shared) }

  last = @last_level.value
  if levels.find_where(level => level.title == last) is some(index)
      and not @progress.is_solved(last) {
    return :level(index)
  }

  :level(unsolved_level(from: 0) else 0)
}

// Back and Forward lead to a link and away from it.
task follow_address {
  restart on @linked

  if @linked is not none or @source is :link(_) { put_on_table(addressed_source()) }
}

task remember_level {
  restart on @source, @slides, @hints_taken

  if @source is :level(index) { @last_level.set(levels[index].title) }
}

task explain_broken_link {
  if router.query("puzzle") is not none and @source is not :link(_) {
    toasts.show("That link has no puzzle in it, so here's one of ours.", kind: :warning)
  }
}

fn new_game(from: Source) -> Game {
  match from {
    :level(index) => Game(puzzles[index], slides: kept_try(from, puzzles[index]).slides)
    :link(shared) => Game(shared, slides: kept_try(from, shared).slides)
    :free(layout) => Game.free(Board(layout), slides: @patterns.value.left_on(layout))
  }
}

// Each level's try is saved under its title, and all links share one name.
fn try_name(from: Source) -> Text {
  if from is :level(index) { levels[index].title } else { "link" }
}

fn kept_try(from: Source, on_puzzle: Puzzle) -> Try {
  tries.resumed(on_puzzle, saved_tries.load(try_name(from)))
}

fn hints_kept(from: Source) -> Size { kept_try(from, @game.puzzle else return 0).hints_taken }

// Only a change is saved, so a tab that merely opens or leaves a puzzle erases nothing.
fn keep_try() {
  saved_tries.save(
    try_name(@source),
    Try(@puzzle else return, slides: Slides(@slides), hints_taken: @hints_taken),
  )
}

// It takes a slide or a hint for a link to replace the one that's kept. An undo or a win doesn't.
fn is_kept() -> Bool {
  :link(shared) = @source else return true
  saved_tries.load(try_name(@source)) is some(it) and it.is_on(shared)
}

// Whatever changes the slides in free play, they're saved.
task keep_pattern {
  restart on @slides

  :free(layout) = @source else return
  made = Slides(@slides)
  if made != @patterns.value.left_on(layout) { @patterns.change(it => it.keep(layout, made)) }
}

// Otherwise this tab's next slide would be saved over the other's.
fn follow_other_tab() {
  if @source is :free(layout) and @slides != @patterns.value.left_on(layout) {
    @game = new_game(@source)
  }
}

pub fn open(next: Source) {
  if next == @source { return }

  // Once the player has moved on from a link, Back returns to it and a reload doesn't.
  if @source is :link(_) {
    router.step("/")
  } else if router.query("puzzle") is not none {
    router.replace("/")
  }

  put_on_table(next)
}

fn put_on_table(next: Source) {
  if next == @source { return }

  @source = next
  @game = new_game(next)
  @plan = first_plan
  @hints_taken = hints_kept(next)
}

pub fn take_hint() {
  if not @has_hint { return }

  @hints_taken += 1
  keep_try()
}

pub fn line_up(slide: Slide) {
  if @can_slide { @plan = slide }
}

pub fn launch() {
  if not @can_slide { return }

  @game.slide(@plan)
  keep_try()
}

pub fn skip_ahead() { advance(@game.ticks_left) }

fn advance(ticks: Size) {
  if @phase == :resting { return }

  @game.advance(ticks)
  judge()
}

// A slide that was left playing out comes back settled, and hasn't been scored yet.
task judge_kept_try {
  restart on @source

  if not @slides.is_empty() { judge() }
}

fn judge() {
  earned = @score else return

  // A win stays on show, but its puzzle next opens bare.
  if @is_solved and is_kept() and @puzzle is some(won) {
    saved_tries.save(try_name(@source), Try(won))
  }

  if @source is :level(index) { @saved.change(it => it.note(levels[index].title, earned)) }
}

pub fn undo() { rewind(max(0, @slides.size - 1)) }

pub fn start_over() { rewind(0) }

// The first slide that's taken back is lined up again, ready to be adjusted.
fn rewind(kept: Size) {
  @plan = @slides.get(kept) else return
  @game.rewind(kept)
  if is_kept() { keep_try() }
}

task keep_time {
  run while @phase != :resting

  var last_frame = await Window.next_frame(), ticks_owed = 0.0
  loop {
    now = await Window.next_frame()

    // A hidden tab gets no frames, and the slide should wait there until the player is back.
    ticks_owed += ((now - last_frame) / 1000.0).clamp(0.0, 0.25) / tick_seconds
    last_frame = now
    advance(Int(ticks_owed))
    ticks_owed -= ticks_owed.floor()
  }
}
