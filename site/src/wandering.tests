// A player wanders between puzzles in two tabs. The model keeps each try as the very game that was
// played by hand, and the page has to show the same.
import random
import test_tabs { BrowserTab, css, open_tab }
import ./catalog { levels, puzzles }
import ./code
import ./game { Game }
import ./player {
  award, click_slowly, hint_cost, hints, line_up_slide, pick_level, press_keys, showing_cost,
  slides_made, standings, tally, title,
}
import ./slide { Slide }
import ./svg
import ./wording { hint_text, slide_text }

with test_tabs

type Place = level(Int) | link(Text)
data Played { place: Place, game: Game, hints_taken: Int = 0, is_watching: Bool = false }

data Model {
  kept: Map<Text, Played> = Map(),
  last_link: Place? = none,
  last_level: Int = 0,
  bests: Map<Int, (Int, Int)> = Map(),

  // Every hint that has been on show, in either tab.
  told: Map<Int, List<Text>> = Map(),
  medals: Map<Int, Text> = Map(),
}

fn bare(place: Place) -> Played {
  puzzle = match place {
    :level(index) => puzzles[index]
    :link(text) => code.decode(text) else panic("the link is broken")
  }

  Played { place, game: Game(puzzle) }
}

fn Played.recording(self) -> List<Slide> { @game.puzzle?.recording else [] }

fn Played.is_won(self) -> Bool { @game.score() is some(score) and score.is_perfect() }

fn Model.is_solved(self, index: Int) -> Bool {
  @bests.get(index) is some((matches, total)) and matches == total
}

fn Played.hints_after(self, count: Int) -> List<Text> {
  [0, 1, 2].filter_map(i => hint_text(@recording(), i, count))
}

fn medal_after(told: [Text]) -> Text {
  if told.is_empty() { return "Gold" }
  if told.all(hint => hint.starts_with("start from")) { "Silver" } else { "Bronze" }
}

fn Model.home(self) -> Place {
  if not @is_solved(@last_level) { return :level(@last_level) }
  :level(List.filled_by(12, i => i).first_where(i => not @is_solved(i)) else 0)
}

fn Model.keep(edit self, played: Played) {
  @kept[name_of(played.place)] = played
  if played.place is :level(index) { @last_level = index }
}

fn name_of(place: Place) -> Text {
  match place {
    :level(index) => levels[index].title
    :link(text) => text
  }
}

fn Model.settle(edit self, edit played: Played) {
  played.game.advance(10_000)
  if played.is_won() { @kept[name_of(played.place)] = bare(played.place) }
  if played.place is :level(index) and played.game.score() is some(score) {
    if not played.game.slides.is_empty() {
      @bests[index] = (max(score.matches, @bests.get(index)?.0 else 0), score.total)
    }

    if played.is_won() and not @medals.has(index) {
      @medals[index] = medal_after(@told.get(index) else [])
    }
  }
}

fn Model.arrive(edit self, place: Place) -> Played {
  if place is :level(index) { @last_level = index }
  if place is :link(_) and @last_link != place { return bare(place) }
  var played = @kept.get(name_of(place)) else bare(place)
  @settle(edit played)
  played
}

// One thing that the player does on a puzzle.
type Step = slide(Slide) | skip_ahead | undo | hint | watch | done

fn drive(tab: BrowserTab, step: Step) {
  match step {
    :slide(it) => {
      line_up_slide(tab, it)
      tab.click("Slide")
    }
    :skip_ahead => tab.click("Skip ahead")
    :undo => tab.click("Undo")
    :hint => click_slowly(tab, "Hint")
    :watch => {
      click_slowly(tab, "Show me")

      // Skipping ahead, undoing and sliding must do nothing to the try.
      press_keys(tab, "fzs")
    }
    :done => click_slowly(tab, "Done")
  }
}

fn Model.follow(edit self, edit played: Played, step: Step) {
  match step {
    :slide(it) => {
      played.game.slide(it)
      if played.place is :link(_) { @last_link = played.place }
      @keep(played)
    }
    :skip_ahead => @settle(edit played)
    :undo => {
      played.game.rewind(played.game.slides.size - 1)
      @keep(played)
    }
    :hint => {
      played.hints_taken += 1
      @tell(played.place, played.hints_after(played.hints_taken))
      @keep_hint(played)
    }
    :watch => {
      played.is_watching = true
      @tell(played.place, played.recording().map(slide_text))
    }
    :done => played.is_watching = false
  }
}

fn Model.tell(edit self, place: Place, texts: [Text]) {
  if place is :level(index) { @told.get_or_insert(index, []).extend(texts) }
}

// Only a slide, an undo or a win decides which slides are kept, unless this link wasn't kept.
fn Model.keep_hint(edit self, played: Played) {
  if played.place is :link(_) and @last_link != played.place {
    @last_link = played.place
    @keep(played)
    return
  }

  saved = @kept.get(name_of(played.place)) else bare(played.place)
  @keep(Played { ..saved, hints_taken: max(saved.hints_taken, played.hints_taken) })
}

type Change = right_slide | wrong_slide | slide_cut_short | undo | hint | watch

// There are none if the page doesn't offer that change now.
fn Played.steps_for(self, change: Change, gate: slide.Gate) -> List<Step> {
  made = @game.slides.size
  wrong = Slide { gate }
  right = @recording().get(made) else wrong
  match change {
    :undo => if made == 0 { [] } else { [:undo] }
    :watch => [:watch]
    _ if @is_won() => []
    :hint => if @hints_taken == 2 * @recording().size { [] } else { [:hint] }
    _ if made == 3 => []
    :right_slide => [:slide(right), :skip_ahead]
    :wrong_slide => [:slide(wrong), :skip_ahead]
    :slide_cut_short => [:slide(right)]
  }
}

fn take_step(tab: BrowserTab, edit model: Model, edit played: Played, step: Step) {
  drive(tab, step)
  model.follow(edit played, step)
}

// The player first ends whatever is in the way of the change.
fn make(tab: BrowserTab, edit model: Model, edit played: Played, change: Change, gate: slide.Gate) {
  if played.is_watching {
    take_step(tab, edit model, edit played, :done)
    expect_shown(tab, played)
  }

  if played.game.phase() != :resting and change != :undo and change != :hint {
    take_step(tab, edit model, edit played, :skip_ahead)
  }

  steps = played.steps_for(change, gate)
  for step in steps { take_step(tab, edit model, edit played, step) }
}

fn expect_shown(tab: BrowserTab, played: Played) {
  game = played.game
  expect title(tab)
    == if played.place is :level(index) { levels[index].title } else { "A friend's puzzle" }
  expect slides_made(tab) == game.slides.map(slide_text)
  expect hints(tab) == played.hints_after(played.hints_taken).map(it => "Hint: {it}")
  expect tab.texts(css(".show-me button")) == [if played.is_watching { "Done" } else { "Show me" }]

  score = game.score() else return
  if played.is_watching {
    expect tally(tab) == "– of {score.total} match"
    return
  }

  expect tally(tab) == "{score.matches} of {score.total} match"
  needles = List.filled_by(score.total, i => {
    transform = "{svg.move_to(game.board.pivots[i])} {svg.turn_to(game.frame()[i])}"
    ".tabletop .needle[transform='{transform}']"
  })

  expect tab.count(css(needles.join(", "))) == score.total
}

fn Model.expect_medal_shown(self, tab: BrowserTab, played: Played) {
  var won = List<Text>(), cost = "", cost_to_watch = ""
  if played.place is :level(index) {
    told = @told.get(index) else []
    next = medal_after(told + played.hints_after(played.hints_taken + 1))
    if played.is_won() and not played.is_watching { won.push(@medals[index]) }
    if not @medals.has(index) and next != medal_after(told) { cost = "Next hint: {next} at best" }
    if not @medals.has(index) and medal_after(told) != "Bronze" { cost_to_watch = "Bronze at best" }
  }

  expect award(tab) == won and hint_cost(tab) == cost and showing_cost(tab) == cost_to_watch
}

type Detour = stay | level | link | free_play | reload | other_tab

// Every kind of change is followed by every detour once, in a random order.
test "wherever the player goes, a puzzle shows the try that they left on it, and no other" {
  set_time_limit(10m)
  var rng = random.new(each(1..=3))
  var steps = Change.all.flat_map(change => Detour.all.map(detour => (change, detour)))
  rng.shuffle(edit steps)

  var model = Model {}, tabs = [open_tab("/"), open_tab("/")]
  var on_show = [bare(:level(0)), bare(:level(0))]
  for (change, detour) in steps {
    tab = tabs[0]
    make(tab, edit model, edit on_show[0], change, 1 + rng.below(12))

    // These are all on one table, and the first link has First Pass's own slide.
    (index, link) = ([0, 5][rng.below(2)], ["furrows-360", "furrows-361-520"][rng.below(2)])
    place = on_show[0].place
    match detour {
      :stay => {}
      :level => {
        pick_level(tab, "{index + 1}. {levels[index].title}")
        if place != :level(index) { on_show[0] = model.arrive(:level(index)) }
      }
      :link => {
        tab.visit("/?puzzle={link}")
        on_show[0] = model.arrive(:link(link))
      }
      :free_play => {
        tab.click("Free play")
        tab.press("s")
        tab.visit("/")
        on_show[0] = model.arrive(model.home())
      }
      :reload => {
        tab.reload()
        on_show[0] = model.arrive(if place is :link(_) { place } else { model.home() })
      }
      :other_tab => {
        tabs.reverse()
        on_show.reverse()
      }
    }

    expect_shown(tabs[0], on_show[0])
    model.expect_medal_shown(tabs[0], on_show[0])
  }

  for index, standing in standings(tabs[0]) {
    expect standing == match model.bests.get(index) {
      some(_) if model.is_solved(index) => model.medals[index]
      some((matches, total)) => "Best: {matches} of {total}"
      none => "Not tried"
    }
  }
}

test "whatever another tab has done on a puzzle, a hint loses none of its saved slides or hints" {
  set_time_limit(120s)
  (place, address) = each((Place.level(0), "/"), (Place.link("rings-344"), "/?puzzle=rings-344"))
  (tab, other) = (open_tab(address), open_tab(address))
  var model = Model {}, played = bare(place), behind = bare(place)
  make(other, edit model, edit behind, :wrong_slide, 1)
  for change in [each(Change.wrong_slide, Change.hint), each(Change.all)] {
    make(tab, edit model, edit played, change, 2)
  }

  make(other, edit model, edit behind, :hint, 1)
  expect_shown(other, behind)
  tab.reload()
  if place is :level(_) { pick_level(tab, "1. First Pass") }
  expect_shown(tab, model.arrive(place))
}
