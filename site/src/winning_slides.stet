// A day's winning slide, from when it's made until its win is counted. That's when it has settled,
// or when the player leaves it. A tab can be killed without warning, so the slide is saved at once,
// apart from the try, which another tab may replace.
import json { Json }
import storage
import time { Date }
import ./presence
import ./puzzle { max_slides }
import ./saved_medals
import ./today

const storage_key = "winning_slides"

// A slide takes a few frames longer than its ticks.
const slack = 1s

// If it's still saved at `due`, its tab has been hidden or killed.
data WinningSlide { name: Text, slide_count: Size, made_on: Date, due: Moment }
  where 0 < slide_count <= max_slides

WinningSlide is Json { is_saved = true }

// The one that's playing out in this tab, which the browser may have refused to save.
var playing: WinningSlide? = none

fn saved() -> List<WinningSlide> {
  json.try_decode<List<WinningSlide>>(Storage.get(:local, storage_key) else return []) else []
}

// If there's no room, the page warns of that as it saves the try or the medal.
fn save(slides: [WinningSlide]) {
  _ = Storage.set(:local, storage_key, if slides.is_empty() { none } else { json.encode(slides) })
}

pub fn begin(name: Str, slide_count: Size, lasts: Duration) {
  today.catch_up()
  it = WinningSlide { name, slide_count, made_on: today.date, due: Clock.now() + lasts + slack }
  save(saved() + [it])
  @playing = it
}

fn forget(it: WinningSlide) {
  save(saved().filter(other => other != it))
  if @playing == it { @playing = none }
}

pub fn take_back() { forget(@playing else return) }

pub fn leave() {
  it = @playing else return
  count_win(it.name, it.slide_count)
}

// Counts a day's win, whichever tab its slide was made in.
pub fn count_win(name: Str, slide_count: Size) {
  var slides = saved()
  if @playing is some(it) { slides.push(it) }
  slides.retain(it => it.name == name)

  // This comes first, since it makes room for the win if storage is full.
  for it in slides { forget(it) }

  // Two tabs may each have a slide, on either side of midnight, and the day was first won by the
  // earlier. There's none for a try that a page saved before slides had dates.
  match slides.map(it => it.made_on).min() {
    some(earliest) => saved_medals.note_win(name, slide_count, earliest)
    none => saved_medals.note_win_today(name, slide_count)
  }
}

task leave_with_the_page {
  loop {
    await presence.wait_for_leaving()
    leave()
  }
}

// Until a slide is due, the player may be watching it in another tab, and may take it back. One
// that was hidden for a while runs late, so a tab that's hidden itself counts nothing.
action count_overdue() {
  restart if running

  for it in saved().filter(it => @playing != it).sorted_by(it => it.due) {
    now = Clock.now()
    if now < it.due { await sleep(it.due - now) }
    if Window.is_visible() and saved().has(it) { count_win(it.name, it.slide_count) }
  }
}

live other_tabs = storage.watch(storage_key, on.outside_change: count_overdue())

task count_on_return {
  loop {
    count_overdue()
    await presence.wait_for_return()
  }
}
