// The page's address: what it opens, why it sometimes can't, and how it changes.
import router
import storage
import widgets/toasts
import ./catalog { levels }
import ./code
import ./days { Availability }
import ./saved_scores
import ./sources { Source }
import ./today

live asked_link = router.query("puzzle")

pub live linked = code.decode(@asked_link else "")
pub live asked_day = if @asked_link is none { router.query("day") } else { none }

// The name of the level that was last opened or played, in any tab.
live last_level = storage.slot("last_level", "", shows_notice: false)

pub fn remember_level(index: Int) { @last_level.set(levels[index].name()) }

// What the address opens.
pub fn source() -> Source {
  if @linked is some(shared) { return :link(shared) }
  if @asked_day is some(text) and days.availability(text, today.date) is :out(day) {
    return :day(day)
  }

  last = @last_level.value
  if levels.find_where(level => level.name() == last) is some(index)
      and not saved_scores.progress.is_solved(last) {
    return :level(index)
  }

  :level(saved_scores.unsolved_level(from: 0) else 0)
}

pub fn move_on(from: Source, to: Source) {
  next: Href = if to is :day(day) { "/?day={day}" } else { "/" }

  // Once the player has moved on from a link, Back returns to it and a reload doesn't.
  if from is :link(_) {
    router.step(next)
  } else if to is :day(_) or @asked_link is not none or @asked_day is not none {
    router.replace(next)
  }
}

pub fn explain_if_link_is_broken() {
  if @asked_link is not none and @linked is none {
    toasts.show("That link has no puzzle in it, so here's one of ours.", kind: :warning)
  }
}

// If a day can't be played, this tells the player why.
pub fn explain_day(availability: Availability) {
  match availability {
    :out(_) => {}
    :not_out_yet => toasts.show("That day's puzzle isn't out yet.", kind: :warning)
    :no_such_day => toasts.show("There's no puzzle for that day.", kind: :warning)
  }
}
