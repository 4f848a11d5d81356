// Keeps each table's pattern in the browser, and the same in every tab that's in free play.
import storage
import ./board { Layout }
import ./game { Slides }
import ./patterns { Patterns }
import ./session

live slot = storage.slot("patterns", Patterns {}, on.outside_change: follow_other_tab())

pub fn left_on(layout: Layout) -> Slides { @slot.value.left_on(layout) }

// Whatever changes the slides in free play, they're saved.
task keep_pattern {
  restart on session.slides

  :free(layout) = session.source else return
  made = Slides(session.slides)
  if made != left_on(layout) { @slot.change(it => it.keep(layout, made)) }
}

// Otherwise this tab's next slide would be saved over the other's.
fn follow_other_tab() {
  if session.source is :free(layout) and session.slides != left_on(layout) { session.reload_game() }
}
