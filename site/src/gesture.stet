// Follows a mouse or a finger on the table. A press on the rail picks up the magnet, which is slid
// if it's let go over the glass. A press on the glass only aims. Two fingers are a pinch, which is
// left to the browser.
import browser
import ./pointing { aim_toward, is_on_glass, nearest_gate }
import ./session
import ./slide { Slide, glass_radius }
import ./vector { Vector }

// The table's drawing is a square of this size, with the middle of the glass at its center.
pub const span = 12.0

// A hand that carries the magnet round the rail may stray this far onto the glass.
const leeway = 0.5

type Intent = carry | throw | aim
data Grip { pointer: Int, intent: Intent, plan_before: Slide }

var grip: Grip? = none

pub fn press(event: PointerEvent) {
  if event.button != 0 or @grip is not none or not session.can_slide { return }

  @grip = Grip {
    pointer: event.id,
    intent: if is_on_glass(point_of(event)) { :aim } else { :carry },
    plan_before: session.plan,
  }

  drag(event)
}

pub fn drag(event: PointerEvent) {
  intent = intent_of(event) else return
  point = point_of(event)
  if intent == :carry and point.length() > glass_radius - leeway {
    session.line_up(Slide { ..session.plan, gate: nearest_gate(point) })
    return
  }

  if intent == :carry and edit @grip is some(held) { held.intent = :throw }
  session.line_up(Slide { ..session.plan, aim: aim_toward(session.plan.gate, point) })
}

pub fn release(event: PointerEvent) {
  if intent_of(event) is some(:throw) and is_on_glass(point_of(event)) { session.launch() }
  cancel(event)
}

pub fn cancel(event: PointerEvent) {
  if intent_of(event) is not none { @grip = none }
}

// A finger that joins another, on the table or off it, undoes the press that has the grip. The
// window hears of it after the table does, so that may be its own.
task give_way_to_pinch {
  window.on_pointerdown(event => {
    if not event.is_primary and @grip.take() is some(held) { session.line_up(held.plan_before) }
  })
}

// If the slide is made some other way in the middle of a drag, letting go mustn't make another.
task let_go {
  run while not session.can_slide

  @grip = none
}

// This is none for any pointer but the one that has the grip.
fn intent_of(event: PointerEvent) -> Intent? {
  held = try @grip
  if held.pointer == event.id { held.intent } else { none }
}

fn point_of(event: PointerEvent) -> Vector {
  Vector { x: event.x, y: event.y } * (span / event.width) - span / 2.0
}
