// If the first half of a double click or tap closes a dialog, the second lands on the page. Stet
// drops it on a button, but the table and the sliders act as soon as they're pressed. So the spot
// is shielded for as long as a press there would be a second half.

data Spot { x: F64, y: F64, is_touch: Bool }

var spot: Spot? = none

pub action shield(event: PointerEvent) {
  restart if running

  @spot = Spot { x: event.client_x, y: event.client_y, is_touch: event.touch }
  await sleep(500ms)
  @spot = none
}

// A press on it keeps it there until that's over, and leaves the focus where it is.
pub view Shield() {
  at = @spot else return

  <div
    class="shield"
    class.for-finger={at.is_touch}
    style.left="{at.x}px"
    style.top="{at.y}px"
    on.pointerdown={shield(event)}
    on.mousedown={event.prevent_default()}
  ></div>
}
