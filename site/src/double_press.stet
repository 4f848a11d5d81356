// Makes a double click or tap do just what a single one does, where its second half would do harm.

const second_half_within = 500ms

// A button that ignores the second half, which doesn't move the focus either. Keys always count.
pub view SinglePressButton(children: view(), on.press, ...button) {
  action await_second_half() {
    skip if running

    await sleep(second_half_within)
  }

  fn click(event: PointerEvent) {
    is_by_key = event.click_count == 0
    if not is_by_key {
      if await_second_half.running { return }
      await_second_half()
    }

    on.press()
  }

  <button
    ...
    on.click={click(event)}
    on.mousedown={if await_second_half.running { event.prevent_default() }}
  >
    children()
  </button>
}

data Spot { x: F64, y: F64, is_touch: Bool }

var spot: Spot? = none

// If the first half closes a dialog, the second lands on the page. Stet drops it on a button, but
// the table and the sliders act as soon as they're pressed. So the spot is shielded for as long as
// a press there would be a second half.
pub action shield(event: PointerEvent) {
  restart if running

  @spot = Spot { x: event.client_x, y: event.client_y, is_touch: event.touch }
  await sleep(second_half_within)
  @spot = none
}

// A press on it keeps it there until that's over, and leaves the focus where it is.
pub view Shield() {
  at = @spot else return

  <div
    class="shield"
    class.for-finger={at.is_touch}
    style.left="{at.x}px"
    style.top="{at.y}px"
    on.pointerdown={shield(event)}
    on.mousedown={event.prevent_default()}
  ></div>
}
