import random
import test_tabs { BrowserTab, css, open_tab }
import ./player { gate_and_aim, line_up, slides_made }

with test_tabs

fn drag_through(tab: BrowserTab, points: [(F64, F64)]) {
  for i, (x, y) in points {
    tab.point_at(css(".tabletop"), x, y)
    if i == 0 { tab.pointer_down() }
  }
}

test "dragging from a gate onto the glass and letting go makes a slide" {
  tab = open_tab("/")

  // From 9 o'clock, a point 5.35 ahead and 0.47 to the left is 5 degrees off.
  drag_through(tab, [(-5.35, 0.0), (0.0, -0.47)])
  expect slides_made(tab).is_empty()
  tab.pointer_up()
  expect slides_made(tab) == ["9 o'clock, 5° left, gentle, clockwise"]
}

test "carrying the magnet round the rail only changes its gate, even if the hand strays a little" {
  tab = open_tab("/")
  drag_through(tab, [(0.0, 5.35), (4.6, 0.0)])
  tab.pointer_up()
  expect gate_and_aim(tab) == ["3 o'clock", "straight"] and slides_made(tab).is_empty()
}

test "a drag that begins on the glass only aims, and stops aiming when it's let go" {
  tab = open_tab("/")
  drag_through(tab, [(0.0, 0.0), (3.0, 2.35)])
  tab.pointer_up()
  tab.point_at(css(".tabletop"), -3.0, 0.0)
  expect gate_and_aim(tab) == ["6 o'clock", "45° right"] and slides_made(tab).is_empty()
}

test "letting go off the glass calls the slide off" {
  tab = open_tab("/")
  drag_through(tab, [(-5.35, 0.0), (0.0, 0.0), (5.5, 0.0)])
  tab.pointer_up()
  expect gate_and_aim(tab) == ["9 o'clock", "straight"] and slides_made(tab).is_empty()
}

test "an interrupted touch makes no slide, and keeps its aim unless a second finger had joined it" {
  tab = open_tab("/")
  tabletop = css(".tabletop")
  tab.finger_down(tabletop, -5.35, 0.0)
  tab.finger_move(tabletop, 0.0, 0.0)
  (is_joined, gate) = each((false, "9 o'clock"), (true, "6 o'clock"))
  if is_joined {
    tab.finger_down(tabletop, 1.0, 3.0, finger: 2)
    tab.finger_up(finger: 2)
  }

  tab.cancel_touch()
  expect gate_and_aim(tab) == [gate, "straight"] and slides_made(tab).is_empty()

  tab.finger_down(tabletop, 5.35, 0.0)
  tab.finger_move(tabletop, 0.0, 0.0)
  tab.finger_up()
  expect slides_made(tab) == ["3 o'clock, straight, gentle, clockwise"]
}

test "only the main button aims" {
  tab = open_tab("/")
  tab.type("Aim", "4")
  tab.right_click(css(".tabletop"))
  expect gate_and_aim(tab) == ["6 o'clock", "20° right"]
  drag_through(tab, [(0.0, 0.0)])
  expect gate_and_aim(tab) == ["6 o'clock", "straight"]
}

test "a pinch from two gates toward the middle makes no slide, and changes nothing" {
  tab = open_tab("/")
  tabletop = css(".tabletop")
  tab.finger_down(tabletop, -5.35, 0.0)
  tab.finger_down(tabletop, 5.35, 0.0, finger: 2)
  tab.finger_move(tabletop, -0.5, 0.0)
  tab.finger_move(tabletop, 0.5, 0.0, finger: 2)
  for finger in [1, 2] { tab.finger_up(finger: finger) }
  expect slides_made(tab).is_empty() and gate_and_aim(tab) == ["6 o'clock", "straight"]
}

// These are on two gates, on the glass, and in a corner that's off the table.
const spots: List<(Text, F64, F64)> = [
  (".tabletop", -5.35, 0.0),
  (".tabletop", 0.0, 5.35),
  (".tabletop", 0.0, 0.0),
  (".tabletop", 2.0, -3.0),
  (".stage", 5.0, 5.0),
]

test "wherever two or three fingers land, move and lift, they leave the lined-up slide as it was" {
  set_time_limit(5m)
  var rng = random.new(1)
  tab = open_tab("/")
  line_up(tab, 2, -4)
  for first in spots {
    for second in spots {
      // The first finger may be dragged anywhere before the second joins it.
      dragged = spots[rng.below(spots.size)]
      tab.finger_down(css(first.0), first.1, first.2)
      tab.finger_move(css(dragged.0), dragged.1, dragged.2)
      tab.finger_down(css(second.0), second.1, second.2, finger: 2)

      var down: List<Int> = [1, 2]
      while not down.is_empty() {
        (finger, (target, x, y)) = (1 + rng.below(3), spots[rng.below(spots.size)])
        if not down.has(finger) {
          if rng.below(3) > 0 { continue }
          tab.finger_down(css(target), x, y, finger: finger)
          down.push(finger)
        } else if rng.below(2) == 0 {
          tab.finger_move(css(target), x, y, finger: finger)
        } else {
          tab.finger_up(finger: finger)
          down.retain(it => it != finger)
        }
      }

      expect slides_made(tab).is_empty() and gate_and_aim(tab) == ["2 o'clock", "20° left"]
    }
  }
}
