import test_tabs { css, open_tab, wait }
import ./player { heading_drawn, line_up, points_drawn }
import ./vector { Vector }

with test_tabs

test "the magnet waits at the gate that has the chosen number, facing its aim" {
  tab = open_tab("/")
  line_up(tab, 3, 2)
  expect tab.attribute(css(".magnet"), "transform") == "translate(5.35,0) rotate(-80)"
  expect tab.texts(css(`.gate[transform="translate(5.35,0)"]`)) == ["3"]
}

test "the magnet spins as its button and its arrow say, and its wake is its course so far" {
  (spin, sign) = each(("Clockwise", 1), ("Counterclockwise", -1))
  tab = open_tab("/")
  tab.set_frame_rate(10)
  line_up(tab, 6, 0, pace: "Brisk", spin: spin)
  expect tab.texts(css(`.settings [aria-pressed="true"]`)) == ["Brisk", spin]
  expect tab.attribute(css(".waiting g"), "transform") == "scale({sign} 1)"

  course = points_drawn(tab, ".course")
  tab.click("Slide")
  wait(600ms)
  wake = points_drawn(tab, ".wake")
  expect 24 <= wake.size <= 36 and wake == course[..wake.size]
  expect tab.count(css(".magnet[transform^='translate({course[wake.size]})']")) == 1

  // It set off pointing north, and turns a twentieth of a radian each tick.
  turned = F64(sign * (wake.size + 1)) / 20.0
  expect heading_drawn(tab, ".magnet").distance(Vector.toward(turned.to_degrees())) < 0.01
}
