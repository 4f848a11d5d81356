// Slides, in the words that the page uses for them.
import ./slide { Aim, Gate, Slide, degrees_per_aim }

pub fn gate_text(gate: Gate) -> Text { "{gate} o'clock" }

pub fn aim_text(aim: Aim) -> Text {
  if aim == 0 { return "straight" }
  "{aim.abs() * degrees_per_aim}° {if aim < 0 { "left" } else { "right" }}"
}

pub fn slide_text(it: Slide) -> Text {
  "{gate_text(it.gate)}, {aim_text(it.aim)}, {it.pace.name}, {it.spin.name}"
}
