// What a point on the table stands for, when the player presses or drags there.
import ./slide { Aim, Gate, degrees_per_aim, gate_position, glass_radius, max_aim }
import ./vector { Vector }

pub fn is_on_glass(point: Vector) -> Bool { point.length() < glass_radius }

pub fn nearest_gate(point: Vector) -> Gate {
  hour = (point.bearing() / 30.0).round().to_int_clamped(-6, 6)
  if hour > 0 { hour } else { hour + 12 }
}

// The aim that sets off most nearly toward a point.
pub fn aim_toward(gate: Gate, point: Vector) -> Aim {
  across = -gate_position(gate)
  wanted = point - gate_position(gate)
  degrees = across.cross(wanted).atan2(across.dot(wanted)).to_degrees()
  (degrees / degrees_per_aim).round().to_int_clamped(-max_aim, max_aim)
}

test "pointing at a gate, or along a slide's heading, picks that gate and that aim" (
  it: slide.Slide,
) {
  expect nearest_gate(gate_position(it.gate)) == it.gate
  expect aim_toward(it.gate, gate_position(it.gate) + it.heading() * 3.0) == it.aim
}

expect aim_toward(6, gate_position(5)) == max_aim
