// Text for the attributes of SVG shapes.
import ./vector { Vector }

pub fn point(at: Vector) -> Text { "{at.x.round_to(3)},{at.y.round_to(3)}" }

pub fn points(line: [Vector]) -> Text { line.map(point).join(" ") }

pub fn move_to(at: Vector) -> Text { "translate({point(at)})" }

// Turns a shape that's drawn pointing north.
pub fn turn_to(heading: Vector) -> Text { "rotate({heading.bearing().round_to(1)})" }

expect points([Vector { x: 0.12345 }, Vector { y: -2.0 }]) == "0.123,0 0,-2"
expect turn_to(Vector { x: -1.0 }) == "rotate(-90)"
