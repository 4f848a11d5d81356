// Points and directions on the table, where x grows to the right and y grows downward.
//
// The needles magnify the smallest difference, so a recorded slide only plays back if every browser
// computes the same bits. The simulation therefore keeps to the operations that IEEE 754 makes
// exact, which are +, -, *, / and the square root.

pub data Vector { x: F64 = 0.0, y: F64 = 0.0 }
pub Vector is vector

// The unit vector for a bearing, in degrees clockwise from north. It's rounded so that the last
// bits of a sine don't matter.
pub fn Vector.toward(degrees: F64) -> Vector {
  angle = degrees.to_radians()
  Vector { x: rounded(angle.sin()), y: rounded(-angle.cos()) }
}

fn rounded(x: F64) -> F64 { (x * 1e9).round() / 1e9 }

// Degrees clockwise from north, from -180 to 180. This is for drawing and pointing, and not for the
// simulation.
pub fn Vector.bearing(self) -> F64 { @x.atan2(-@y).to_degrees() }

pub fn Vector.dot(self, other: Vector) -> F64 { @x * other.x + @y * other.y }

// This is positive if `other` lies clockwise of this vector.
pub fn Vector.cross(self, other: Vector) -> F64 { @x * other.y - @y * other.x }

pub fn Vector.length(self) -> F64 { @dot(self).sqrt() }

pub fn Vector.distance(self, other: Vector) -> F64 { (self - other).length() }

pub fn Vector.unit(self) -> Vector { self / @length() }

// Turns a unit vector clockwise, by very nearly `radians` if that's small.
pub fn Vector.nudged(self, radians: F64) -> Vector {
  Vector { x: @x - @y * radians, y: @y + @x * radians }.unit()
}

expect Vector.toward(0.0) == Vector { y: -1.0 }
expect Vector.toward(90.0) == Vector { x: 1.0 }
expect Vector.toward(-120.0).bearing().is_near(-120.0, 1e-6)
expect Vector.toward(10.0).cross(Vector.toward(20.0)) > 0.0
expect Vector.toward(30.0).nudged(0.01).bearing().is_near(30.573, 1e-3)
