// A slide is all that the player chooses, and its course is where the magnet then goes.
import json { Json }
import ./vector { Vector }

// Lengths are in units of about the gap between two needles, from the middle of the glass.
pub const glass_radius = 4.85
pub const rail_radius = 5.35
pub const magnet_radius = 0.36
pub const stud_radius = 0.26

// The simulation moves in whole ticks, whatever the screen's frame rate.
pub const ticks_per_second = 60
pub const tick_seconds = 1.0 / 60.0

// A magnet that the studs have trapped is lifted off after this long.
pub const max_glide_ticks = 7 * ticks_per_second

pub const max_aim = 10
pub const degrees_per_aim = 5

const stud_pull = 5.0

// The gates stand round the rail like the hours on a clock.
pub type Gate = Int where 1 <= it <= 12

// Notches to the right of straight across, as seen from the gate.
pub type Aim = Int where -max_aim <= it <= max_aim

pub table Pace | label: Str | speed: F64 {
  gentle       | "Gentle"   | 2.0
  brisk        | "Brisk"    | 3.2
}

pub table Spin     | label: Str         | radians_per_second: F64 {
  clockwise        | "Clockwise"        | 3.0
  counterclockwise | "Counterclockwise" | -3.0
}

// Every part has a few fixed settings, so a player can repeat a recorded slide exactly.
pub data Slide { gate: Gate, aim: Aim = 0, pace: Pace = :gentle, spin: Spin = :clockwise }
pub Slide is Json
pub Pace is Json
pub Spin is Json

// Spin doesn't change where the magnet goes.
pub fn Slide.has_course_of(self, other: Slide) -> Bool {
  @gate == other.gate and @aim == other.aim and @pace == other.pace
}

pub data Magnet { position: Vector, north: Vector }

pub fn gate_bearing(gate: Gate) -> F64 { F64(gate * 30) }

pub fn gate_position(gate: Gate) -> Vector { Vector.toward(gate_bearing(gate)) * rail_radius }

pub fn Slide.heading(self) -> Vector {
  Vector.toward(gate_bearing(@gate) + 180.0 + F64(@aim * degrees_per_aim))
}

// The magnet as it waits at its gate.
pub fn Slide.magnet(self) -> Magnet { Magnet { position: gate_position(@gate), north: @heading() } }

// Where the magnet is after each tick that it spends on the glass. The needles are too light to
// move it, so this doesn't depend on them.
pub fn Slide.course(self, studs: [Vector]) -> List<Magnet> {
  // The magnet is always removed in the end, and never goes through a stud.
  claim result.size <= 7 * 60
  claim every magnet in result {
    every stud in studs {
      not (magnet.position.distance(stud) < magnet_radius + stud_radius)
    }
  }

  var course = List<Magnet>(), magnet = @magnet(), velocity = @heading() * @pace.speed
  var has_just_bounced = false
  for _ in 0..max_glide_ticks {
    velocity += pull(studs, magnet.position) * tick_seconds
    next = magnet.position + velocity * tick_seconds
    if next.length() > rail_radius { break }

    if studs.first_where(stud => next.distance(stud) < magnet_radius + stud_radius) is some(stud) {
      // At a graze, a bounce from where the magnet would be can turn it back into the stud. One
      // from where it is leads away.
      contact = if has_just_bounced { magnet.position } else { next }
      velocity = bounced(velocity, (contact - stud).unit())
      has_just_bounced = true
      continue
    }

    has_just_bounced = false
    north = magnet.north.nudged(@spin.radians_per_second * tick_seconds)
    magnet = Magnet { position: next, north }
    course.push(magnet)
  }

  course
}

pub fn Slide.path(self, studs: [Vector]) -> List<Vector> {
  @course(studs).map(magnet => magnet.position)
}

// Iron draws the magnet whichever pole faces it. The pull reaches further than real iron's, which
// makes for wide curves.
fn pull(studs: [Vector], position: Vector) -> Vector {
  var total = Vector {}
  for stud in studs {
    offset = stud - position
    softened = offset.dot(offset) + 0.3
    total += offset * (stud_pull / (softened * softened.sqrt()))
  }

  total
}

fn bounced(velocity: Vector, normal: Vector) -> Vector {
  velocity - normal * (2.0 * velocity.dot(normal))
}
