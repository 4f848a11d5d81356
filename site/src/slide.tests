pub fn every_slide() -> List<Slide> {
  var slides = List<Slide>()
  for gate in 1..=12 {
    for aim in -10..=10 {
      for pace in Pace.all {
        for spin in Spin.all { slides.push(Slide { gate, aim, pace, spin }) }
      }
    }
  }

  slides
}

fn end_of(slide: Slide, studs: [Vector]) -> Vector {
  slide.course(studs).last()?.position else panic("the magnet never left its gate")
}

test "with no studs, the magnet crosses to the opposite gate at its pace" {
  expect end_of(Slide { gate: 9 }, []).distance(Vector { x: 5.35 }) < 0.05

  // The table is 10.7 across, which takes 5.35 seconds at 2, and 3.34 at 3.2.
  expect Slide { gate: 9 }.course([]).size == 321
  expect Slide { gate: 9, pace: :brisk }.course([]).size == 200
}

test "aiming 30 degrees right from 6 o'clock arrives at 2 o'clock" {
  expect end_of(Slide { gate: 6, aim: 6 }, []).distance(gate_position(2)) < 0.05
}

test "a stud bends the course toward itself, and bends a gentle slide more" {
  studs = [Vector { y: 1.5 }]
  brisk = end_of(Slide { gate: 9, pace: :brisk }, studs)
  expect 1.0 < brisk.y < end_of(Slide { gate: 9 }, studs).y
}

test "a magnet that meets a stud head on comes back" {
  expect end_of(Slide { gate: 9 }, [Vector {}]).distance(gate_position(9)) < 0.1
}

test "the magnet turns three radians a second, the way that it was spun" {
  clockwise = Slide { gate: 6 }.course([])[29]
  counterclockwise = Slide { gate: 6, spin: :counterclockwise }.course([])[29]
  expect clockwise.north.bearing().is_near(85.9, 0.1)
  expect counterclockwise.north.bearing().is_near(-85.9, 0.1)
}

test "spin doesn't change where the magnet goes" (slide: Slide) {
  studs = [Vector { y: 1.5 }, Vector { x: -2.0 }]
  expect end_of(Slide { ..slide, spin: :clockwise }, studs)
    == end_of(Slide { ..slide, spin: :counterclockwise }, studs)
}
