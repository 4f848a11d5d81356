// Compares the player's slides with the recorded ones. Three tracks can be played in 48 ways, and
// the score says little until the last slide, so the page tells the player where they went astray.
import ./slide { Slide }

// The numbers count slides from 1.
pub type Standing = on_course | wrong_spin_or_order(Int) | off_the_tracks(Int)

pub fn standing(made: [Slide], recording: [Slide]) -> Standing {
  // Nobody is told that they're on course unless the rest of the recording would finish the job.
  claim (result == :on_course) == (made.size <= recording.size and made == recording[..made.size])

  // The slide that's named is the first that differs, so nobody is told to take back a right one.
  claim if result is :wrong_spin_or_order(number) | :off_the_tracks(number) {
    1 <= number <= made.size
      and recording.get(number - 1) != made[number - 1]
      and every i in 0..number - 1 { recording.get(i) == made[i] }
  }

  // Nobody is sent to try another spin or order unless a slide that's still to come has that
  // course.
  claim if result is :wrong_spin_or_order(number) | :off_the_tracks(number) {
    (result is :wrong_spin_or_order(_))
      == (any i in number - 1..recording.size { recording[i].has_course_of(made[number - 1]) })
  }

  for i, it in made {
    if recording.get(i) == it { continue }
    has_track = recording[i..].any(recorded => Slide { ..recorded, spin: it.spin } == it)
    return if has_track { :wrong_spin_or_order(i + 1) } else { :off_the_tracks(i + 1) }
  }

  :on_course
}

test "the first slide that differs is the one that's named" {
  (first, second, other) = (Slide { gate: 1 }, Slide { gate: 2 }, Slide { gate: 2, pace: :brisk })
  recording = [first, second]
  expect standing([first], recording) == :on_course
  expect standing([second, other], recording) == :wrong_spin_or_order(1)
  expect standing([first, Slide { ..second, spin: :counterclockwise }], recording)
    == :wrong_spin_or_order(2)
  expect standing([first, other], recording) == :off_the_tracks(2)
}
