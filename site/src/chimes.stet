// Each direction has a note, which rings as a needle swings into it. So a spreading flip is heard
// as well as seen, and dies away as the needles settle.
import browser
import ./compass { Direction, reading }
import ./session

// The scale is pentatonic, so any of its notes sound well together.
const pitches = [392.0, 440.0, 523.25, 587.33, 659.25, 783.99, 880.0, 1046.5]

pub var is_on = false

// A browser allows sound only after a click, so this is made when the sound is turned on.
var audio: AudioContext? = none

pub fn toggle() {
  if @audio is none and window.supports("AudioContext") { @audio = AudioContext() }
  @is_on = not @is_on
}

task follow_needles {
  run while @is_on and session.phase != :resting

  loop {
    before = session.frame.map(reading)
    await sleep(90ms)
    turned = newly_read(before, session.frame.map(reading))
    if not turned.is_empty() { ring(turned[Random.below(turned.size)]) }
  }
}

task celebrate {
  run while @is_on and session.is_solved

  for direction in Direction.all {
    ring(direction)
    await sleep(70ms)
  }
}

fn newly_read(before: [Direction], after: [Direction]) -> List<Direction> {
  var turned = List<Direction>()
  for i, direction in after {
    if before.get(i) != direction { turned.push(direction) }
  }

  turned
}

expect newly_read([:north, :east, :west], [:north, :south, :west]) == [:south]

fn ring(direction: Direction) {
  context = @audio else return
  now = context.current_time
  tone = OscillatorNode(context, frequency: pitches[Int(direction)], type: :sine)
  volume = GainNode(context)
  volume.gain.set_value_at_time(0.0, now)
  volume.gain.linear_ramp_to_value_at_time(0.06, now + 0.005)
  volume.gain.exponential_ramp_to_value_at_time(0.0005, now + 0.8)
  tone.connect(volume)
  volume.connect(context.destination)
  tone.start(now)
  tone.stop(now + 0.8)
}
