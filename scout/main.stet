// Looks for slides that make a good puzzle, and prints them for site/src/catalog.stet.
//
//     stet run scout/main.stet -- LAYOUT SLIDES SEED
import random
import /site/src/board { Board, Layout }
import /site/src/compass { reading }
import /site/src/needles { Frame, settle, swing }
import /site/src/slide { Magnet, Pace, Slide, Spin, max_aim }

const tries_per_slide = 500

fn main() -> u8 {
  [name, count, seed] = Env.args() else return usage()
  board = Board(Layout.from_name(name) else return usage())
  var rng = random.new(seed.to_int() else return usage())
  var slides = List<Slide>()
  for _ in 0..(count.to_int() else return usage()) {
    start = board.after(slides)
    candidates = List.filled_by(tries_per_slide, _ => random_slide(edit rng))
    fresh = candidates.filter(it => slides.all(earlier => earlier.gate != it.gate))
    best = fresh.max_by(it => merit(board, start, it)) else panic("there are no candidates")
    Console.print("{as_source(best)},  // merit {merit(board, start, best)}")
    slides.push(best)
  }

  0
}

fn usage() -> u8 {
  Log.line("Give a layout, a number of slides and a seed, as in: rings 2 7")
  2
}

fn as_source(it: Slide) -> Text {
  "Slide \{ gate: {it.gate}, aim: {it.aim}, pace: :{it.pace.name}, spin: :{it.spin.name} }"
}

fn random_slide(edit rng: random.Rng) -> Slide {
  Slide {
    gate: 1 + rng.below(12),
    aim: rng.below(2 * max_aim + 1) - max_aim,
    pace: Pace.all[rng.below(2)],
    spin: Spin.all[rng.below(2)],
  }
}

// A good slide turns many needles, and some of them more than a second after the magnet has gone.
fn merit(board: Board, start: Frame, candidate: Slide) -> Int {
  course = candidate.course(board.studs)
  if not is_shapely(course) { return 0 }
  frames = swing(board.pivots, start, course)
  end = frames[frames.size - 1]
  if not is_fair(board, end) { return 0 }
  min(turned(start, end), 22) + turned(frames[course.size + 60], end)
}

// The course is a long one, and bends by more than 45 degrees without bouncing.
fn is_shapely(course: [Magnet]) -> Bool {
  if not (150 <= course.size <= 300) { return false }
  steps = List.filled_by(course.size - 1, i => (course[i + 1].position - course[i].position).unit())
  for i in 1..steps.size {
    if steps[i - 1].dot(steps[i]) < 0.99 { return false }
  }

  steps[0].dot(steps[steps.size - 1]) < 0.7
}

// The needles have really stopped, and each is within 19 degrees of how it's read.
fn is_fair(board: Board, end: Frame) -> Bool {
  end.all(needle => needle.dot(reading(needle).heading()) > 0.945)
    and turned(end, settle(board.pivots, end, [])) == 0
}

fn turned(from: Frame, to: Frame) -> Int {
  from.size - compass.score(from.map(reading), to.map(reading)).matches
}
