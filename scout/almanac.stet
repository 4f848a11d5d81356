// Finds a fair puzzle for each day, and prints their codes. This made site/src/almanac.txt, which
// has been published and so must never be made differently.
//
//     stet run scout/almanac.stet
import random
import /site/src/board { Board, Layout }
import /site/src/catalog
import /site/src/code
import /site/src/compass { Direction, reading }
import /site/src/needles { Frame, settle }
import /site/src/puzzle { Puzzle, Recording }
import /site/src/scuffs { Track }
import /site/src/slide { Pace, Slide, Spin, max_aim }

const day_count = 378

// 1 January 2027 is a Friday.
const slides_from_friday = [2, 3, 3, 1, 1, 2, 2]

// A slide earns its place if leaving it out changes this many needles.
const least_effect = 4

// A course that only clips the edge of the glass has no room for four scuffs.
const least_ticks = 120

// What's worked out once for each table.
data Survey { board: Board, usable: List<Slide>, made_in_one: Set<List<Direction>> }

fn main() {
  surveys = Layout.all.map(layout => survey(Board(layout)))
  var rng = random.new(2027)
  var pictured = Set.of(catalog.puzzles.map(puzzle => puzzle.picture))
  for day in 0..day_count {
    known = surveys[day % surveys.size]
    loop {
      slides = rng.sample(known.usable, slides_from_friday[day % 7])
      if Set.of(slides.map(it => it.gate)).size < slides.size { continue }
      puzzle = Puzzle.record(known.board, Recording(slides)) else continue
      if pictured.has(puzzle.picture) or not is_fair(puzzle, known) { continue }
      pictured.add(puzzle.picture)
      Console.print(code.encode(puzzle))
      break
    }
  }
}

fn survey(board: Board) -> Survey {
  var slides = List<Slide>()
  for gate in 1..=12 {
    for aim in -max_aim..=max_aim {
      for pace in Pace.all {
        for spin in Spin.all { slides.push(Slide { gate, aim, pace, spin }) }
      }
    }
  }

  // Each course is here once for each spin.
  paths = slides.map(it => it.path(board.studs))
  usable = slides.filter(it => {
    track = Track(it, board.studs, 4)
    it.path(board.studs).size >= least_ticks
      and paths.count(path => track.is_followed_by(path)) == Spin.all.size
  })

  Survey { board, usable, made_in_one: Set.of(slides.map(it => board.after([it]).map(reading))) }
}

fn is_fair(puzzle: Puzzle, known: Survey) -> Bool {
  (board, recording) = (puzzle.board, puzzle.recording)
  3 * misses(board.opening, puzzle) >= puzzle.picture.size
    and (recording.size == 1 or not known.made_in_one.has(puzzle.picture))
    and has_stopped(board, board.after(recording))
    and recording.all(skipped => {
      misses(board.after(recording.filter(it => it != skipped)), puzzle) >= least_effect
    })
}

// Each needle is within 19 degrees of how it's read, and moves less than one in 20 seconds more.
fn has_stopped(board: Board, end: Frame) -> Bool {
  if end.any(needle => needle.dot(reading(needle).heading()) <= 0.945) { return false }
  var later = copy end
  for _ in 0..4 {
    later = settle(board.pivots, later, [])
    for i, needle in later {
      if needle.distance(end[i]) >= 0.017 { return false }
    }
  }

  true
}

fn misses(frame: Frame, puzzle: Puzzle) -> Int {
  frame.size - compass.score(frame.map(reading), puzzle.picture).matches
}
