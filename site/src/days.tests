import ./board { Board, Layout }
import ./catalog
import ./compass { Direction, reading }
import ./needles { settle }
import ./scuffs { Track }
import ./slide { every_slide }

fn day_after(count: Int) -> Date { first_day.plus_days(count) else panic("that's too late") }

// One turn of the almanac has every puzzle that there will ever be.
fn puzzles_on(layout: Layout) -> List<Puzzle> {
  days = List.filled_by(almanac.size / 6, i => day_after(6 * i + Int(layout)))
  days.map(day => puzzle_for(day))
}

test "the tables take turns, and the weekday says how many slides, to the end of the calendar" {
  set_time_limit(5m)
  tables = ["furrows", "rings", "honeycomb", "shoal", "basket", "sunflower"]
  expect almanac.size % 42 == 0
  for i, entry in almanac {
    parts = entry.split('-').list()
    expect parts[0] == tables[i % 6]
    expect parts.size - 1 == [1, 1, 2, 2, 2, 3, 3][day_after(i).weekday() - 1]
  }

  last = days_between(first_day, Date { year: 9999, month: 12, day: 31 })
  for count in [0, 1, 377, 378, 379, 756, 10_000, last] {
    puzzle = puzzle_for(day_after(count))
    expect puzzle.board.layout.name == tables[count % 6]
    expect puzzle.recording.size == [1, 1, 2, 2, 2, 3, 3][day_after(count).weekday() - 1]
    expect code.encode(puzzle) == almanac[count % 378]
  }
}

test "a day's needles have really stopped, and at least a third differ from the start" {
  set_time_limit(5m)
  for puzzle in puzzles_on(each(Layout.all)) {
    (board, count) = (puzzle.board, puzzle.picture.size)
    changed = List.filled_by(count, i => reading(board.opening[i]) != puzzle.picture[i])
    expect 3 * changed.count(it => it) >= count

    end = board.after(puzzle.recording)
    later = settle(board.pivots, settle(board.pivots, end, []), [])
    expect later.map(reading) == puzzle.picture
    for i, needle in end { expect needle.dot(later[i]) > 1.0.to_radians().cos() }
  }
}

test "no day's slide can be left out, and a day of two or three can't be won in one" {
  set_time_limit(10m)
  board = Board(each(Layout.all))
  made_in_one = Set.of(every_slide().map(it => board.after([it]).map(reading)))
  for puzzle in puzzles_on(board.layout) {
    expect made_in_one.has(puzzle.picture) == (puzzle.recording.size == 1)
    for i in 0..puzzle.recording.size {
      others = puzzle.recording[..i] + puzzle.recording[i + 1..]
      expect board.after(others).map(reading) != puzzle.picture
    }
  }
}

test "each of a day's slides leaves four scuffs that fit just one gate, aim and pace" {
  set_time_limit(5m)
  board = Board(each(Layout.all))
  slides = every_slide()
  paths = slides.map(it => it.path(board.studs))
  for recorded in puzzles_on(board.layout).flat_map(puzzle => puzzle.recording) {
    track = Track(recorded, board.studs, 4)
    for i, other in slides {
      expect track.is_followed_by(paths[i]) == other.has_course_of(recorded)
    }
  }
}

test "no day's picture is one of the twelve's, or comes twice within 365 days" {
  set_time_limit(5m)
  var seen: Set<List<Direction>> = Set.of(catalog.puzzles.map(puzzle => puzzle.picture))
  for count in 0..almanac.size { seen.add(puzzle_for(day_after(count)).picture) }

  expect seen.size == 12 + almanac.size and almanac.size > 365
}
