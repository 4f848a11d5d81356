// The marks that a puzzle's recorded slides left on the glass. One notch of aim can change half the
// needles, so the picture alone would leave the player guessing. The scuffs show where the magnet
// went, but not how it spun or which slide came first.
import ./slide { Slide }
import ./vector { Vector }

const length = 0.7

// A path follows a scuff if it comes this close to every point of it.
const tolerance = 0.09

pub data Scuff { points: List<Vector> }

// The scuffs that one slide left, spread evenly along its path.
pub data Track { slide: Slide, scuffs: List<Scuff> }

pub fn Track.new(slide: Slide, studs: [Vector], count: Size) -> Track {
  path = slide.path(studs)
  scuffs = List.filled_by(count, i => scuff_at(path, (i + 1) * path.size / (count + 1)))
  Track { slide, scuffs }
}

pub fn Track.is_followed_by(self, path: [Vector]) -> Bool {
  @scuffs.all(scuff => scuff.is_followed_by(path))
}

// Each slide wipes off the first track that has its course. It wipes only one, since a link's
// puzzle may take the same course twice.
pub fn tracks_left(tracks: [Track], made: [Slide]) -> List<Track> {
  // Nobody who has a recorded slide still to make is left without a track to follow.
  claim tracks.size - made.size <= result.size <= tracks.size

  // Each gate, aim and pace loses a track for each slide that's made with them, and no more.
  claim every it: Slide { tracks_along(it, result) == tracks_owed(it, tracks, made) }

  var left: List<Track> = copy tracks
  for i, next in made {
    invariant every it: Slide { tracks_along(it, left) == tracks_owed(it, tracks, made[..i]) }

    if left.find_where(track => track.slide.has_course_of(next)) is some(at) { _ = left.remove(at) }
  }

  left
}

spec fn tracks_along(it: Slide, tracks: [Track]) -> Int {
  tracks.count(track => track.slide.has_course_of(it))
}

spec fn tracks_owed(it: Slide, tracks: [Track], made: [Slide]) -> Int {
  max(0, tracks_along(it, tracks) - made.count(other => other.has_course_of(it)))
}

fn scuff_at(path: [Vector], middle: Int) -> Scuff {
  var from = middle, to = middle
  while from > 0 and path[from - 1].distance(path[middle]) < length / 2.0 { from -= 1 }
  while to < path.size and path[to].distance(path[middle]) < length / 2.0 { to += 1 }

  Scuff { points: path[from..to] }
}

// The path has to pass the scuff's points in order, so going the wrong way doesn't count.
pub fn Scuff.is_followed_by(self, path: [Vector]) -> Bool {
  var at = 0
  for point in @points {
    at += path[at..].find_where(step => step.distance(point) < tolerance) else return false
  }

  true
}

pub fn Scuff.tip(self) -> Vector { @points[@points.size - 1] }

pub fn Scuff.heading(self) -> Vector { @tip() - @points[@points.size - 2] }
