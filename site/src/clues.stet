// What the table tells the player: the scuffs on its glass, and which needles don't match.
import ./catalog { levels }
import ./field { Miss }
import ./scuffs { Scuff, Track }
import ./session
import ./svg
import ./watching

live scuffs_per_slide = if session.source is :level(index) {
  levels[index].scuffs_per_slide
} else {
  4
}

live tracks = session.recording.map(it => Track(it, session.board.studs, @scuffs_per_slide))

live tracks_left = scuffs.tracks_left(@tracks, session.slides)

pub live is_on_track = @tracks_left.any(track => track.slide.has_course_of(session.plan))
pub live is_track_lit = @tracks_left.any(track => track.is_followed_by(session.planned_path))
pub live is_any_lit = @tracks_left.any(track => track.scuffs.any(scuff => is_lit(scuff)))

fn is_lit(scuff: Scuff) -> Bool {
  session.can_slide and scuff.is_followed_by(session.planned_path)
}

pub view Scuffs() {
  if session.is_solved or watching.is_on { return }

  <g class="scuffs" class.dimmed={session.phase != :resting}>
    for i, scuff in @tracks_left.flat_map(track => track.scuffs) key i {
      <ScuffMark scuff={scuff}/>
    }
  </g>
}

view ScuffMark(scuff: Scuff) {
  <g class="scuff" class.lit={is_lit(scuff)}>
    <polyline class="haze" points={svg.points(scuff.points)}/>
    <polyline class="scratch" points={svg.points(scuff.points)}/>
    <path
      class="scratch"
      d="M-.12 .15 0 0 .12 .15"
      transform="{svg.move_to(scuff.tip())} {svg.turn_to(scuff.heading())}"
    />
  </g>
}

pub view Misses() {
  puzzle = session.puzzle else return

  for i in session.on_table().misses() {
    <Miss pivot={puzzle.board.pivots[i]} wanted={puzzle.picture[i]}/>
  }
}
