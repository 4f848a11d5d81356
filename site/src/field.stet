// Draws a field of needles and its studs. The table and the picture share this, so that they're
// easy to compare.
import ./board { Board }
import ./chains { next_in_chain }
import ./compass { Direction, reading }
import ./puzzle { Puzzle }
import ./slide { stud_radius }
import ./svg
import ./vector { Vector }

pub view Field(board: Board, headings: [Vector]) {
  for i, pivot in board.pivots key i {
    <circle class="dial {reading(headings[i]).name}" transform={svg.move_to(pivot)} r="0.42"/>
  }
  <path class="chains" d={chain_path(board.pivots, headings)}/>
  for i, pivot in board.pivots key i { <Needle pivot={pivot} heading={headings[i]}/> }
  for i, stud in board.studs key i { <Stud at={stud}/> }
}

// The arrangement that a puzzle asks for.
pub view Picture(puzzle: Puzzle) {
  <svg class="picture" viewBox="-5.1 -5.1 10.2 10.2" role="img" aria-label="The picture to match">
    <circle class="plate" r="5"/>
    <Field board={puzzle.board} headings={puzzle.picture.map(direction => direction.heading())}/>
  </svg>
}

// A key to the colors of the eight directions.
pub view Rose() {
  <svg class="rose" viewBox="-1.1 -1.1 2.2 2.2" role="img" aria-label="The eight directions">
    for direction in Direction.all {
      <Needle pivot={direction.heading() * 0.6} heading={direction.heading()}/>
    }
  </svg>
}

// Rings a needle that doesn't match, with a dot where it should point.
pub view Miss(pivot: Vector, wanted: Direction) {
  <g class="miss {wanted.name}" transform="{svg.move_to(pivot)} {svg.turn_to(wanted.heading())}">
    <circle class="ring" r="0.42"/>
    <circle class="dot" cy="-0.4" r="0.07"/>
  </g>
}

view Needle(pivot: Vector, heading: Vector) {
  <g class="needle {reading(heading).name}" transform="{svg.move_to(pivot)} {svg.turn_to(heading)}">
    <path class="tail" d="M-.1 0 0 .38 .1 0Z"/>
    <path class="head" d="M-.115 0 0 -.42 .115 0Z"/>
    <path class="facet" d="M0 -.42 .115 0 .1 0 0 .38Z"/>
    <circle class="pin" r="0.05"/>
  </g>
}

view Stud(at: Vector) {
  <g class="stud" transform={svg.move_to(at)}>
    <circle class="aura" r="0.52"/>
    <circle class="aura" r="0.39"/>
    <circle class="iron" r={stud_radius}/>
    <path class="bolt" d="M.16 0 .08 .139 -.08 .139 -.16 0 -.08 -.139 .08 -.139Z"/>
  </g>
}

// Each link is a curve that leaves one needle, and reaches the next, the way that they point.
fn chain_path(pivots: [Vector], headings: [Vector]) -> Text {
  var path = ""
  for i, pivot in pivots {
    next = next_in_chain(pivots, headings, i) else continue
    controls = [pivot + headings[i] * 0.4, pivots[next] - headings[next] * 0.4]
    path.add("M{svg.point(pivot)}C{svg.points(controls)} {svg.point(pivots[next])}")
  }

  path
}
