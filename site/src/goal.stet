// The picture to match, and how near the table is to it.
import ./catalog { levels }
import ./field { Picture }
import ./session

pub view Goal() {
  puzzle = session.puzzle else return

  <div class="brief">
    <Picture puzzle={puzzle}/>
    <div>
      <Title/>
      <p class="muted">"Made in {puzzle.recording.size.with_noun("slide", "slides")}"</p>
      <Tally/>
    </div>
  </div>
}

view Title() {
  match session.source {
    :level(index) => {
      <p class="muted">"Puzzle {index + 1} of {levels.size}"</p>
      <h2>{levels[index].title}</h2>
    }
  }
}

view Tally() {
  <p class="tally" class.perfect={session.is_solved}>
    <strong>
      if session.score is some(score) { "{score.matches}" } else { "–" }
    </strong>
    " of {session.board.pivots.size} match"
  </p>
}
