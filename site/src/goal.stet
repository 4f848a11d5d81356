// The picture to match, and how near the table is to it. In free play, it's the picture being made.
import ./awards
import ./board { Layout }
import ./catalog { levels }
import ./double_press { SinglePressButton }
import ./field { Picture }
import ./navigation
import ./puzzle { Puzzle }
import ./session
import ./sharing
import ./watching
import ./wording { day_text }

pub view Goal() {
  <div class="brief">
    if session.puzzle is some(puzzle) { <Challenge puzzle={puzzle}/> } else { <FreePlay/> }
  </div>
}

view Challenge(puzzle: Puzzle) {
  <Picture puzzle={puzzle}/>
  <div>
    if session.source is :level(index) {
      <p class="muted">"Puzzle {index + 1} of {levels.size}"</p>
      <h2>{levels[index].title}</h2>
    } else if session.source is :day(day) {
      <p class="muted">"Daily, on {puzzle.board.layout.title}"</p>
      <h2 class="date">{day_text(day)}</h2>
    } else {
      <h2>"A friend's puzzle"</h2>
    }
    <div class="making">
      <div>
        <p class="muted">"Made in {puzzle.recording.size.with_noun("slide", "slides")}"</p>
        <p class="tally" class.perfect={session.is_solved}>
          <strong>
            if session.score is some(score) { "{score.matches}" } else { "–" }
          </strong>
          " of {puzzle.picture.size} match"
        </p>
      </div>
      <ShowMe/>
    </div>
  </div>
}

// It's one button under both names, so that it keeps the focus.
view ShowMe() {
  <div class="show-me">
    <SinglePressButton
      class="small"
      class.primary={watching.is_on}
      aria-describedby="showing-cost"
      disabled={not session.can_show}
      on.press={if watching.is_on { watching.end() } else { session.start_showing() }}
    >
      if watching.is_on { "Done" } else { "Show me" }
    </SinglePressButton>
    <small id="showing-cost">
      if awards.medal_after_showing is some(medal) { "{medal.label} at best" }
    </small>
  </div>
}

view FreePlay() {
  if sharing.draft is some(puzzle) {
    <Picture puzzle={puzzle}/>
  } else {
    <p class="blank muted">"Your pattern will be pictured here."</p>
  }
  <div>
    <h2>"Free play"</h2>
    <label>
      "Table"
      <select value={session.board.layout} on.change={navigation.open(:free(value))}>
        for layout in Layout.all { <option value={layout.name}>{layout.title}</option> }
      </select>
    </label>
  </div>
}
