// In free play, turns the slides so far into a puzzle for someone else.
import browser
import widgets/toasts
import ./code
import ./puzzle { Puzzle, Recording }
import ./session

var address = window.location.origin + window.location.pathname

// This is none until the needles have settled into something new.
pub live draft = if session.source is :free(_) and session.phase == :resting {
  record()
} else {
  none
}

fn record() -> Puzzle? {
  Puzzle.record(session.board, try Recording.of(session.slides))
}

pub view ShareLink() {
  puzzle = @draft else return
  link = "{@address}?puzzle={code.encode(puzzle)}"

  <div class="input">
    <input readonly aria-label="Link to your puzzle" value={link}/>
    <button on.click={await copy_link(link)}>"Copy link"</button>
  </div>
}

fn copy_link(link: Str) {
  if await Clipboard.write(link) {
    toasts.show("Copied. Send it to a friend.", kind: :success)
  } else {
    toasts.show("This browser wouldn't copy the link, so please copy it by hand.", kind: :error)
  }
}
