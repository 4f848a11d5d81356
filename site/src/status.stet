// Says what's happening on the table, and lists the slides so far.
import ./clues
import ./puzzle { max_slides }
import ./session
import ./sharing
import ./slide { ticks_per_second }
import ./wording { hint_text, slide_text }

live message = match session.phase {
  :gliding => "The magnet is on the glass."
  :settling => "The needles are settling."
  :resting => if session.puzzle is none { free_play_advice() } else { advice() }
}

fn free_play_advice() -> Text {
  if sharing.draft is not none { return "That's a puzzle now. Send its link to a friend." }
  if session.slides.is_empty() { return "Make a pattern of your own, in up to three slides." }
  "The needles settled back as they began. Undo, and try another slide."
}

fn advice() -> Text {
  used = session.slides.size
  if session.is_solved {
    return "Every needle matches, in {used.with_noun("slide", "slides")}!"
  }

  if clues.tracks_left.is_empty() {
    if used == 1 {
      return "You've covered every scuff. Undo, and try the other spin."
    }

    return "You've covered every scuff. Go back, and try other spins or another order."
  }

  if used == max_slides { return "That's all three slides. Undo one, or start over." }
  if clues.is_on_track {
    return "That course fits the scuffs. Pick a spin, and slide!"
  }

  if clues.is_any_lit {
    return "That follows part of a track. Try the other pace, or another aim or gate."
  }

  if used == 0 {
    return "The magnet that made this picture left white scuffs on the glass. "
      + "Pick a numbered gate, then drag on the glass to aim along them."
  }

  "You have {(max_slides - used).with_noun("slide", "slides")} left. The ringed needles don't match yet."
}

pub view Status() {
  <div class="notice" class.solved={session.is_solved}>
    <p class="message" role="status">{@message}</p>
    if session.phase == :settling {
      <span class="countdown">"{session.game.ticks_left.ceil_div(ticks_per_second)} s"</span>
    }
    if session.phase != :resting {
      <button class="small" on.click={session.skip_ahead()}>"Skip ahead"</button>
    }
    if session.is_solved and session.next_level is some(index) {
      <button class="primary" autofocus on.click={session.open(:level(index))}>
        "Next puzzle"
      </button>
    }
  </div>
}

pub view SlideList() {
  <ol class="slides" aria-label="Slides made" aria-live="polite">
    for i in 0..max_slides {
      <li class.used={i < session.slides.size}>
        <div>
          if session.slides.get(i) is some(made) {
            <span>{slide_text(made)}</span>
          } else {
            "Not used"
          }
          if hint_text(session.recording, i, session.hints_taken) is some(hint) {
            <div class="hint">"Hint: {hint}"</div>
          }
        </div>
      </li>
    }
  </ol>
}
