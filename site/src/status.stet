// Says what's happening on the table, and lists the slides so far.
import ./puzzle { max_slides }
import ./session
import ./slide { ticks_per_second }
import ./wording { slide_text }

live message = match session.phase {
  :gliding => "The magnet is on the glass."
  :settling => "The needles are settling."
  :resting => advice()
}

fn advice() -> Text {
  used = session.slides.size
  if session.is_solved {
    return "Every needle matches, in {used.with_noun("slide", "slides")}!"
  }

  if used == max_slides { return "That's all three slides. Undo one, or start over." }
  "You have {(max_slides - used).with_noun("slide", "slides")} left."
}

pub view Status() {
  <div class="notice" class.solved={session.is_solved}>
    <p class="message" role="status">{@message}</p>
    if session.phase == :settling {
      <span class="countdown">"{session.game.ticks_left.ceil_div(ticks_per_second)} s"</span>
    }
    if session.phase != :resting {
      <button class="small" on.click={session.skip_ahead()}>"Skip ahead"</button>
    }
  </div>
}

pub view SlideList() {
  <ol class="slides" aria-label="Slides made">
    for i in 0..max_slides {
      <li class.used={i < session.slides.size}>
        if session.slides.get(i) is some(made) { {slide_text(made)} } else { "Not used" }
      </li>
    }
  </ol>
}
