// Says what's happening on the table, and lists the slides so far.
import ./awards
import ./clues
import ./coaching { standing }
import ./medal_view { MedalBadge }
import ./navigation
import ./puzzle { max_slides }
import ./session
import ./sharing
import ./slide { ticks_per_second }
import ./watching
import ./wording { hint_text, slide_text, streak_text }

live message = match session.phase {
  _ if watching.is_on => showing_advice()
  :gliding => "The magnet is on the glass."
  :settling => "The needles are settling."
  :resting => if session.puzzle is none { free_play_advice() } else { advice() }
}

fn showing_advice() -> Text {
  if session.phase == :resting { return "That's how it was made." }
  shown = session.slides_on_table
  "Showing {shown.size} of {session.recording.size}: {slide_text(shown[shown.size - 1])}"
}

fn free_play_advice() -> Text {
  if sharing.draft is not none { return "That's a puzzle now. Send its link to a friend." }
  if session.slides.is_empty() { return "Make a pattern of your own, in up to three slides." }
  "The needles settled back as they began. Undo, and try another slide."
}

fn advice() -> Text {
  used = session.slides.size
  if session.is_solved {
    return "Every needle matches, in {used.with_noun("slide", "slides")}!"
  }

  match standing(session.slides, session.recording) {
    :on_course => aiming_advice()
    :wrong_spin_or_order(1) if used == 1 and session.recording.size == 1 =>
      "That was the right course. Undo, and try the other spin."
    :wrong_spin_or_order(number) => "Slide {number} followed a track, but with the wrong spin or out of turn. Take it back, and try again."
    :off_the_tracks(_) if used == max_slides => "That's all three slides. Undo one, or start over."
    :off_the_tracks(number) => "Slide {number} wasn't one of those that made the picture. Take it back, or find your own way."
  }
}

fn aiming_advice() -> Text {
  if clues.is_on_track {
    return "That course fits the scuffs. Pick a spin, and slide!"
  }

  // A slide that meets a stud head on runs along the same line at either pace.
  if clues.is_track_lit {
    return "That course fits the scuffs, but they were made at the other pace."
  }

  if clues.is_any_lit {
    return "That follows part of a track. Try the other pace, or another aim or gate."
  }

  if not session.slides.is_empty() {
    return "So far, that's just how the picture was made. Now find the next track."
  }

  "Match the picture. The magnet that made it left white scuffs, "
    + "so pick a numbered gate and drag on the glass to follow them."
}

pub view Status() {
  <div class="notice" class.solved={session.is_solved}>
    <div class="news" role="status">
      <p class="message">{@message}</p>
      if session.is_solved and awards.medal is some(medal) {
        <p class="award">
          <MedalBadge medal={medal}/>
          if session.source is :day(_) { <span>{streak_text(awards.streak_days)}</span> }
        </p>
      }
    </div>
    if session.phase == :settling {
      <span class="countdown">"{session.on_table().ticks_left.ceil_div(ticks_per_second)} s"</span>
    }
    if session.phase != :resting {
      <button class="small" on.click={session.skip_ahead()}>"Skip ahead"</button>
    }
    if session.is_solved and navigation.next_puzzle is some(next) {
      <button class="primary" autofocus on.click={navigation.open(next)}>"Next puzzle"</button>
    }
  </div>
}

pub view SlideList() {
  <ol class="slides" aria-label="Slides made" aria-live="polite">
    for i in 0..max_slides {
      <li class.used={i < session.slides.size}>
        <div>
          if session.slides.get(i) is some(made) {
            <span>{slide_text(made)}</span>
          } else {
            "Not used"
          }
          if hint_text(session.recording, i, session.hints_taken) is some(hint) {
            <div class="hint">"Hint: {hint}"</div>
          }
        </div>
      </li>
    }
  </ol>
}
