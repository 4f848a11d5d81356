// The settings of the next slide, and the buttons that make it or take it back.
import icons { Icon }
import ./awards
import ./double_press { SinglePressButton }
import ./session
import ./slide { Pace, Slide, Spin, max_aim }
import ./wording { aim_text, gate_text, newest_hint_text }

pub view Controls() {
  <Settings/>
  <div class="actions">
    <button class="primary" disabled={not session.can_slide} on.click={session.launch()}>
      <Icon name={icons.magnet}/>"Slide"
    </button>
    <button disabled={not session.can_undo} on.click={session.undo()}>"Undo"</button>
    <button disabled={not session.can_undo} on.click={session.start_over()}>"Start over"</button>
    if session.puzzle is not none {
      <SinglePressButton
        aria-describedby="hint-cost"
        disabled={not session.has_hint}
        on.press={session.take_hint()}
      >
        "Hint"
      </SinglePressButton>
      <HintNotes/>
    }
  </div>
}

// A phone has room for just one line. It's enough, since a cost never follows a whole slide's hint.
view HintNotes() {
  <div class="notes">
    if newest_hint_text(session.recording, session.hints_taken) is some(hint) {
      <p class="newest-hint">{hint}</p>
    }
    <small id="hint-cost" class="cost">
      if awards.medal_after_hint is some(medal) { "Next hint: {medal.label} at best" }
    </small>
  </div>
}

view Settings() {
  plan = session.plan

  <fieldset class="settings" aria-label="The next slide" disabled={not session.can_slide}>
    <div class="sliders">
      <label for="gate">"Gate"</label>
      <input
        id="gate"
        type="range"
        min="1"
        max="12"
        aria-valuetext={gate_text(plan.gate)}
        value={plan.gate}
        on.input={session.line_up(Slide { ..session.plan, gate: value })}
      />
      <span class="setting">{gate_text(plan.gate)}</span>

      <label for="aim">"Aim"</label>
      <input
        id="aim"
        type="range"
        min={-max_aim}
        max={max_aim}
        aria-valuetext={aim_text(plan.aim)}
        value={plan.aim}
        on.input={session.line_up(Slide { ..session.plan, aim: value })}
      />
      <span class="setting">{aim_text(plan.aim)}</span>
    </div>

    <div class="choices">
      <span class="name">"Pace"</span>
      <div class="segmented" role="group" aria-label="Pace">
        for pace in Pace.all {
          <button
            aria-pressed={plan.pace == pace}
            on.click={session.line_up(Slide { ..session.plan, pace })}
          >
            {pace.label}
          </button>
        }
      </div>

      <span class="name">"Spin"</span>
      <div class="segmented" role="group" aria-label="Spin">
        for spin in Spin.all {
          <button
            aria-pressed={plan.spin == spin}
            on.click={session.line_up(Slide { ..session.plan, spin })}
          >
            {spin.label}
          </button>
        }
      </div>
    </div>
  </fieldset>
}
