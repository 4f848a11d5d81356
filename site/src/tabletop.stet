// The table: its rail and gates, and the needles under its glass.
import ./clues { Misses, Scuffs }
import ./field { Field }
import ./gesture { span }
import ./magnet_view { Courses, MagnetInPlay }
import ./session
import ./slide { gate_position, glass_radius, rail_radius }
import ./svg

pub view Tabletop() {
  <svg
    class="tabletop"
    class.ready={session.can_slide}
    class.solved={session.is_solved}
    viewBox="{-span / 2.0} {-span / 2.0} {span} {span}"
    role="img"
    aria-label="A glass table with {session.board.pivots.size} compass needles"
    on.pointerdown={gesture.press(event)}
    on.pointermove={gesture.drag(event)}
    on.pointerup={gesture.release(event)}
    on.pointercancel={gesture.cancel(event)}
  >
    <Rail/>
    <Field board={session.board} headings={session.frame}/>
    <Misses/>
    <Scuffs/>
    <Courses/>
    <MagnetInPlay/>
  </svg>
}

view Rail() {
  <defs>
    <linearGradient id="brass" x2="1" y2="1">
      <stop offset="0.1" stop-color="#f3dc9f"/>
      <stop offset="0.45" stop-color="#a67f3a"/>
      <stop offset="0.65" stop-color="#d9b56c"/>
      <stop offset="0.95" stop-color="#6d5020"/>
    </linearGradient>
    <radialGradient id="glass" cx="0.35" cy="0.25" r="0.85">
      <stop offset="0" stop-color="#17303f"/>
      <stop offset="1" stop-color="#060e14"/>
    </radialGradient>
  </defs>
  <circle r={rail_radius + 0.53} fill="#231a13" stroke="url(#brass)" stroke-width="0.12"/>
  <circle class="graduations" r={rail_radius} pathLength="120"/>
  <circle r={glass_radius} fill="url(#glass)" stroke="url(#brass)" stroke-width="0.07"/>
  for gate in 1..=12 {
    <g class="gate" transform={svg.move_to(gate_position(gate))}>
      <circle r="0.36"/>
      <text transform="scale(0.02)">"{gate}"</text>
    </g>
  }
}
