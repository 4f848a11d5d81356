// Draws the magnet, and the course that it will take or has just taken.
import ./session
import ./slide { Magnet, Spin, magnet_radius }
import ./svg

pub view Courses() {
  live last_path = session.slides_on_table.last().map(it => it.path(session.board.studs))

  if session.phase != :resting and @last_path is some(path) {
    // A showing's next slide would otherwise take over a wake that has faded.
    <polyline
      key={session.slides_on_table.size}
      class="wake"
      class.fading={session.phase == :settling}
      points={svg.points(path[..session.ticks_glided])}
    />
  }
  if session.can_slide {
    <polyline class="course" points={svg.points(session.planned_path)}/>
  }
}

pub view MagnetInPlay() {
  if session.on_table().magnet() is some(magnet) {
    <Puck magnet={magnet}/>
  } else if session.can_slide {
    <g class="waiting" transform={svg.move_to(session.plan.magnet().position)}>
      <SpinArrow spin={session.plan.spin}/>
    </g>
    <Puck magnet={session.plan.magnet()}/>
  }
}

view Puck(magnet: Magnet) {
  <g class="magnet" transform="{svg.move_to(magnet.position)} {svg.turn_to(magnet.north)}">
    if session.phase == :gliding {
      for size in [-7, -5, -3, 3, 5, 7] {
        reach = F64(size) / 8.0
        <ellipse class="field-line" cx={reach} rx={reach.abs()} ry={reach.abs() * 0.8}/>
      }
    }
    <circle class="shadow" r={magnet_radius + 0.08}/>
    <g transform="scale({magnet_radius})">
      <circle class="south-pole" r="1"/>
      <path class="north-pole" d="M-1 0A1 1 0 0 1 1 0Z"/>
      <circle class="band" r="1"/>
      <path class="band" d="M-.2 -.22V-.7L.2 -.22V-.7"/>
    </g>
  </g>
}

view SpinArrow(spin: Spin) {
  <g transform={if spin == :clockwise { "scale(1 1)" } else { "scale(-1 1)" }}>
    <path
      class="spin-arrow"
      d="M-.5 0A.5 .5 0 0 1 0 -.5m-.1 -.07L0 -.5l-.08 .09M.5 0A.5 .5 0 0 1 0 .5m.1 .07L0 .5l.08 -.09"
    />
  </g>
}
