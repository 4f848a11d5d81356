// Playing by keyboard.
import widgets/shortcuts { Command }
import ./session
import ./slide { Slide, max_aim }

pub type Move = aim_left | aim_right | gate_back | gate_on | pace | spin | launch | skip | undo

pub const commands: List<Command<Move>> = [
  Command { id: Move.gate_back, label: "Previous gate", keys: "q" },
  Command { id: Move.gate_on, label: "Next gate", keys: "e" },
  Command { id: Move.aim_left, label: "Aim left", keys: "a" },
  Command { id: Move.aim_right, label: "Aim right", keys: "d" },
  Command { id: Move.pace, label: "Change pace", keys: "w" },
  Command { id: Move.spin, label: "Reverse spin", keys: "r" },
  Command { id: Move.launch, label: "Slide", keys: "s" },
  Command { id: Move.skip, label: "Skip ahead", keys: "f" },
  Command { id: Move.undo, label: "Undo", keys: "z" },
]

var listener = shortcuts.Listener()

pub fn press(event: KeyEvent) {
  // Nothing on the page takes typing, and the list of tables would take "s" to mean Shoal.
  match @listener.press(KeyEvent { ..event, in_text_field: false }, commands) {
    some(:launch) => session.launch()
    some(:skip) => session.skip_ahead()
    some(:undo) => session.undo()
    some(move) => session.line_up(adjusted(session.plan, move))
    none => {}
  }
}

fn adjusted(plan: Slide, move: Move) -> Slide {
  match move {
    :aim_left => Slide { ..plan, aim: max(plan.aim - 1, -max_aim) }
    :aim_right => Slide { ..plan, aim: min(plan.aim + 1, max_aim) }
    :gate_back => Slide { ..plan, gate: if plan.gate == 1 { 12 } else { plan.gate - 1 } }
    :gate_on => Slide { ..plan, gate: plan.gate % 12 + 1 }
    :pace => Slide { ..plan, pace: if plan.pace == :gentle { :brisk } else { :gentle } }
    :spin => Slide {
      ..plan,
      spin: if plan.spin == :clockwise { :counterclockwise } else { :clockwise },
    }
    :launch | :skip | :undo => plan
  }
}
