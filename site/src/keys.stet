// The keyboard's shortcuts.
import widgets/shortcuts { Command }
import ./animation
import ./drawing
import ./game
import ./help

pub type Action = anticlockwise | clockwise | go_on | replay | show_help

pub const commands: List<Command<Action>> = [
  Command { id: Action.anticlockwise, label: "Turn the arrow anticlockwise", keys: "left" },
  Command { id: Action.clockwise, label: "Turn the arrow clockwise", keys: "right" },
  Command { id: Action.go_on, label: "Call the wind, or sail on", keys: "enter" },
  Command { id: Action.replay, label: "Replay the triangle", keys: "r" },
  Command { id: Action.show_help, label: "How to play", keys: "?" },
]

var listener = shortcuts.Listener()

// A key that was pressed twice to call the wind would run straight through the explanation.
pub fn drop_if_hasty(event: KeyEvent) -> ignorable Bool {
  is_hasty = (event.key == "Enter" or event.key == " ") and game.has_just_called()
  if is_hasty { event.prevent_default() }
  is_hasty
}

pub fn press(event: KeyEvent) {
  if drop_if_hasty(event) { return }

  if event.key == "Enter" {
    // Holding Enter would run through the explanation too.
    if event.repeat { event.prevent_default() }

    // A button or a switch that has the focus keeps its own Enter.
    if event.repeat or is_control_focused() { return }
  }

  chosen = @listener.press(event, commands) else return
  match chosen {
    :anticlockwise => turn(-1)
    :clockwise => turn(1)
    :go_on => if game.phase == :explaining { game.sail_on() } else { game.call_wind() }
    :replay => animation.replay()
    :show_help => help.open()
  }
}

fn is_control_focused() -> Bool { not Window.find("button:focus, input:focus", "").is_empty() }

// The focus follows, so that Enter calls the wind whichever button was used last.
fn turn(steps: Int) {
  drawing.turn_arrow(steps)
  Window.focus("call")
}
