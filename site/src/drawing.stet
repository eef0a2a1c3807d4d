// The arrow that the player is drawing, by pointer or by key.
import ./game
import ./sketch { Sketch }
import ./vector { Vector }
import ./voyage { Voyage }

pub var sketch = Sketch()

pub fn begin_stage() { @sketch = Sketch() }

pub fn start_arrow(pointer: Int, at: Vector) {
  if game.phase == :guessing { @sketch.press(pointer, at) }
}

pub fn stretch_arrow(pointer: Int, to: Vector) { @sketch.move(pointer, to) }
pub fn finish_arrow(pointer: Int) { @sketch.release(pointer) }
pub fn cancel_arrow(pointer: Int) { @sketch.cancel(pointer) }

pub fn turn_arrow(steps: Int) {
  if game.phase == :guessing { @sketch.turn(steps) }
}

// An arrow that's left on a crossing waits there during a visit to the pond. It's good only for the
// voyage as it stood, so not if another tab has sailed on, or another voyage is opened.
data LeftArrow { voyage: Voyage, sketch: Sketch }

var left_arrow: LeftArrow? = none

pub fn leave_on(voyage: Voyage) {
  @left_arrow = LeftArrow { voyage, sketch: @sketch.at_rest() }
}

pub fn pick_up_from(voyage: Voyage) {
  if @left_arrow.take() is some(left) and left.voyage == voyage { @sketch = left.sketch }
}
