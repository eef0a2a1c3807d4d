// The state of the game, and all the ways that it can change.
import router
import ./clues { Clue }
import ./scene { Scene }
import ./sketch { Sketch }
import ./triangle { Triangle }
import ./vector { Vector }
import ./voyage { Seed, Voyage }

pub var voyage = Voyage(linked_seed() else random_seed())
pub live crossing = @voyage.crossing()
pub live phase = @voyage.phase()

// How this crossing went, once the player has called it.
pub live outcome = @voyage.outcomes().get(@voyage.reached)

pub var sketch = Sketch()

// The clue that the player has asked to see by itself.
pub var spotlight: Clue? = none

// The bay's clock stops while an answer is explained, and the explanation's clock runs.
var bay_seconds = 0.0
var explanation_seconds = 0.0

// An address such as ?voyage=42 names a voyage, so that friends can sail the same winds.
fn linked_seed() -> Seed? { Seed.of(try (try router.query("voyage")).to_int()) }

fn random_seed() -> Seed { 1 + Random.below(999_999) }

pub fn toggle_spotlight(clue: Clue) {
  @spotlight = if @spotlight == clue or not @crossing.clues.has(clue) { none } else { clue }
}

pub fn start_arrow(pointer: Int, at: Vector) {
  if @phase == :guessing { @sketch.press(pointer, at) }
}

pub fn stretch_arrow(pointer: Int, to: Vector) { @sketch.move(pointer, to) }
pub fn finish_arrow(pointer: Int) { @sketch.release(pointer) }
pub fn cancel_arrow() { @sketch.cancel() }

pub fn turn_arrow(steps: Int) {
  if @phase == :guessing { @sketch.turn(steps) }
}

pub fn call_wind() {
  guess = @sketch.point() else return
  @voyage.call(guess)
  @sketch = Sketch()
  @spotlight = none
  replay()
}

pub fn replay() { @explanation_seconds = 0.0 }

pub fn sail_on() {
  @voyage.sail_on()
  @bay_seconds = 0.0
}

pub fn start_voyage() {
  @voyage = Voyage(random_seed())
  @bay_seconds = 0.0
}

// The bay waits during a drag, so that an arrow can be laid over clues that would otherwise move.
pub fn pass_time(seconds: F64) {
  if @sketch.is_dragging() { return }
  if @phase == :explaining { @explanation_seconds += seconds } else { @bay_seconds += seconds }
}

// For someone who'd rather not see things move, the bay stands still and the triangle is finished.
pub fn hold_still() { @explanation_seconds = 60.0 }

pub fn current_scene() -> Scene {
  Scene {
    conditions: @crossing.conditions,
    seconds: @bay_seconds,
    is_frozen: @phase == :explaining,
  }
}

pub fn current_triangle() -> Triangle {
  Triangle { scene: current_scene(), route: @crossing.clues.route, seconds: @explanation_seconds }
}
