// The state of the game, and all the ways that it can change.
import router
import storage
import ./clues { Clue }
import ./history { History }
import ./scene { Motion, Scene }
import ./sketch { Sketch }
import ./triangle { Triangle, finished_seconds }
import ./vector { Vector }
import ./voyage { Seed, Voyage }

live history = storage.slot("history", History(), on.outside_change: catch_up())
pub live best = @history.value.best

pub var voyage = opening_voyage()
pub live crossing = @voyage.crossing()
pub live phase = @voyage.phase()
pub live outcomes = @voyage.outcomes()
pub live outcome = @voyage.outcome()
pub live ducks_won = @voyage.ducks()

pub var sketch = Sketch()

// The clue that the player has asked to see by itself.
pub var spotlight: Clue? = none

var called_at: MonotonicTime? = none

// The bay's clock stops while an answer is explained, and the explanation's clock runs.
var bay_seconds = 0.0
var explanation_seconds = 0.0
var is_still = false

// The bay waits during a drag, so that an arrow can be laid over clues that would otherwise move.
live motion: Motion = match @phase {
  :explaining => :frozen
  else => if @is_still or @sketch.is_dragging() { :held } else { :running }
}

fn opening_voyage() -> Voyage {
  if linked_seed() is some(seed) { return voyage_for(seed) }
  @history.value.voyages.last() else Voyage(random_seed())
}

fn voyage_for(seed: Seed) -> Voyage { @history.value.find(seed) else Voyage(seed) }

// The address always names the voyage that's showing, so that a reload or Back returns to it.
task follow_address {
  restart on linked_seed()

  match linked_seed() {
    none => router.replace("?voyage={@voyage.seed}")
    some(seed) => if seed != @voyage.seed {
      @voyage = voyage_for(seed)
      turn_page()
    }
  }
}

// An address such as ?voyage=42 names a voyage, so that friends can sail the same winds.
fn linked_seed() -> Seed? { Seed.of(try (try router.query("voyage")).to_int()) }

fn random_seed() -> Seed { @history.value.unsailed_seed(1 + Random.below(999_999)) }

pub fn toggle_spotlight(clue: Clue) {
  @spotlight = if @spotlight == clue or not @crossing.clues.has(clue) { none } else { clue }
}

pub fn start_arrow(pointer: Int, at: Vector) {
  if @phase == :guessing { @sketch.press(pointer, at) }
}

pub fn stretch_arrow(pointer: Int, to: Vector) { @sketch.move(pointer, to) }
pub fn finish_arrow(pointer: Int) { @sketch.release(pointer) }
pub fn cancel_arrow(pointer: Int) { @sketch.cancel(pointer) }

pub fn turn_arrow(steps: Int) {
  if @phase == :guessing { @sketch.turn(steps) }
}

pub fn call_wind() {
  guess = @sketch.point() else return
  @voyage.call(guess)
  @called_at = Clock.monotonic()
  save()
  turn_page()
}

pub fn has_just_called() -> Bool {
  @called_at is some(time) and Clock.monotonic() - time <= 500ms
}

pub fn sail_on() {
  @voyage.sail_on()
  save()
  turn_page()
}

pub fn start_voyage() { router.push("?voyage={random_seed()}") }

// A tab that was asleep may only find out here that another has already called this crossing.
fn save() {
  latest = @voyage
  @voyage = @history.change(it => it.record(latest))
}

// Another tab may have sailed further on this voyage, or saved a call that this one couldn't.
fn catch_up() {
  standing = @history.value.standing(@voyage)
  if standing == @voyage { return }
  @voyage = standing
  turn_page()
}

// Clears away what belonged to the last stage. An explanation begins from the bay as it stood.
fn turn_page() {
  @sketch = Sketch()
  @spotlight = none
  if @phase == :explaining { replay() } else { @bay_seconds = 0.0 }

  // On a phone, the top of the words may have been scrolled out of sight.
  Window.scroll_into_view("masthead")
}

pub fn replay() { @explanation_seconds = 0.0 }

// For someone who'd rather not see things move, the bay stands still and the triangle is finished.
pub fn pass_time(seconds: F64, prefers_stillness: Bool) {
  @is_still = prefers_stillness
  match @motion {
    :running => @bay_seconds += seconds
    :held => {}
    :frozen => @explanation_seconds = if @is_still {
      finished_seconds
    } else {
      @explanation_seconds + seconds
    }
  }
}

pub fn current_scene() -> Scene { Scene(@crossing, @bay_seconds, motion: @motion) }

pub fn current_triangle() -> Triangle {
  Triangle { scene: current_scene(), route: @crossing.clues.route, seconds: @explanation_seconds }
}
