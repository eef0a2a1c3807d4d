// The state of the game, and all the ways that it can change.
import router
import storage
import ./animation
import ./clues { Clue, Clues, Leg }
import ./fog
import ./history { History }
import ./links
import ./practice { Practice, Round }
import ./scene { Motion, Scene }
import ./scrolling
import ./sketch { Sketch }
import ./switches
import ./triangle { Triangle, finished_seconds }
import ./vector { Vector }
import ./voyage { Seed, Voyage }

live history = storage.slot("history", History(), on.outside_change: catch_up())
pub live best = @history.value.best

pub var voyage = opening_voyage()
pub live outcomes = @voyage.outcomes()
pub live ducks_won = @voyage.ducks()

// While the player is at the pond, the bay shows its round, and the voyage waits.
pub var pond: Practice? = none
pub live crossing = @pond?.crossing() else @voyage.crossing()
pub live phase = @pond?.phase() else @voyage.phase()
pub live outcome = if @pond is some(pond) { pond.outcome() } else { @voyage.outcome() }

pub var sketch = Sketch()

// The arrow that was on the voyage's crossing when the player went to the pond.
var waiting_sketch = Sketch()

// The clue that the player has asked to see by itself.
pub var spotlight: Clue? = none

// The spotlight paints its clue, so it would bring back one that had gone.
tested claim if @spotlight is some(clue) { @crossing.clues.has(clue) }

// The pond keeps its sums back until they're asked for, and so does the crossing that's a riddle.
var has_asked_for_sum = false
pub live has_hidden_sum = @pond is not none or @crossing.passage == :deeps
pub live shows_sum = @has_asked_for_sum or not @has_hidden_sum

// The page says that a link was no good, until the next stage.
pub var was_link_bad = false

var called_at: MonotonicTime? = none

fn opening_voyage() -> Voyage {
  if linked_seed() is some(seed) { return voyage_for(seed) }
  @history.value.voyages.last() else Voyage(random_seed())
}

fn voyage_for(seed: Seed) -> Voyage { @history.value.find(seed) else Voyage(seed) }

// The address always names the voyage or round that's showing, so that a reload or Back returns to
// it.
task follow_address {
  restart on router.url

  match router.query("practice") {
    some(number) => follow_practice_link(number)
    none => follow_voyage_link()
  }
}

fn follow_voyage_link() {
  seed = linked_seed() else (@history.value.voyages.last()?.seed else @voyage.seed)
  was_at_pond = @pond.take() is not none
  if seed != @voyage.seed {
    @voyage = voyage_for(seed)
    turn_page()
  } else if was_at_pond {
    turn_page()
    @sketch = @waiting_sketch
  }

  if linked_seed() is none {
    @was_link_bad = router.query("voyage") is not none
    router.replace("?voyage={seed}")
  }
}

fn follow_practice_link(number: Str) {
  linked = links.round_in(number, router.query("clues"), fog: router.query("fog"))
  round = linked
    else Round { number: links.number_in(number) else random_number(), clues: Clues.all() }
  if round != @pond?.round {
    if @pond is none { @waiting_sketch = @sketch.at_rest() }
    @pond = Practice(round)
    turn_page()
  }

  if linked is none {
    @was_link_bad = true
    show_round_in_address()
  }
}

// A visit to the pond is one step in the browser's history, however many rounds it has.
fn show_round_in_address() {
  if @pond is some(pond) { router.replace(links.address_of(pond.round)) }
}

// An address such as ?voyage=42 names a voyage, so that friends can sail the same winds.
fn linked_seed() -> Seed? { Seed.of(try (try router.query("voyage")).to_int()) }

fn random_number() -> Seed { 1 + Random.below(999_999) }
fn random_seed() -> Seed { @history.value.unsailed_seed(random_number()) }

pub fn toggle_spotlight(clue: Clue) {
  if @crossing.clues.has(clue) {
    @spotlight = if @spotlight == clue { none } else { clue }
  }
}

pub fn show_sum() { @has_asked_for_sum = true }

pub fn start_arrow(pointer: Int, at: Vector) {
  if @phase == :guessing { @sketch.press(pointer, at) }
}

pub fn stretch_arrow(pointer: Int, to: Vector) { @sketch.move(pointer, to) }
pub fn finish_arrow(pointer: Int) { @sketch.release(pointer) }
pub fn cancel_arrow(pointer: Int) { @sketch.cancel(pointer) }

pub fn turn_arrow(steps: Int) {
  if @phase == :guessing { @sketch.turn(steps) }
}

pub fn call_wind() {
  guess = @sketch.point() else return
  if edit @pond is some(pond) {
    pond.call(guess)
  } else {
    @voyage.call(guess)
    save()
  }

  @called_at = Clock.monotonic()
  turn_page()
}

pub fn has_just_called() -> Bool {
  @called_at is some(time) and Clock.monotonic() - time <= 500ms
}

pub fn sail_on() {
  if edit @pond is some(pond) {
    pond.next_round()
    show_round_in_address()
  } else {
    @voyage.sail_on()
    save()
  }

  turn_page()
}

pub fn start_voyage() { router.push("?voyage={random_seed()}") }

pub fn start_practice(clues: Clues) {
  router.push(links.address_of(Round { number: random_number(), clues }))
}

// This goes Back if the player came from a voyage, and otherwise to an address that names none.
pub fn leave_pond() { router.return_to("?") }

// Makes a change at the pond, and says whether it moved on a round.
pub fn change_practice(change: fn(edit Practice)) -> ignorable Bool {
  edit practice = @pond else return false
  number = practice.round.number
  change(edit practice)

  // The fog may have taken the clue that was picked out.
  if @spotlight is some(clue) and not practice.clues.has(clue) { @spotlight = none }
  if practice.round.number == number { return false }

  show_round_in_address()
  begin_stage()
  true
}

// A tab that was asleep may only find out here that another has already called this crossing.
fn save() {
  // Nothing is saved from the pond, by any handler.
  proved require @pond is none

  latest = @voyage
  @voyage = @history.change(it => it.record(latest))
}

// Another tab may have sailed further on this voyage, or saved a call that this one couldn't.
fn catch_up() {
  standing = @history.value.standing(@voyage)
  if standing == @voyage { return }
  @voyage = standing
  if @pond is none { turn_page() } else { @waiting_sketch = Sketch() }
}

fn turn_page() {
  begin_stage()
  scrolling.back_to_top()
}

// Clears away what belonged to the last stage.
fn begin_stage() {
  @sketch = Sketch()
  @spotlight = none
  @has_asked_for_sum = false
  @was_link_bad = false
  switches.begin_stage()
  fog.begin_stage()
  animation.begin_stage()
}
