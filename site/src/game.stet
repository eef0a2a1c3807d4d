// The voyage and the round that are under way, and the moves that change them.
import ./address
import ./animation
import ./clues { Clue }
import ./drawing
import ./fog
import ./links
import ./practice { Practice, Round }
import ./saving
import ./scrolling
import ./situation { Situation }
import ./switches
import ./voyage { Seed }

pub var voyage = address.opening_voyage()
pub live outcomes = @voyage.outcomes()
pub live ducks_won = @voyage.ducks()

// While the player is at the pond, the bay shows its round, and the voyage waits.
pub var pond: Practice? = none

pub live situation = match @pond {
  some(practice) => Situation.at_pond(practice)
  none => Situation.at_sea(@voyage)
}

pub live crossing = @situation.crossing
pub live phase = @situation.phase

// The clue that the player has asked to see by itself.
pub var spotlight: Clue? = none

// The spotlight paints its clue, so it would bring back one that had gone.
tested claim if @spotlight is some(clue) { @crossing.clues.has(clue) }

var has_asked_for_sum = false
pub live shows_sum = @has_asked_for_sum or not @situation.hides_sum

var called_at: MonotonicTime? = none

pub fn open_voyage(seed: Seed) {
  if @pond is none and seed == @voyage.seed { return }
  @pond = none
  if seed != @voyage.seed { @voyage = saving.voyage_for(seed) }
  turn_page()
  drawing.pick_up_from(@voyage)
}

pub fn open_round(round: Round) {
  if round == @pond?.round { return }
  if @pond is none { drawing.leave_on(@voyage) }
  @pond = Practice(round)
  turn_page()
}

// Another tab may have sailed further on this voyage, or saved a call that this one couldn't.
pub fn catch_up() {
  standing = saving.history.standing(@voyage)
  if standing == @voyage { return }
  @voyage = standing
  if @pond is none { turn_page() }
}

pub fn toggle_spotlight(clue: Clue) {
  if @crossing.clues.has(clue) {
    @spotlight = if @spotlight == clue { none } else { clue }
  }
}

pub fn show_sum() { @has_asked_for_sum = true }

pub fn call_wind() {
  guess = drawing.sketch.point() else return
  if edit @pond is some(pond) {
    pond.call(guess)
  } else {
    @voyage.call(guess)
    @voyage = saving.save(@voyage)
  }

  @called_at = Clock.monotonic()
  turn_page()
}

pub fn has_just_called() -> Bool {
  @called_at is some(time) and Clock.monotonic() - time <= 500ms
}

pub fn sail_on() {
  if edit @pond is some(pond) {
    pond.next_round()
    address.show_round(pond.round)
  } else {
    @voyage.sail_on()
    @voyage = saving.save(@voyage)
  }

  turn_page()
}

// Makes a change at the pond, and says whether it moved on a round.
pub fn change_practice(change: fn(edit Practice)) -> ignorable Bool {
  edit practice = @pond else return false
  number = practice.round.number
  change(edit practice)

  // The fog may have taken the clue that was picked out.
  if @spotlight is some(clue) and not practice.in_sight.has(clue) { @spotlight = none }
  if practice.round.number == number { return false }

  address.show_round(practice.round)
  begin_stage()
  true
}

fn turn_page() {
  begin_stage()
  scrolling.back_to_top()
}

// A stage is one screen of play: a guess, its explanation or the logbook. This clears away what
// belonged to the last one.
fn begin_stage() {
  @spotlight = none
  @has_asked_for_sum = false
  address.begin_stage()
  drawing.begin_stage()
  switches.begin_stage()
  fog.begin_stage()
  animation.begin_stage()
}
