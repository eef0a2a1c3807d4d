// The address always names the voyage or round that's showing, so that a reload or Back returns to
// it. To go anywhere, the page changes the address, and the game follows.
import router
import ./clues { Clues }
import ./game
import ./links
import ./numbering { PuzzleNumber, last_number, number_in }
import ./practice { Round }
import ./saving
import ./voyage { Seed, Voyage }

// What was opened in place of a link that was no good. The page says so until the next stage.
pub var stand_in: Text? = none

pub fn begin_stage() { @stand_in = none }

pub fn opening_voyage() -> Voyage {
  if linked_seed() is some(seed) { return saving.voyage_for(seed) }
  saving.history.voyages.last() else Voyage(random_seed())
}

task follow_address {
  restart on router.url

  match router.query("practice") {
    some(number) => follow_practice_link(number)
    none => follow_voyage_link()
  }
}

fn follow_voyage_link() {
  seed = linked_seed() else (saving.history.voyages.last()?.seed else game.voyage.seed)
  game.open_voyage(seed)
  if linked_seed() is none {
    @stand_in = if router.query("voyage") is none { none } else { "another voyage" }
    router.replace("?voyage={seed}")
  }
}

fn follow_practice_link(number: Str) {
  linked = links.round_in(number, router.query("clues"), fog: router.query("fog"))
  round = linked
    else Round { number: number_in(number) else random_number(), switched_on: Clues.all() }
  game.open_round(round)
  if linked is none {
    @stand_in = "a round with all six clues"
    show_round(round)
  }
}

// A visit to the pond is one step in the browser's history, however many rounds it has.
pub fn show_round(round: Round) { router.replace(links.address_of(round)) }

// An address such as ?voyage=42 names a voyage, so that friends can sail the same winds.
fn linked_seed() -> Seed? { number_in(try router.query("voyage")) }

fn random_number() -> PuzzleNumber { 1 + Random.below(last_number) }
fn random_seed() -> Seed { saving.history.unsailed_seed(random_number()) }

pub fn start_voyage() { router.push("?voyage={random_seed()}") }

pub fn start_practice(clues: Clues) {
  router.push(links.address_of(Round { number: random_number(), switched_on: clues }))
}

// This goes Back if the player came from a voyage, and otherwise to an address that names none.
pub fn leave_pond() { router.return_to("?") }
