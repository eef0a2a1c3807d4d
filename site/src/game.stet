// The state of the game, and all the ways that it can change.
import router
import ./clues { Clue }
import ./voyage { Seed, Voyage }

pub var voyage = Voyage(linked_seed() else random_seed())
pub live crossing = @voyage.crossing()

// The clue that the player has asked to see by itself.
pub var spotlight: Clue? = none

// An address such as ?voyage=42 names a voyage, so that friends can sail the same winds.
fn linked_seed() -> Seed? { Seed.of(try (try router.query("voyage")).to_int()) }

fn random_seed() -> Seed { 1 + Random.below(999_999) }

pub fn toggle_spotlight(clue: Clue) {
  @spotlight = if @spotlight == clue or not @crossing.clues.has(clue) { none } else { clue }
}
