// The state of the game, and all the ways that it can change.
import router
import ./voyage { Seed, Voyage }

pub var voyage = Voyage(linked_seed() else random_seed())
pub live crossing = @voyage.crossing()

// An address such as ?voyage=42 names a voyage, so that friends can sail the same winds.
fn linked_seed() -> Seed? { Seed.of(try (try router.query("voyage")).to_int()) }

fn random_seed() -> Seed { 1 + Random.below(999_999) }
