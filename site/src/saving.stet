// The history that the browser keeps, and that all its tabs share.
import storage
import ./game
import ./history { History }
import ./voyage { Seed, Voyage }

live slot = storage.slot("history", History(), on.outside_change: game.catch_up())
pub live history = @slot.value

// The voyage as it was saved, or else from its start.
pub fn voyage_for(seed: Seed) -> Voyage { @history.find(seed) else Voyage(seed) }

// Returns the version that counts. A tab that was asleep may only find out here that another has
// already called this crossing.
pub fn save(voyage: Voyage) -> Voyage {
  // Nothing is saved from the pond, by any handler.
  proved require game.pond is none

  @slot.change(it => it.record(voyage))
}
