// What the browser remembers between visits.
import json { Json }
import ./voyage { Seed, Voyage, crossing_count }

const most_voyages = 20

// Several voyages are kept, with the latest last, so that following a friend's link doesn't lose
// one that's under way. `best` is the most ducks that a whole voyage has won.
pub data History { voyages: List<Voyage> = [], best: Int = 0 }
pub History is Json

pub fn History.find(self, seed: Seed) -> Voyage? {
  @voyages.first_where(voyage => voyage.seed == seed)
}

// A voyage isn't replaced by an earlier stage of itself, such as one from a tab that's behind.
pub fn History.record(edit self, voyage: Voyage) {
  if @find(voyage.seed) is some(known) and known.is_ahead_of(voyage) { return }

  @voyages.retain(other => other.seed != voyage.seed)
  @voyages.push(voyage)
  if @voyages.size > most_voyages { _ = @voyages.remove(0) }
  if voyage.calls.size == crossing_count { @best = max(@best, voyage.ducks()) }
}
