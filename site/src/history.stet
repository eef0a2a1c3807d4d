// What the browser remembers between visits.
import json { Json }
import ./numbering { number_after }
import ./voyage { Seed, Voyage, crossing_count }

const most_voyages = 20

// Several voyages are kept, with the latest last, so that following a friend's link doesn't lose
// one that's under way. `best` is the most ducks that a whole voyage has won.
pub type History { pub readonly voyages: List<Voyage> = [], pub readonly best: Int = 0 }
  // A voyage is saved once, so it has no second set of calls.
  // allow(slow-guard): there are at most twenty voyages.
  claim every later in 0..@voyages.size {
    every earlier in 0..later { @voyages[earlier].seed != @voyages[later].seed }
  }
  // No change takes back a call that was saved, or lowers the best score.
  claim every method { keeps_calls(old self, self) and @best >= old @best }

pub History is Json

// Every voyage is still there with all of its calls, unless it had to make room.
spec fn keeps_calls(was: History, now: History) -> Bool {
  every seed: Seed {
    if was.find(seed) is some(known) {
      if now.find(seed) is some(kept) { kept.continues(known) } else { made_room(was, now, seed) }
    }
  }
}

// Only the oldest of twenty voyages is forgotten, and only for the sake of a new one that has been
// sailed.
spec fn made_room(was: History, now: History, seed: Seed) -> Bool {
  was.voyages.size >= 20
    and was.voyages[0].seed == seed
    and now.voyages.last() is some(newest)
    and was.find(newest.seed) is none
    and not newest.calls.is_empty()
}

pub fn History.new() -> History { History {} }

pub fn History.find(self, seed: Seed) -> Voyage? {
  claim every voyage in @voyages { (voyage.seed == seed) == (result == voyage) }
  claim if result is some(found) { @voyages.has(found) }

  @voyages.first_where(voyage => voyage.seed == seed)
}

// The seed for a new voyage, from one that was drawn at random.
pub fn History.unsailed_seed(self, drawn: Seed) -> Seed {
  claim @find(result) is none
  claim if @find(drawn) is none { result == drawn }

  var seed = drawn
  while @find(seed) is not none { seed = number_after(seed) }

  seed
}

// The version of this voyage that counts. The saved one does if they disagree about a call, or if
// it's further along, since this one is then from a tab that has missed something.
pub fn History.standing(self, voyage: Voyage) -> Voyage {
  known = @find(voyage.seed) else return voyage
  if voyage.continues(known) { voyage } else { known }
}

// Saves the voyage, unless it has no calls yet, or that would undo something that's saved. Returns
// the version that counts.
pub fn History.record(edit self, voyage: Voyage) -> ignorable Voyage {
  spec is_fair = if (old self).find(voyage.seed) is some(known) { voyage.continues(known) }
  claim if is_fair { result == voyage } else { result == (old self).find(voyage.seed) }
  claim if is_fair and not voyage.calls.is_empty() {
    @find(voyage.seed) == voyage and @voyages.last() == voyage
  } else {
    identical(self, old self)
  }

  // Only a voyage that's whole, and was accepted, can set the best score.
  claim @best
    == if is_fair and voyage.calls.size == 7 { max(old @best, voyage.ducks()) } else { old @best }

  standing = @standing(voyage)
  if standing != voyage or voyage.calls.is_empty() { return standing }

  if @find(voyage.seed) is none and @voyages.size >= most_voyages { _ = @voyages.remove(0) }
  @voyages.retain(other => other.seed != voyage.seed)
  @voyages.push(voyage)
  if voyage.calls.size == crossing_count { @best = max(@best, voyage.ducks()) }
  voyage
}
