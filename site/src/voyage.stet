// A player's progress through the crossings, and their score.
import json { Json }
import ./clues { Clue, Conditions, clues_determine_the_wind }
import ./compass { Point, point_of, points_apart, turn_between }
import ./crossing { Crossing, Passage }
import ./numbering { PuzzleNumber }

pub const crossing_count = 7
pub const most_ducks = 3

// A voyage's number.
pub type Seed = PuzzleNumber

// `calls` has the player's guess for each crossing so far. `reached` counts the crossings that
// they've left behind, so there's one more call than that while an answer is being explained.
pub type Voyage {
  pub readonly seed: Seed,
  pub readonly calls: List<Point>,
  pub readonly reached: Int,
}
  claim 0 <= @reached <= @calls.size <= crossing_count and @calls.size <= @reached + 1
  // A call is final, whatever is done to the voyage later.
  claim every method { @continues(old self) }

pub Voyage is Json

pub type Phase = guessing | explaining | home

pub fn Voyage.new(seed: Seed) -> Voyage { Voyage { seed, calls: [], reached: 0 } }

pub fn Voyage.phase(self) -> Phase {
  claim (result == :home) == (@reached == 7)
  claim (result == :guessing) == (@calls.size == @reached < 7)

  if @reached == crossing_count { return :home }
  if @calls.size > @reached { :explaining } else { :guessing }
}

// Whether this is the same voyage as `earlier`, with all of its calls, and at least as far along.
pub fn Voyage.continues(self, earlier: Voyage) -> Bool {
  claim result
    == (@seed == earlier.seed
      and @reached >= earlier.reached
      and every i, call in earlier.calls { @calls.get(i) == call })

  @seed == earlier.seed
    and @reached >= earlier.reached
    and @calls.size >= earlier.calls.size
    and @calls[..earlier.calls.size] == earlier.calls
}

// The passage that's under way, or else the last one.
pub fn Voyage.passage(self) -> Passage {
  claim Int(result) == min(@reached, 6)

  Passage.all[min(@reached, crossing_count - 1)]
}

pub fn Voyage.crossing(self) -> Crossing {
  claim result.place == :passage(@passage()) and result == Crossing(@seed, @passage())

  Crossing(@seed, @passage())
}

// A crossing takes one call, which can't be changed once the answer has been seen.
pub fn Voyage.call(edit self, guess: Point) {
  claim @seed == old @seed and @reached == old @reached
  claim @calls == if (old self).phase() == :guessing { old @calls + [guess] } else { old @calls }

  if @phase() == :guessing { @calls.push(guess) }
}

// No crossing can be skipped.
pub fn Voyage.sail_on(edit self) {
  claim @seed == old @seed and @calls == old @calls
  claim @reached == @calls.size

  if @phase() == :explaining { @reached += 1 }
}

// How one crossing or round went.
pub data Outcome { guess: Point, answer: Point }

pub fn Outcome.error(self) -> Int { points_apart(@guess, @answer) }

pub fn Outcome.is_clockwise(self) -> Bool { turn_between(@answer, @guess) > 0 }

// Each point of error costs a duck.
pub fn Outcome.ducks(self) -> Int {
  claim 0 <= result <= most_ducks
  claim (result == most_ducks) == (@guess == @answer)
  claim (result == 2) == (@guess == @answer.turned(1) or @guess == @answer.turned(-1))
  claim (result == 1) == (@guess == @answer.turned(2) or @guess == @answer.turned(-2))

  max(most_ducks - @error(), 0)
}

// One for each call so far, in the order of the passages.
pub fn Voyage.outcomes(self) -> List<Outcome> {
  claim result.size == @calls.size
  claim every i, outcome in result {
    outcome.guess == @calls[i]
      and outcome.answer == point_of(Crossing(@seed, Passage.all[i]).conditions.wind)
  }

  List.filled_by(@calls.size, i => {
    Outcome { guess: @calls[i], answer: Crossing(@seed, Passage.all[i]).answer() }
  })
}

// How the crossing that's under way went, once the player has called it.
pub fn Voyage.outcome(self) -> Outcome? {
  claim (result is not none) == (@phase() == :explaining)
  claim if result is some(outcome) {
    outcome.guess == @calls.last() and outcome.answer == point_of(@crossing().conditions.wind)
  }

  guess = try @calls.get(@reached)
  Outcome { guess, answer: @crossing().answer() }
}

pub fn Voyage.ducks(self) -> Int {
  claim result == @outcomes().sum(outcome => prize(outcome.guess, outcome.answer))
  claim 0 <= result <= 3 * @calls.size

  @outcomes().sum(outcome => outcome.ducks())
}

// The prizes as the help lists them.
spec fn prize(guess: Point, wind: Point) -> Int {
  match (Int(guess) - Int(wind)).abs() {
    0 => 3
    1 | 15 => 2
    2 | 14 => 1
    else => 0
  }
}

// A call is scored against the wind that the player was shown. `day` is any weather at all that
// would give the clues in sight the same arrows, so nothing that's hidden affects the score.
pub proof fn call_is_scored_by_the_clues(
  before: Voyage,
  after: Voyage,
  guess: Point,
  day: Conditions,
  wind: Point,
) {
  require before.phase() == :guessing
  require after.seed == before.seed and after.calls == before.calls + [guess]
  require every clue: Clue {
    if before.crossing().clues.has(clue) {
      day.reading(clue) == before.crossing().conditions.reading(clue)
    }
  }

  require point_of(day.wind) == wind

  // Nothing proves that the weather's search for a good puzzle ends.
  require before.crossing() returns _ and before.outcomes() returns _ and after.outcomes() returns _

  claim after.ducks() == before.ducks() + prize(guess, wind)

  shown = before.crossing()
  clues_determine_the_wind(shown.clues, day, shown.conditions)
  prove after.outcomes() == before.outcomes() + [Outcome { guess, answer: wind }]
}

// Copying a clue, other than the smoke, never wins more than one duck.
pub proof fn copying_does_not_pay(crossing: Crossing, clue: Clue, guess: Point) {
  require clue != :smoke and point_of(crossing.conditions.reading(clue)) == guess

  claim Outcome { guess, answer: crossing.answer() }.ducks() <= 1
}
