// A visit to the Practice Pond: the round that's under way, and how it stands.
import ./clues { Clues }
import ./compass { Point, point_of }
import ./crossing { Crossing }
import ./voyage { Outcome, Phase }

pub type RoundNumber = Int where 1 <= it <= 999_999

// All that an address says about a round.
pub data Round { number: RoundNumber, clues: Clues }

pub fn Round.crossing(self) -> Crossing { Crossing.at_pond(@number, @clues) }

fn Round.next(self) -> Round {
  claim result.number == if @number == 999_999 { 1 } else { @number + 1 }
  claim result.clues == @clues

  Round { ..copy self, number: @number % 999_999 + 1 }
}

pub type Practice { pub readonly round: Round, pub readonly guess: Point? = none }

pub fn Practice.new(round: Round) -> Practice { Practice { round } }

pub fn Practice.phase(self) -> Phase {
  if @guess is none { :guessing } else { :explaining }
}

// How the round went, once the player has called it.
pub fn Practice.outcome(self) -> Outcome? {
  claim (result is none) == (@guess is none)
  claim if result is some(outcome) {
    outcome.guess == @guess and outcome.answer == point_of(@round.crossing().conditions.wind)
  }

  guess = try @guess
  crossing = @round.crossing()
  Outcome { passage: crossing.passage, guess, answer: crossing.answer() }
}

// A round takes one call, as a crossing does.
pub fn Practice.call(edit self, guess: Point) {
  claim @round == old @round
  claim if old @guess is none { @guess == guess } else { identical(self, old self) }

  if @guess is none { @guess = guess }
}

pub fn Practice.next_round(edit self) {
  claim if old @guess is none {
    identical(self, old self)
  } else {
    @round == (old @round).next() and @guess is none
  }

  if @guess is not none { self = Practice { round: @round.next() } }
}
