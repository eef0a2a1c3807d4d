// A visit to the Practice Pond: the round that's under way, and how it stands.
import ./chain { Chain }
import ./clues { Clue, Clues, Conditions, Leg, Route, clues_determine_the_wind, corners_of }
import ./compass { Point, point_of }
import ./crossing { Crossing }
import ./numbering { PuzzleNumber, number_after }
import ./voyage { Outcome, Phase, most_ducks }
import ./words { what_it_makes }

// All that an address says about a round.
pub data Round { number: PuzzleNumber, switched_on: Clues, has_fog: Bool = false }

// The round as it begins, before the fog has taken anything.
pub fn Round.crossing(self) -> Crossing {
  Crossing.at_pond(@number, @switched_on, has_fog: @has_fog)
}

fn Round.next(self) -> Round {
  claim result.number == if @number == 999_999 { 1 } else { @number + 1 }
  claim result.switched_on == @switched_on and result.has_fog == @has_fog

  Round { ..copy self, number: number_after(@number) }
}

// The ducks that were won by eye, and the most that could have been.
pub data Tally { won: Int = 0, possible: Int = 0 }

// A round is by eye until a clue is laid in it. `in_sight` has the clues that the fog has left.
pub type Practice {
  pub readonly round: Round,
  pub readonly in_sight: Clues,
  pub readonly last_taken: Clue? = none,
  pub readonly guess: Point? = none,
  pub readonly chain: Chain = Chain(),
  pub readonly is_by_eye: Bool = true,
  pub readonly tally: Tally = Tally {},
}
  // A clue that's switched off is never in sight, and without fog all the others are.
  claim every clue: Clue {
    if @in_sight.has(clue) { @round.switched_on.has(clue) }
  }
  claim @round.has_fog or @in_sight == @round.switched_on
  // The fog is said to have taken only a clue that was there, and has gone.
  claim if @last_taken is some(clue) { @round.switched_on.has(clue) and not @in_sight.has(clue) }
  // Once the wind is called or a clue is laid, the same clues stay in sight for the whole round.
  claim every method {
    if (old @guess is not none or not old @is_by_eye) and @round == old @round {
      @in_sight == old @in_sight
    }
  }
  // Only clues that are in sight are laid, and only before the call.
  claim every leg in @chain.legs { @in_sight.has(leg.clue) }
  claim @guess is none or @chain.legs.is_empty()
  claim not @is_by_eye or @chain.legs.is_empty()
  claim 0 <= @tally.won <= @tally.possible
  // Nothing makes a round count again once a clue has been laid in it, or adds it to the tally.
  claim every method {
    if not old @is_by_eye and @round == old @round { not @is_by_eye and @tally == old @tally }
  }

pub fn Practice.new(round: Round) -> Practice {
  claim result.round == round and result.in_sight == round.switched_on and result.guess is none
  claim result.is_by_eye and result.tally == Tally {}

  Practice { round, in_sight: round.switched_on }
}

// The round as the player sees it now.
pub fn Practice.crossing(self) -> Crossing {
  claim result.clues == @in_sight and result.conditions == @round.crossing().conditions

  @round.crossing().showing(@in_sight)
}

pub fn Practice.phase(self) -> Phase {
  if @guess is none { :guessing } else { :explaining }
}

// How the round went, once the player has called it.
pub fn Practice.outcome(self) -> Outcome? {
  claim (result is none) == (@guess is none)
  claim if result is some(outcome) {
    outcome.guess == @guess and outcome.answer == point_of(@round.crossing().conditions.wind)
  }

  guess = try @guess
  Outcome { guess, answer: @round.crossing().answer() }
}

// A call, or a clue that's laid, stops the fog for the rest of the round.
pub fn Practice.is_fog_rolling(self) -> Bool { @round.has_fog and @guess is none and @is_by_eye }

pub fn Practice.thicken_fog(edit self) {
  spec was = old @in_sight
  claim identical(self, Practice { ..old self, in_sight: @in_sight, last_taken: @last_taken })
  claim every clue: Clue {
    @in_sight.has(clue) == (was.has(clue) and @last_taken != clue)
  }

  claim (@last_taken != old @last_taken)
    == (@round.has_fog and @guess is none and @is_by_eye and any clue: Clue { was.can_spare(clue) })

  if @is_fog_rolling() and @in_sight.remove_easiest() is some(clue) { @last_taken = clue }
}

pub fn Practice.can_lay(self, clue: Clue) -> Bool {
  @guess is none and @in_sight.has(clue) and @chain.has_room_for(clue)
}

pub fn Practice.lay(edit self, leg: Leg) {
  claim @round == old @round and @guess == old @guess and @tally == old @tally
  claim if (old self).can_lay(leg.clue) {
    @chain.legs == old @chain.legs + [leg]
  } else {
    identical(self, old self)
  }

  if not @can_lay(leg.clue) { return }
  @is_by_eye = false
  @chain.lay(leg)
}

pub fn Practice.take_back(edit self) {
  claim identical(self, Practice { ..old self, chain: @chain })

  @chain.take_back()
}

// A round takes one call, as a crossing does.
pub fn Practice.call(edit self, guess: Point) {
  claim @round == old @round
  claim if old @guess is none { @guess == guess } else { identical(self, old self) }
  claim if old @guess is none and old @is_by_eye {
    @outcome() is some(outcome)
      and @tally.won == old @tally.won + outcome.ducks()
      and @tally.possible == old @tally.possible + 3
  }

  if @guess is not none { return }
  @chain = Chain()
  @guess = guess
  if @is_by_eye and @outcome() is some(outcome) {
    @tally = Tally { won: @tally.won + outcome.ducks(), possible: @tally.possible + most_ducks }
  }
}

pub fn Practice.next_round(edit self) {
  claim if old @guess is none {
    identical(self, old self)
  } else {
    @round == (old @round).next() and @guess is none and @is_by_eye and @tally == old @tally
  }

  claim old @guess is none or @in_sight == @round.switched_on

  if @guess is not none { self = Practice { ..Practice(@round.next()), tally: @tally } }
}

// Switches a clue on or off, and moves on a round with a clear tally. It's refused just when the
// clue is needed.
pub fn Practice.switch(edit self, clue: Clue) -> Bool {
  spec was = old @round
  claim result == any route: Route {
    every leg in route.legs() { was.switched_on.has(leg.clue) != (leg.clue == clue) }
  }

  claim if result {
    @round.number == was.next().number
      and @round.has_fog == was.has_fog
      and @in_sight == @round.switched_on
      and @guess is none
      and @is_by_eye
      and @tally == Tally {}
      and every other: Clue {
        @round.switched_on.has(other) == (was.switched_on.has(other) != (other == clue))
      }
  } else {
    was.switched_on.has(clue) and identical(self, old self)
  }

  wanted = Clue.all.filter(other => @round.switched_on.has(other) != (other == clue))
  clues = Clues.only(wanted) else return false
  self = Practice(Round { ..@round.next(), switched_on: clues })
  true
}

// Switches the fog on or off, and moves on a round with a clear tally.
pub fn Practice.switch_fog(edit self) {
  spec was = old @round
  claim @round.number == was.next().number and @round.has_fog != was.has_fog
  claim @round.switched_on == was.switched_on and @in_sight == was.switched_on
  claim @guess is none and @is_by_eye and @tally == Tally {}

  self = Practice(Round { ..@round.next(), has_fog: not @round.has_fog })
}

// However a round was reached, any weather that gives its clues the same arrows has the same wind.
pub proof fn round_determines_the_wind(round: Round, day: Conditions) {
  require round.crossing() returns _
  require every clue: Clue {
    if round.switched_on.has(clue) {
      day.reading(clue) == round.crossing().conditions.reading(clue)
    }
  }

  claim day.wind == round.crossing().conditions.wind

  clues_determine_the_wind(round.switched_on, day, round.crossing().conditions)
}

// The fog never leaves a player to guess: what's in sight settles the answer that they're held to.
pub proof fn fog_leaves_the_answer_in_sight(practice: Practice, day: Conditions) {
  require practice.crossing() returns _ and practice.outcome() returns _
  require every clue: Clue {
    if practice.crossing().clues.has(clue) {
      day.reading(clue) == practice.crossing().conditions.reading(clue)
    }
  }

  claim if practice.outcome() is some(outcome) { outcome.answer == point_of(day.wind) }

  clues_determine_the_wind(practice.in_sight, day, practice.crossing().conditions)
}

// With fog or without, and whatever it has taken, a round has the same weather and the same prizes.
pub proof fn fog_changes_no_weather_or_ducks(a: Practice, b: Practice) {
  require a.round.number == b.round.number

  claim if a.crossing() returns one and b.crossing() returns other {
    one.conditions == other.conditions
  }

  claim if a.guess == b.guess
      and a.outcome() returns some(one)
      and b.outcome() returns some(other) {
    one.ducks() == other.ducks()
  }
}

// A chain that's said to make the wind runs from its first tail to exactly that round's wind.
pub proof fn chain_ends_at_the_wind(practice: Practice) {
  require what_it_makes(practice.chain) == "the wind"

  claim if practice.round.crossing() returns shown
      and corners_of(practice.chain.legs, shown.conditions) returns corners {
    corners.last() == shown.conditions.wind
  }
}
