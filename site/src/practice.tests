import ./clues { Clue }
import ./crossing { Passage }

fn round_of(number: RoundNumber) -> Round { Round { number, clues: Clues.all() } }

expect [1, 12, 999_998, 999_999].map(number => round_of(number).next().number)
  == [2, 13, 999_999, 1]

test "a round's weather doesn't depend on its clues" (number: RoundNumber, wanted: List<Clue>) {
  clues = Clues.only(wanted + [:smoke]) else panic("the smoke is enough")
  expect Round { number, clues }.crossing().conditions == round_of(number).crossing().conditions
}

test "over a thousand rounds, every point comes up, and no crossing of a voyage gives them away" {
  set_time_limit(120s)
  answers = List.filled_by(1000, i => round_of(i + 1).crossing().answer())
  expect Set.of(answers).size == 16
  for passage in Passage.all {
    repeats = List.filled_by(1000, i => Crossing(i + 1, passage).answer() == answers[i])
    expect repeats.count(is_same => is_same) <= 100
  }
}

test "a round takes one call, and can't be left for the next until it has it" {
  var practice = Practice(round_of(12))
  practice.next_round()
  practice.call(:n)
  practice.call(:s)
  expect practice.round.number == 12 and practice.outcome()?.guess == Point.n
  practice.next_round()
  expect practice.round.number == 13 and practice.outcome() is none
}

test "a clue that's out of sight can't be laid, and nor can any after the call" {
  var practice = Practice(round_of(12))
  expect practice.switch(:track)
  practice.lay(Leg { clue: :track })
  practice.lay(Leg { clue: :flag })
  expect practice.chain.legs == [Leg { clue: :flag }]
  practice.call(:n)
  practice.lay(Leg { clue: :foam })
  expect practice.chain.legs == []
}

type Step = call(Point) | next | switch(Clue) | lay(Leg) | take_back

// `counted` has the ducks of each round that was called without a clue being laid in it.
test "whatever a player does, the tally has just the rounds that were won by eye" (
  number: RoundNumber,
  steps: List<Step>,
) {
  var practice = Practice(round_of(number)), counted = List<Int>(), has_laid = false
  for step in steps {
    before = copy practice
    match step {
      :call(point) => practice.call(point)
      :next => practice.next_round()
      :switch(clue) => if practice.switch(clue) { counted.clear() }
      :lay(leg) => practice.lay(leg)
      :take_back => practice.take_back()
    }

    has_laid = (has_laid and practice.round == before.round) or not practice.chain.legs.is_empty()
    if before.outcome() is none and practice.outcome() is some(outcome) and not has_laid {
      counted.push(outcome.ducks())
    }

    expect practice.tally == Tally { won: counted.sum(), possible: 3 * counted.size }
  }
}
