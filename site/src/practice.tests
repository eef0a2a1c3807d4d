import ./clues { Clue }
import ./crossing { Passage }

fn round_of(number: PuzzleNumber) -> Round { Round { number, switched_on: Clues.all() } }

expect [1, 12, 999_998, 999_999].map(number => round_of(number).next().number)
  == [2, 13, 999_999, 1]

test "a round's weather doesn't depend on its clues" (number: PuzzleNumber, wanted: List<Clue>) {
  clues = Clues.only(wanted + [:smoke]) else panic("the smoke is enough")
  expect Round { number, switched_on: clues }.crossing().conditions
    == round_of(number).crossing().conditions
}

test "over a thousand rounds, every point comes up, and no crossing of a voyage gives them away" {
  set_time_limit(120s)
  answers = List.filled_by(1000, i => round_of(i + 1).crossing().answer())
  expect Set.of(answers).size == 16
  for passage in Passage.all {
    repeats = List.filled_by(1000, i => Crossing(i + 1, passage).answer() == answers[i])
    expect repeats.count(is_same => is_same) <= 100
  }
}

test "a round takes one call, and can't be left for the next until it has it" {
  var practice = Practice(round_of(12))
  practice.next_round()
  practice.call(:n)
  practice.call(:s)
  expect practice.round.number == 12 and practice.outcome()?.guess == Point.n
  practice.next_round()
  expect practice.round.number == 13 and practice.outcome() is none
}

test "a clue that's out of sight can't be laid, and nor can any after the call" {
  var practice = Practice(round_of(12))
  expect practice.switch(:track)
  practice.lay(Leg { clue: :track })
  practice.lay(Leg { clue: :flag })
  expect practice.chain.legs == [Leg { clue: :flag }]
  practice.call(:n)
  practice.lay(Leg { clue: :foam })
  expect practice.chain.legs == []
}

type Step = call(Point) | next | switch(Clue) | lay(Leg) | take_back | switch_fog | thicken_fog

// `counted` has the ducks of each round that was called without a clue being laid in it.
test "whatever a player does, the tally has just the rounds that were won by eye" (
  number: PuzzleNumber,
  steps: List<Step>,
) {
  var practice = Practice(round_of(number)), counted = List<Int>(), has_laid = false
  for step in steps {
    before = copy practice
    match step {
      :call(point) => practice.call(point)
      :next => practice.next_round()
      :switch(clue) => if practice.switch(clue) { counted.clear() }
      :lay(leg) => practice.lay(leg)
      :take_back => practice.take_back()
      :switch_fog => {
        practice.switch_fog()
        counted.clear()
      }
      :thicken_fog => practice.thicken_fog()
    }

    has_laid = (has_laid and practice.round == before.round) or not practice.chain.legs.is_empty()
    if before.outcome() is none and practice.outcome() is some(outcome) and not has_laid {
      counted.push(outcome.ducks())
    }

    expect practice.tally == Tally { won: counted.sum(), possible: 3 * counted.size }
  }
}

fn in_fog(wanted: [Clue]) -> Practice {
  Practice(Round {
    number: 12,
    switched_on: Clues.only(wanted) else panic("too few"),
    has_fog: true,
  })
}

// The clue that goes at each of the fog's first six turns, or a dash if none does.
fn taken_from(wanted: [Clue]) -> Text {
  var practice = in_fog(wanted), turns = List<Text>()
  for _ in 0..6 {
    before = practice.in_sight.list()
    practice.thicken_fog()
    gone = before.filter(clue => not practice.in_sight.has(clue)).map(clue => clue.name)
    turns.push(if gone.is_empty() { "-" } else { gone.join("+") })
  }

  turns.join(" ")
}

test "the fog takes the easiest clue in sight, until none can be spared" {
  expect taken_from(Clue.all) == "smoke track ripples - - -"
  expect taken_from([:flag, :ripples, :track, :foam, :spray]) == "track ripples - - - -"
  expect taken_from([:flag, :foam, :spray]) == "- - - - - -"
  expect taken_from([:smoke]) == "- - - - - -"
}

test "the fog passes over a clue that's needed, without losing its turn" {
  expect taken_from([:flag, :ripples, :track, :foam]) == "track flag - - - -"
  expect taken_from([:smoke, :flag, :ripples, :spray]) == "ripples flag spray - - -"
  expect taken_from([:smoke, :flag, :track, :foam]) == "smoke foam - - - -"
}

test "a call stops the fog until the next round, and so does a clue that's laid and taken back" {
  var practice = in_fog(Clue.all)
  practice.thicken_fog()
  if each(true, false) { practice.call(:n) } else { practice.lay(Leg { clue: :flag }) }
  practice.take_back()
  practice.thicken_fog()
  expect practice.in_sight.list().size == 5 and practice.last_taken == Clue.smoke

  practice.call(:n)
  practice.next_round()
  expect practice.in_sight.list() == Clue.all and practice.last_taken is none
  practice.thicken_fog()
  expect practice.last_taken == Clue.smoke
}

test "a clue that the fog has taken can't be laid, and trying doesn't stop the fog" {
  var practice = in_fog(Clue.all)
  practice.thicken_fog()
  practice.lay(Leg { clue: :smoke })
  practice.thicken_fog()
  expect practice.chain.legs == [] and practice.last_taken == Clue.track
}

test "a clue's switch goes by the other switches, and not by what the fog has left" {
  var practice = in_fog(Clue.all)
  for _ in 0..3 { practice.thicken_fog() }
  clue = each(Clue.smoke, :flag)
  expect practice.switch(clue) and practice.round.has_fog
  expect practice.in_sight.list() == Clue.all.filter(other => other != clue)
}
