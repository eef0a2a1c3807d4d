import ./arrow { Arrow }

expect Passage.all.size == crossing_count

fn ducks_for(guess: Point, answer: Point) -> Int { Outcome { guess, answer }.ducks() }

expect ducks_for(:n, :n) == 3
expect ducks_for(:nnw, :n) == 2
expect ducks_for(:nne, :nnw) == 1
expect ducks_for(:ene, :n) == 0
expect ducks_for(:s, :n) == 0

test "a whole voyage adds up the ducks of its crossings" {
  var voyage = Voyage(42)
  for steps in [0, 1, -1, 2, -3, 8, 0] {
    expect voyage.phase() == :guessing
    voyage.call(voyage.crossing().answer().turned(steps))
    expect voyage.phase() == :explaining
    voyage.sail_on()
  }

  expect voyage.phase() == :home
  expect voyage.outcomes().map(outcome => outcome.error()) == [0, 1, 1, 2, 3, 8, 0]
  expect voyage.ducks() == 11
}

test "a second call is ignored, and so is sailing on without one" {
  var voyage = Voyage(42)
  voyage.sail_on()
  expect voyage.reached == 0
  voyage.call(:e)
  voyage.call(:w)
  voyage.sail_on()
  voyage.sail_on()
  expect voyage.calls == [:e] and voyage.reached == 1
}

// This player sees only the clues in sight, and adds them up as the recipe says.
test "a player who follows the recipe wins every duck" (seed: Seed) {
  var voyage = Voyage(seed)
  for i in 0..7 {
    crossing = voyage.crossing()
    var sum = Arrow {}
    for leg in crossing.clues.route.legs() { sum = sum.plus(leg.arrow(crossing.conditions)) }

    voyage.call(point_of(sum) else panic("the clues add up to nothing"))
    expect voyage.outcome()?.ducks() == 3 and voyage.ducks() == 3 * (i + 1)
    voyage.sail_on()
    expect voyage.outcome() is none
  }
}
