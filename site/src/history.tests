import ./compass { Point }

// A voyage whose first crossings were each called this many points off.
fn sailed(seed: Seed, errors: [Int]) -> Voyage {
  var voyage = Voyage(seed)
  for error in errors {
    voyage.call(voyage.crossing().answer().turned(error))
    voyage.sail_on()
  }

  voyage
}

test "only a whole voyage counts toward the best, and a worse one doesn't lower it" {
  var history = History()
  history.record(sailed(1, [0, 0, 0, 0, 0, 0]))
  expect history.best == 0
  history.record(sailed(2, [1, 1, 1, 1, 1, 1, 1]))
  history.record(sailed(3, [2, 2, 2, 2, 2, 2, 2]))
  expect history.best == 14
}

test "a tab that's behind can't undo progress" {
  var history = History()
  history.record(sailed(1, [0, 0]))
  history.record(sailed(1, [3]))
  expect history.voyages == [sailed(1, [0, 0])]
}

test "a saved call stands against a rival that's as far along, or further" {
  rival = List.filled(each(1, 2, 7), 0)
  var history = History()
  history.record(sailed(1, [5]))
  history.record(sailed(1, rival))
  expect history.voyages == [sailed(1, [5])] and history.best == 0
}

// Three tabs play one voyage, and each only hears of the others when it saves.
type Tab = Int where 0 <= it <= 2
type Move = call(Tab, Point) | sail_on(Tab)

test "however several tabs take turns, a crossing keeps the first call that was made" (
  moves: List<Move>,
) {
  var history = History(), tabs = List.filled(3, Voyage(1)), first_calls = List<Point>()
  for move in moves {
    :call(tab, _) | :sail_on(tab) = move
    if move is :call(_, guess) {
      if tabs[tab].phase() == :guessing and tabs[tab].reached == first_calls.size {
        first_calls.push(guess)
      }

      tabs[tab].call(guess)
    } else {
      tabs[tab].sail_on()
    }

    tabs[tab] = history.record(tabs[tab])
    expect tabs[tab].calls == first_calls
    expect if first_calls.is_empty() {
      history == History()
    } else {
      history.voyages == [tabs[tab]]
    }
  }
}

test "the twenty voyages that were sailed most recently are kept" {
  var history = History()
  for seed in 1..=20 { history.record(sailed(seed, [0])) }
  history.record(sailed(1, [0, 0]))
  history.record(sailed(21, [0]))
  expect history.voyages.size == 20
    and history.find(2) is none
    and history.find(1) == sailed(1, [0, 0])
}

test "a seed that's taken gives way to the next that's free, even at the end of the range" {
  var history = History()
  for seed in [999_999, 1] { history.record(sailed(seed, [0])) }
  expect history.unsailed_seed(999_999) == 2
}
