import test_tabs { css }
import ./compass { Point }
import ./helpers { call_wind, draw_arrow, history_with, open_game, sail, wait_for_paint }

// A voyage whose first crossings were each called this many points off.
fn sailed(seed: Seed, errors: [Int]) -> Voyage {
  var voyage = Voyage(seed)
  for error in errors {
    voyage.call(voyage.crossing().answer().turned(error))
    voyage.sail_on()
  }

  voyage
}

test "only a whole voyage counts toward the best, and a worse one doesn't lower it" {
  var history = History()
  history.record(sailed(1, [0, 0, 0, 0, 0, 0]))
  expect history.best == 0
  history.record(sailed(2, [1, 1, 1, 1, 1, 1, 1]))
  history.record(sailed(3, [2, 2, 2, 2, 2, 2, 2]))
  expect history.best == 14
}

test "a tab that's behind can't undo progress" {
  var history = History()
  history.record(sailed(1, [0, 0]))
  history.record(sailed(1, [3]))
  expect history.voyages == [sailed(1, [0, 0])]
}

test "a saved call stands against a rival that's as far along, or further" {
  rival = List.filled(each(1, 2, 7), 0)
  var history = History()
  history.record(sailed(1, [5]))
  history.record(sailed(1, rival))
  expect history.voyages == [sailed(1, [5])] and history.best == 0
}

// Three tabs play one voyage, and each only hears of the others when it saves.
type Tab = Int where 0 <= it <= 2
type Move = call(Tab, Point) | sail_on(Tab)

test "however several tabs take turns, a crossing keeps the first call that was made" (
  moves: List<Move>,
) {
  var history = History(), tabs = List.filled(3, Voyage(1)), first_calls = List<Point>()
  for move in moves {
    :call(tab, _) | :sail_on(tab) = move
    if move is :call(_, guess) {
      if tabs[tab].phase() == :guessing and tabs[tab].reached == first_calls.size {
        first_calls.push(guess)
      }

      tabs[tab].call(guess)
    } else {
      tabs[tab].sail_on()
    }

    tabs[tab] = history.record(tabs[tab])
    expect tabs[tab].calls == first_calls
    expect if first_calls.is_empty() {
      history == History()
    } else {
      history.voyages == [tabs[tab]]
    }
  }
}

test "the twenty voyages that were sailed most recently are kept" {
  var history = History()
  for seed in 1..=20 { history.record(sailed(seed, [0])) }
  history.record(sailed(1, [0, 0]))
  history.record(sailed(21, [0]))
  expect history.voyages.size == 20
    and history.find(2) is none
    and history.find(1) == sailed(1, [0, 0])
}

test "a seed that's taken gives way to the next that's free, even at the end of the range" {
  var history = History()
  for seed in [999_999, 1] { history.record(sailed(seed, [0])) }
  expect history.unsailed_seed(999_999) == 2
}

test "twenty new voyages that nobody sails don't push out one that's under way" with test_tabs {
  set_time_limit(120s)
  tab = open_game()
  sail(tab, [22.0])
  for _ in 0..20 {
    tab.click("How to play")
    tab.click("Start a new voyage")
  }

  tab.visit("/?voyage=42")
  expect tab.texts(css("h2")) == ["Cold Chimney"] and tab.texts(css(".score")) == ["3 won"]
}

test "a reload can't take back a call" with test_tabs {
  tab = open_game()
  sail(tab, [22.0])
  call_wind(tab, 0.0)
  tab.reload()
  expect tab.texts(css("h2")) == ["Cold Chimney"] and tab.is_visible("All at sea")
  expect tab.texts(css(".score")) == ["3 won"]
}

test "a friend's link starts their voyage, and leaves the old one to come back to" with test_tabs {
  tab = open_game()
  sail(tab, [22.0])
  tab.visit("/")
  expect tab.texts(css("h2")) == ["Cold Chimney"]
  tab.visit("/?voyage=7")
  expect tab.texts(css("h2")) == ["Breakfast Bay"]
  sail(tab, [0.0, 0.0])
  tab.visit("/?voyage=42")
  expect tab.texts(css("h2")) == ["Cold Chimney"]
}

test "two tabs on one voyage keep in step, and a half-made guess isn't carried over"
    with test_tabs {
  (first, second) = (open_game(), open_game())
  draw_arrow(second, 180.0)
  sail(first, [22.0])
  wait_for_paint()
  expect second.texts(css("h2")) == ["Cold Chimney"] and second.is_disabled("Call the wind")
}

// Voyage 42, with its first call eight points off.
const bad_start = history_with(42, [:ssw], 0)

test "a tab that slept through a call can't make it again" with test_tabs {
  tab = open_game()
  tab.store(:local, "history", bad_start, is_heard: false)
  call_wind(tab, 22.0)
  expect tab.is_visible("All at sea") and tab.texts(css(".score")) == ["0 won"]
  tab.reload()
  expect tab.is_visible("All at sea") and tab.texts(css(".score")) == ["0 won"]
}

test "when two tabs call at the same moment, both end up with the call that was saved"
    with test_tabs {
  tab = open_game()
  call_wind(tab, 22.0)
  tab.store(:local, "history", bad_start)
  wait_for_paint()
  expect tab.is_visible("All at sea") and tab.texts(css(".score")) == ["0 won"]
}

test "a call that couldn't be saved never replaces one that another tab saved" with test_tabs {
  tab = open_game()
  tab.set_storage_full(true)
  sail(tab, [22.0])
  tab.set_storage_full(false)
  tab.store(:local, "history", bad_start)
  sail(tab, [135.0])
  tab.reload()
  expect tab.is_visible("All at sea") and tab.texts(css(".score")) == ["0 won"]
}

test "a broken link or a broken save still gives a game" with test_tabs {
  tab = open_game()
  tab.store(:local, "history", history_with(42, [], 9))
  tab.visit(each("/?voyage=42", "/?voyage=0", "/?voyage=duck"))
  sail(tab, [0.0])
  expect tab.texts(css("h2")) == ["Cold Chimney"]
}

test "the game goes on when nothing can be saved" with test_tabs {
  tab = open_game()
  tab.set_storage_full(true)
  sail(tab, [22.0, 135.0])
  expect tab.texts(css(".score")) == ["6 won"]
}
