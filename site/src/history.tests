import test_tabs { css }
import ./helpers { call_wind, draw_arrow, open_game, sail, wait_for_paint }

// A voyage whose first crossings were each called this many points off.
fn sailed(seed: Seed, errors: [Int]) -> Voyage {
  var voyage = Voyage(seed)
  for error in errors {
    voyage.call(voyage.crossing().answer().turned(error))
    voyage.sail_on()
  }

  voyage
}

test "only a whole voyage counts toward the best, and a worse one doesn't lower it" {
  var history = History {}
  history.record(sailed(1, [0, 0, 0, 0, 0, 0]))
  expect history.best == 0
  history.record(sailed(2, [1, 1, 1, 1, 1, 1, 1]))
  history.record(sailed(3, [2, 2, 2, 2, 2, 2, 2]))
  expect history.best == 14
}

test "a tab that's behind can't undo progress" {
  var history = History {}
  history.record(sailed(1, [0, 0]))
  history.record(sailed(1, [3]))
  expect history.voyages == [sailed(1, [0, 0])]
}

test "the twenty voyages that were sailed most recently are kept" {
  var history = History {}
  for seed in 1..=20 { history.record(Voyage(seed)) }
  history.record(sailed(1, [0]))
  history.record(Voyage(21))
  expect history.voyages.size == 20
    and history.find(2) is none
    and history.find(1) == sailed(1, [0])
}

test "a reload can't take back a call" with test_tabs {
  tab = open_game()
  sail(tab, [22.0])
  call_wind(tab, 0.0)
  tab.reload()
  expect tab.texts(css("h2")) == ["Cold Chimney"] and tab.is_visible("All at sea")
  expect tab.texts(css(".score")) == ["3 won"]
}

test "a friend's link starts their voyage, and leaves the old one to come back to" with test_tabs {
  tab = open_game()
  sail(tab, [22.0])
  tab.visit("/")
  expect tab.texts(css("h2")) == ["Cold Chimney"]
  tab.visit("/?voyage=7")
  expect tab.texts(css("h2")) == ["Breakfast Bay"]
  sail(tab, [0.0, 0.0])
  tab.visit("/?voyage=42")
  expect tab.texts(css("h2")) == ["Cold Chimney"]
}

test "two tabs on one voyage keep in step, and a half-made guess isn't carried over"
    with test_tabs {
  (first, second) = (open_game(), open_game())
  draw_arrow(second, 180.0)
  sail(first, [22.0])
  wait_for_paint()
  expect second.texts(css("h2")) == ["Cold Chimney"] and second.is_disabled("Call the wind")
}

test "a broken link or a broken save still gives a game" with test_tabs {
  tab = open_game()
  tab.store(:local, "history", `{"voyages":[{"seed":42,"calls":[],"reached":9}],"best":0}`)
  tab.visit(each("/?voyage=42", "/?voyage=0", "/?voyage=duck"))
  sail(tab, [0.0])
  expect tab.texts(css("h2")) == ["Cold Chimney"]
}

test "the game goes on when nothing can be saved" with test_tabs {
  tab = open_game()
  tab.set_storage_full(true)
  sail(tab, [22.0, 135.0])
  expect tab.texts(css(".score")) == ["6 won"]
}
