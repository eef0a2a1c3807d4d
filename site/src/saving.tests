// What outlasts a reload, and how tabs share it.
import test_tabs { css }
import ./helpers { call_wind, draw_arrow, history_with, open_game, sail, wait_for_paint }

with test_tabs

test "twenty new voyages that nobody sails don't push out one that's under way" {
  set_time_limit(120s)
  tab = open_game()
  sail(tab, [22.0])
  for _ in 0..20 {
    tab.click("How to play")
    tab.click("Start a new voyage")
  }

  tab.visit("/?voyage=42")
  expect tab.texts(css("h2")) == ["Cold Chimney"] and tab.texts(css(".score")) == ["3 won"]
}

test "a reload can't take back a call" {
  tab = open_game()
  sail(tab, [22.0])
  call_wind(tab, 0.0)
  tab.reload()
  expect tab.texts(css("h2")) == ["Cold Chimney"] and tab.is_visible("All at sea")
  expect tab.texts(css(".score")) == ["3 won"]
}

test "two tabs on one voyage keep in step, and a half-made guess isn't carried over" {
  (first, second) = (open_game(), open_game())
  draw_arrow(second, 180.0)
  sail(first, [22.0])
  wait_for_paint()
  expect second.texts(css("h2")) == ["Cold Chimney"] and second.is_disabled("Call the wind")
}

// Voyage 42, with its first call eight points off.
const bad_start = history_with(42, [:ssw], 0)

test "a tab that slept through a call can't make it again" {
  tab = open_game()
  tab.store(:local, "history", bad_start, is_heard: false)
  call_wind(tab, 22.0)
  expect tab.is_visible("All at sea") and tab.texts(css(".score")) == ["0 won"]
  tab.reload()
  expect tab.is_visible("All at sea") and tab.texts(css(".score")) == ["0 won"]
}

test "when two tabs call at the same moment, both end up with the call that was saved" {
  tab = open_game()
  call_wind(tab, 22.0)
  tab.store(:local, "history", bad_start)
  wait_for_paint()
  expect tab.is_visible("All at sea") and tab.texts(css(".score")) == ["0 won"]
}

test "a call that couldn't be saved never replaces one that another tab saved" {
  tab = open_game()
  tab.set_storage_full(true)
  sail(tab, [22.0])
  tab.set_storage_full(false)
  tab.store(:local, "history", bad_start)
  sail(tab, [135.0])
  tab.reload()
  expect tab.is_visible("All at sea") and tab.texts(css(".score")) == ["0 won"]
}

test "a broken link or a broken save still gives a game" {
  tab = open_game()
  tab.store(:local, "history", history_with(42, [], 9))
  tab.visit(each("/?voyage=42", "/?voyage=0", "/?voyage=duck"))
  sail(tab, [0.0])
  expect tab.texts(css("h2")) == ["Cold Chimney"]
}

test "the game goes on when nothing can be saved" {
  tab = open_game()
  tab.set_storage_full(true)
  sail(tab, [22.0, 135.0])
  expect tab.texts(css(".score")) == ["6 won"]
}
