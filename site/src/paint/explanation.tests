import test_tabs { wait }
import ../helpers { call_wind, open_game, streak, wait_for_paint }
import ../pictures { picture_in }
import ../vector { Vector }

with test_tabs

// The first crossing's track is its longest side, and reaches 255 units.
const track = streak(0.0, 0.0, 246.0, 65.0)
const flag = streak(246.0, 65.0, 89.0, -220.0)
const wind = streak(0.0, 0.0, 89.0, -220.0)

test "the arrows arrive one at a time, and Replay or its key starts them again" {
  set_time_limit(120s)
  tab = open_game(is_still: false)
  picture = picture_in(tab)
  call_wind(tab, 180.0)
  wait(2s)
  expect picture.has_streak(track, "#ffb866") and not picture.has_streak(flag, "#ff7a66")
  wait(1300ms)
  expect picture.has_streak(flag, "#ff7a66") and not picture.has_streak(wind, "#ffffff")
  wait(1s)
  expect picture.has_streak(wind, "#ffffff")
  if each(true, false) { tab.click("Replay") } else { tab.press("r") }
  wait(600ms)
  expect not picture.has_streak(track, "#ffb866") and not picture.has_streak(wind, "#ffffff")
}

test "an explanation plays again from its start after a visit to the pond" {
  set_time_limit(120s)
  tab = open_game(is_still: false)
  picture = picture_in(tab)
  call_wind(tab, 180.0)
  wait(6s)
  expect picture.has_streak(wind, "#ffffff")
  tab.click("Practice")
  tab.click("Back to the voyage")
  wait(600ms)
  expect tab.is_visible("Sail on") and not picture.has_streak(wind, "#ffffff")
  wait(5s)
  expect picture.has_streak(wind, "#ffffff")
}

test "an explanation has a Replay button, unless the player prefers stillness" {
  is_still = each(true, false)
  tab = open_game(is_still: is_still)
  call_wind(tab, 180.0)
  expect tab.is_visible("Sail on") and tab.is_visible("Replay") == not is_still
}

test "the compass marks the call and the answer, and joins them the short way round" {
  tab = open_game()
  picture = picture_in(tab)
  call_wind(tab, 315.0)
  wait_for_paint()
  expect picture.has_streak(wind, "#ffffff")
  expect picture.has_color(Vector { x: -240.0, y: -240.0 }, "#ffd23f")
  expect picture.has_color(Vector { x: 130.0, y: -314.0 }, "#ffffff")
  expect picture.has_color(Vector { y: -283.0 }, "#ffd23f")
  expect not picture.has_color(Vector { y: 283.0 }, "#ffd23f")
}
