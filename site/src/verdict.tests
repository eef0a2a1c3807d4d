import test_tabs { css, wait }
import ./helpers { call_wind, has_color, has_streak, open_game, sail, streak, wait_for_paint }
import ./vector { Vector }

with test_tabs

// The first crossing's track is its longest side, and reaches 255 units.
const track = streak(0.0, 0.0, 246.0, 65.0)
const flag = streak(246.0, 65.0, 89.0, -220.0)
const wind = streak(0.0, 0.0, 89.0, -220.0)

test "the arrows arrive one at a time, and Replay or its key starts them again" {
  set_time_limit(120s)
  tab = open_game(is_still: false)
  call_wind(tab, 180.0)
  wait(2s)
  expect has_streak(tab, track, "#ffb866") and not has_streak(tab, flag, "#ff7a66")
  wait(1300ms)
  expect has_streak(tab, flag, "#ff7a66") and not has_streak(tab, wind, "#ffffff")
  wait(1s)
  expect has_streak(tab, wind, "#ffffff")
  if each(true, false) { tab.click("Replay") } else { tab.press("r") }
  wait(600ms)
  expect not has_streak(tab, track, "#ffb866") and not has_streak(tab, wind, "#ffffff")
}

test "the compass marks the call and the answer, and joins them the short way round" {
  tab = open_game()
  call_wind(tab, 315.0)
  wait_for_paint()
  expect has_streak(tab, wind, "#ffffff")
  expect has_color(tab, Vector { x: -240.0, y: -240.0 }, "#ffd23f")
  expect has_color(tab, Vector { x: 130.0, y: -314.0 }, "#ffffff")
  expect has_color(tab, Vector { y: -283.0 }, "#ffd23f")
  expect not has_color(tab, Vector { y: 283.0 }, "#ffd23f")
}

test "the working gives each arrow's speed and point" {
  tab = open_game()
  call_wind(tab, 0.0)
  expect tab.texts(css(".working li")) == [
    "Track 8.6 knots toward east-south-east (105°)",
    "Flag 11.0 knots toward north-north-west (331°)",
    "Wind 8.0 knots toward north-north-east (22°)",
  ]
}

test "the last crossing's working turns the spray round, and dots in the course" {
  set_time_limit(120s)
  tab = open_game()
  sail(tab, List.filled(6, 0.0))
  expect tab.texts(css(".recipe")) == ["Foam + Spray, reversed + Flag = Wind"]
  call_wind(tab, 0.0)
  expect tab.texts(css(".working li")) == [
    "Foam 8.7 knots toward north-east (36°)",
    "Spray, reversed 5.0 knots toward south (188°)",
    "Flag 6.2 knots toward south-south-east (148°)",
    "Wind 8.3 knots toward east-south-east (113°)",
  ]
  wait_for_paint()
  expect has_streak(tab, streak(0.0, 0.0, 130.0, -59.0), "#ffb866")
}
