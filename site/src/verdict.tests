import test_tabs { css, wait }
import ./helpers { call_wind, has_color, has_streak, open_game, sail, streak, wait_for_paint }
import ./vector { Vector }

with test_tabs

// The first crossing's track is its longest side, and reaches 255 units.
const track = streak(0.0, 0.0, 253.0, -29.0)
const flag = streak(253.0, -29.0, 84.0, -201.0)
const wind = streak(0.0, 0.0, 84.0, -201.0)

test "the arrows arrive one at a time, and Replay or its key starts them again" {
  set_time_limit(120s)
  tab = open_game(is_still: false)
  call_wind(tab, 180.0)
  wait(2s)
  expect has_streak(tab, track, "#ffb866") and not has_streak(tab, flag, "#ff7a66")
  wait(1300ms)
  expect has_streak(tab, flag, "#ff7a66") and not has_streak(tab, wind, "#ffffff")
  wait(1s)
  expect has_streak(tab, wind, "#ffffff")
  if each(true, false) { tab.click("Replay") } else { tab.press("r") }
  wait(600ms)
  expect not has_streak(tab, track, "#ffb866") and not has_streak(tab, wind, "#ffffff")
}

test "the compass marks the call and the answer, and joins them the short way round" {
  tab = open_game()
  call_wind(tab, 315.0)
  wait_for_paint()
  expect has_streak(tab, wind, "#ffffff")
  expect has_color(tab, Vector { x: -240.0, y: -240.0 }, "#ffd23f")
  expect has_color(tab, Vector { x: 130.0, y: -314.0 }, "#ffffff")
  expect has_color(tab, Vector { y: -283.0 }, "#ffd23f")
  expect not has_color(tab, Vector { y: 283.0 }, "#ffd23f")
}

test "the working gives each arrow's speed and point" {
  tab = open_game()
  call_wind(tab, 0.0)
  expect tab.texts(css(".working li")) == [
    "Track 11.3 knots toward east (83°)",
    "Flag 10.7 knots toward north-west (315°)",
    "Wind 9.6 knots toward north-north-east (23°)",
  ]
}

test "the last crossing's working turns the spray round, and dots in the course" {
  set_time_limit(120s)
  tab = open_game()
  sail(tab, List.filled(6, 0.0))
  expect tab.texts(css(".recipe")) == ["Foam + Spray, reversed + Flag = Wind"]
  call_wind(tab, 0.0)
  expect tab.texts(css(".working li")) == [
    "Foam 5.1 knots toward south-south-east (152°)",
    "Spray, reversed 7.5 knots toward north-north-east (32°)",
    "Flag 5.4 knots toward south-south-east (163°)",
    "Wind 8.7 knots toward east-south-east (112°)",
  ]
  wait_for_paint()
  expect has_streak(tab, streak(0.0, 0.0, 189.0, -56.0), "#ffb866")
}
