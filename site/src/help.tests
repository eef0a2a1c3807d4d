import test_tabs { css, role }
import ./helpers { draw_arrow, heading, open_game, sail }

with test_tabs

test "the help keeps the game's keys to itself, and Escape closes it" {
  tab = open_game()
  tab.press("?")
  expect tab.is_visible("How to read the wind")
  tab.press("right")
  tab.press("escape")
  expect not tab.is_visible("How to read the wind") and tab.is_disabled("Call the wind")
}

test "a new voyage can be started from the help" {
  tab = open_game()
  sail(tab, [22.0])
  draw_arrow(tab, 90.0)
  tab.click("How to play")
  tab.click("Start a new voyage")
  expect tab.count(role(:dialog)) == 0 and tab.texts(css(".score")) == ["0 won"]
  expect tab.texts(css("h2")) == ["Breakfast Bay"] and tab.is_disabled("Call the wind")
}

test "the help describes the pond, and can start a new voyage from it" {
  tab = open_game("/?practice=12")
  tab.press("?")
  expect tab.is_visible("The Practice Pond")
  tab.click("Start a new voyage")
  expect heading(tab) == "Breakfast Bay" and tab.address().starts_with("/?voyage=")
}
