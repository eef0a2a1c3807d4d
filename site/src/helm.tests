import test_tabs { css, role, wait }
import ./helpers { draw_arrow, open_game, readout }

with test_tabs

test "there's nothing to call until an arrow is drawn, and a click doesn't draw one" {
  tab = open_game()
  tab.click(css("canvas"))
  expect tab.is_disabled("Call the wind") and tab.is_visible("Drag anywhere to draw the wind")
  draw_arrow(tab, 250.0)
  expect readout(tab) == "Your arrow points west-south-west"
  expect tab.is_enabled("Call the wind") and not tab.is_visible("Drag anywhere to draw the wind")
}

test "the buttons make an arrow, and turn it through north" {
  tab = open_game()
  tab.click("Turn clockwise")
  expect readout(tab) == "Your arrow points north"
  tab.click("Turn anticlockwise")
  expect readout(tab) == "Your arrow points north-north-west"
  tab.click("Turn clockwise")
  tab.click("Turn clockwise")
  expect readout(tab) == "Your arrow points north-north-east"
}

test "a double click calls the wind without skipping the answer" {
  tab = open_game()
  draw_arrow(tab, 20.0)
  tab.double_click("Call the wind")
  expect tab.is_visible("Dead on!")
}

test "a button that has only an icon explains itself" {
  tab = open_game()
  tab.hover("Turn clockwise")
  wait(1s)
  expect tab.has_text(role(:tooltip), "Turn clockwise")
}
