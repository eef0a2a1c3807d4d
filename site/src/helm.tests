import test_tabs { css, role, wait }
import ./helpers { draw_arrow, open_game, point_to, readout, streak }
import ./pictures { picture_in }

with test_tabs

test "there's nothing to call until an arrow is drawn, and a click doesn't draw one" {
  tab = open_game()
  tab.click(css("canvas"))
  expect tab.is_disabled("Call the wind") and tab.is_visible("Drag anywhere to draw the wind")
  draw_arrow(tab, 250.0)
  expect readout(tab) == "Your arrow points west-south-west"
  expect tab.is_enabled("Call the wind") and not tab.is_visible("Drag anywhere to draw the wind")
}

test "the bay waits while an arrow is being dragged, and then goes on" {
  tab = open_game(is_still: false)
  picture = picture_in(tab)
  flag = streak(-47.0, -12.0, -121.0, -147.0)
  point_to(tab, 200.0, 100.0)
  tab.pointer_down()
  wait(3s)
  expect picture.has_streak(flag, "#ff7a66")
  tab.pointer_up()
  wait(3s)
  expect not picture.has_streak(flag, "#ff7a66")
}

test "a drag that begins as the tub fades in has a flag to be laid over" {
  set_time_limit(120s)
  tab = open_game(is_still: false)
  picture = picture_in(tab)
  wait(11200ms)
  point_to(tab, 200.0, 100.0)
  tab.pointer_down()
  wait(1s)
  expect picture.has_streak(streak(-138.0, -37.0, -212.0, -171.0), "#ff7a66")
}

test "the buttons make an arrow, and turn it through north" {
  tab = open_game()
  tab.click("Turn clockwise")
  expect readout(tab) == "Your arrow points north"
  tab.click("Turn anticlockwise")
  expect readout(tab) == "Your arrow points north-north-west"
  tab.click("Turn clockwise")
  tab.click("Turn clockwise")
  expect readout(tab) == "Your arrow points north-north-east"
}

test "a double click calls the wind without skipping the answer" {
  tab = open_game()
  draw_arrow(tab, 20.0)
  tab.double_click("Call the wind")
  expect tab.is_visible("Dead on!")
}

test "a button that has only an icon explains itself" {
  tab = open_game()
  tab.hover("Turn clockwise")
  wait(1s)
  expect tab.has_text(role(:tooltip), "Turn clockwise")
}
