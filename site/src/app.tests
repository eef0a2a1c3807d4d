import test_tabs { css, wait }
import ./helpers { open_game, point_to, readout }

with test_tabs

// The drag runs from the start of the track to the tip of the flag.
test "the README's example wins three ducks, by a drag or by the keys" {
  tab = open_game("/?voyage=42")
  if each(true, false) {
    point_to(tab, -163.0, -43.0)
    tab.pointer_down()
    point_to(tab, -121.0, -147.0)
    tab.pointer_up()
  } else {
    for _ in 0..2 { tab.press("right") }
  }

  expect readout(tab) == "Your arrow points north-north-east"
  tab.press("enter")
  expect tab.is_visible("Dead on!") and tab.name_of(css(".verdict .ducks")) == "3 ducks"
}

test "nothing that's pressed at random breaks the page" {
  set_time_limit(120s)
  open_game().run_random_steps(60)
}

test "nothing that's pressed at random breaks the pond" {
  set_time_limit(120s)
  open_game("/?practice=12").run_random_steps(60)
}

test "nothing that's pressed at random breaks a foggy round" {
  set_time_limit(120s)
  tab = open_game("/?practice=999999&fog=1")
  wait(9s)
  tab.run_random_steps(40)
}
