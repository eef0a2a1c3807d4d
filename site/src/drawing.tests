import test_tabs { css }
import ./helpers { draw_arrow, open_game, phone, point_to, readout, streak, wait_for_paint }
import ./pictures { picture_in }
import ./vector { Streak, Vector }

with test_tabs

test "the arrow is painted where it was dragged, and stays when the pointer moves on" {
  tab = open_game()
  picture = picture_in(tab)
  draw_arrow(tab, 90.0)
  point_to(tab, 100.0, 300.0)
  wait_for_paint()
  expect picture.has_streak(streak(100.0, 50.0, 220.0, 50.0), "#ffd23f")
  expect readout(tab) == "Your arrow points east"
}

test "the arrow stays under the pointer on a canvas of another size and shape" {
  tab = open_game()
  tab.resize(1400, 500)
  draw_arrow(tab, 90.0)
  wait_for_paint()
  picture = picture_in(tab)
  dragged = Streak { tail: picture.place_of(460.0, 410.0), head: picture.place_of(580.0, 410.0) }
  expect picture.has_streak(dragged, "#ffd23f")
}

test "a drag may end outside the canvas" {
  tab = open_game()
  point_to(tab, 300.0, 0.0)
  tab.pointer_down()
  point_to(tab, 500.0, 200.0)
  tab.pointer_up()
  point_to(tab, 0.0, 0.0)
  expect readout(tab) == "Your arrow points south-east"
}

test "the keys swing a dragged arrow about its tail, and it keeps its length" {
  tab = open_game()
  picture = picture_in(tab)
  draw_arrow(tab, 90.0)
  for _ in 0..4 { tab.press("right") }
  wait_for_paint()
  expect readout(tab) == "Your arrow points south"

  // The arrow runs from 50 to 170 below the middle, and the dot on its tail is 11 across.
  for (y, is_yellow) in [
    (42.0, false), (46.0, true), (110.0, true), (166.0, true), (172.0, false),
  ] {
    expect picture.has_color(Vector { x: 100.0, y }, "#ffd23f") == is_yellow
  }
}

test "on a phone, a touch that's interrupted brings back the arrow before it" {
  tab = open_game(window: (360, 740), is_still: false, has_touch: true)
  tab.finger_down(css("canvas"), 100.0, 100.0)
  tab.finger_move(css("canvas"), 100.0, 200.0)
  tab.finger_up()
  tab.finger_down(css("canvas"), 200.0, 200.0)
  tab.finger_move(css("canvas"), 100.0, 200.0)
  expect readout(tab) == "Your arrow points west"
  tab.cancel_touch()
  expect readout(tab) == "Your arrow points south"
  expect not tab.overflows_horizontally(css("html"))
}

// No step can cancel one touch of two. An event that's fired is the mouse's, which stands in.
test "a palm that the browser rejects doesn't cancel the drag" {
  tab = open_game()
  tab.finger_down(css("canvas"), 100.0, 100.0)
  tab.finger_move(css("canvas"), 200.0, 100.0)
  tab.fire_event(css("canvas"), "pointercancel")
  tab.finger_up()
  expect readout(tab) == "Your arrow points east"
}

test "an arrow that was left on a crossing waits there, and doesn't come to the pond" {
  tab = open_game()
  draw_arrow(tab, 90.0)
  tab.click("Practice")
  expect tab.is_disabled("Call the wind")
  draw_arrow(tab, 180.0)
  tab.click("Back to the voyage")
  expect tab.texts(css(".readout b")) == ["east"]
}
