import test_tabs { BrowserTab, css, wait }
import ./helpers { call_wind, draw_arrow, open_game, point_to, sail, streak, wait_for_paint }
import ./pictures { Picture, distance_between, picture_in }
import ./vector { Streak, Vector }

with test_tabs

fn readout(tab: BrowserTab) -> Text { tab.texts(css(".readout")).join("") }

test "there's nothing to call until an arrow is drawn, and a click doesn't draw one" {
  tab = open_game()
  tab.click(css("canvas"))
  expect tab.is_disabled("Call the wind") and tab.is_visible("Drag anywhere to draw the wind")
  draw_arrow(tab, 250.0)
  expect readout(tab) == "Your arrow points west-south-west"
  expect tab.is_enabled("Call the wind") and not tab.is_visible("Drag anywhere to draw the wind")
}

test "the arrow is painted where it was dragged, and stays when the pointer moves on" {
  tab = open_game()
  picture = picture_in(tab)
  draw_arrow(tab, 90.0)
  point_to(tab, 100.0, 300.0)
  wait_for_paint()
  expect picture.has_streak(streak(100.0, 50.0, 220.0, 50.0), "#ffd23f")
  expect readout(tab) == "Your arrow points east"
}

test "the arrow stays under the pointer on a canvas of another size and shape" {
  tab = open_game()
  tab.resize(1400, 500)
  draw_arrow(tab, 90.0)
  wait_for_paint()
  picture = picture_in(tab)
  dragged = Streak { tail: picture.place_of(460.0, 410.0), head: picture.place_of(580.0, 410.0) }
  expect picture.has_streak(dragged, "#ffd23f")
}

test "the bay waits while an arrow is being dragged, and then goes on" {
  tab = open_game(is_still: false)
  picture = picture_in(tab)
  flag = streak(-47.0, -12.0, -121.0, -147.0)
  point_to(tab, 200.0, 100.0)
  tab.pointer_down()
  wait(3s)
  expect picture.has_streak(flag, "#ff7a66")
  tab.pointer_up()
  wait(3s)
  expect not picture.has_streak(flag, "#ff7a66")
}

test "a drag that begins as the tub fades in has a flag to be laid over" {
  set_time_limit(120s)
  tab = open_game(is_still: false)
  picture = picture_in(tab)
  wait(11200ms)
  point_to(tab, 200.0, 100.0)
  tab.pointer_down()
  wait(1s)
  expect picture.has_streak(streak(-138.0, -37.0, -212.0, -171.0), "#ff7a66")
}

test "a drag may end outside the canvas" {
  tab = open_game()
  point_to(tab, 300.0, 0.0)
  tab.pointer_down()
  point_to(tab, 500.0, 200.0)
  tab.pointer_up()
  point_to(tab, 0.0, 0.0)
  expect readout(tab) == "Your arrow points south-east"
}

test "the buttons make an arrow, and turn it through north" {
  tab = open_game()
  tab.click("Turn clockwise")
  expect readout(tab) == "Your arrow points north"
  tab.click("Turn anticlockwise")
  expect readout(tab) == "Your arrow points north-north-west"
  tab.click("Turn clockwise")
  tab.click("Turn clockwise")
  expect readout(tab) == "Your arrow points north-north-east"
}

test "on a phone, a touch that's interrupted brings back the arrow before it" {
  tab = open_game(window: (360, 740), is_still: false, has_touch: true)
  tab.finger_down(css("canvas"), 100.0, 100.0)
  tab.finger_move(css("canvas"), 100.0, 200.0)
  tab.finger_up()
  tab.finger_down(css("canvas"), 200.0, 200.0)
  tab.finger_move(css("canvas"), 100.0, 200.0)
  expect readout(tab) == "Your arrow points west"
  tab.cancel_touch()
  expect readout(tab) == "Your arrow points south"
  expect not tab.overflows_horizontally(css("html"))
}

// No step can cancel one touch of two. An event that's fired is the mouse's, which stands in.
test "a palm that the browser rejects doesn't cancel the drag" {
  tab = open_game()
  tab.finger_down(css("canvas"), 100.0, 100.0)
  tab.finger_move(css("canvas"), 200.0, 100.0)
  tab.fire_event(css("canvas"), "pointercancel")
  tab.finger_up()
  expect readout(tab) == "Your arrow points east"
}

test "the verdict gives the wind, the error the short way round, and the ducks" {
  (bearing, ending, ducks) = each(
    (30.0, "just as you called it.", "3 ducks"),
    (35.0, "and you called north-east, 1 point clockwise of it.", "2 ducks"),
    (340.0, "and you called north-north-west, 2 points anticlockwise of it.", "1 duck"),
    (200.0, "and you called south-south-west, the very opposite.", "0 ducks"),
  )
  tab = open_game()
  call_wind(tab, bearing)
  expect tab.texts(css(".verdict .story")) == ["The wind blew toward north-north-east, {ending}"]
  expect tab.name_of(css(".verdict .ducks")) == ducks
  expect "{tab.count(css(".verdict .duck:not(.missed)"))}" == ducks.first_bytes(1)
}

test "a double click calls the wind without skipping the answer" {
  tab = open_game()
  draw_arrow(tab, 20.0)
  tab.double_click("Call the wind")
  expect tab.is_visible("Dead on!")
}

test "drawing while the answer shows changes nothing, and the next crossing starts clean" {
  tab = open_game()
  tab.click(css(".clues b", text: "Smoke"))
  call_wind(tab, 20.0)
  draw_arrow(tab, 180.0)
  expect tab.is_visible("Dead on!")
  tab.click("Sail on")
  expect tab.texts(css("h2")) == ["Cold Chimney"] and tab.is_disabled("Call the wind")
  expect tab.count(css(".clues [aria-pressed=true]")) == 0
}

test "the score adds up as the voyage goes on" {
  tab = open_game()
  sail(tab, [22.0, 90.0, 270.0])
  expect tab.texts(css(".score")) == ["6 won"]
}

test "the keys swing a dragged arrow about its tail, and it keeps its length" {
  tab = open_game()
  picture = picture_in(tab)
  draw_arrow(tab, 90.0)
  for _ in 0..4 { tab.press("right") }
  wait_for_paint()
  expect readout(tab) == "Your arrow points south"

  // The arrow runs from 50 to 170 below the middle, and the dot on its tail is 11 across.
  for (y, is_yellow) in [
    (42.0, false), (46.0, true), (110.0, true), (166.0, true), (172.0, false),
  ] {
    expect picture.has_color(Vector { x: 100.0, y }, "#ffd23f") == is_yellow
  }
}
