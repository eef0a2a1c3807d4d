import math { tau }
import test_tabs { css }
import ../helpers { open_game, point_to, streak, wait_for_paint }
import ../pictures { Picture, picture_in }
import ../vector { Streak, Vector }

with test_tabs

// Round 12's foam, reversed spray and flag, worked out by hand at 14 units to the knot.
const laid_arrows: List<(Streak, Text)> = [
  (streak(0.0, 0.0, -106.4, -131.6), "#9df5c4"),
  (streak(-106.4, -131.6, -9.8, -64.4), "#ffb3e1"),
  (streak(-9.8, -64.4, 67.2, -67.2), "#ff7a66"),
]

test "the chain is painted head to tail and named, and an arrow from end to end wins three ducks" {
  set_time_limit(120s)
  tab = open_game("/?practice=12&clues=flag,foam,spray", is_still: each(true, false))
  picture = picture_in(tab)
  expect picture.find_names(laid_arrows, :filled).all(name => name is none)
  for name in ["foam", "spray reversed", "flag"] { tab.click("Lay the {name}") }
  wait_for_paint()
  names = picture.find_names(laid_arrows, :filled)
  for i, (arrow, color) in laid_arrows {
    expect [0.3, 0.5, 0.8].all(share => picture.has_color(arrow.at(share), color))
    offset = picture.middle_of(names[i] else panic("an arrow has no name")) - arrow.middle()
    expect offset.x.abs() < 96.0 and offset.y.abs() < 50.0
  }

  expect tab.name_of(css("canvas")).ends_with("last head is 6.8 knots toward north-east (45°).")
  point_to(tab, 0.0, 0.0)
  tab.pointer_down()
  point_to(tab, 67.0, -67.0)
  tab.pointer_up()
  tab.click("Call the wind")
  expect tab.name_of(css(".verdict .ducks")) == "3 ducks"
  expect not tab.name_of(css("canvas")).contains("chain")
}

// The dot is 12 across and has a dark rim, so this finds its middle to within two pixels.
fn has_white_dot_at(picture: Picture, middle: Vector) -> Bool {
  List.filled_by(4, quarter => Vector.polar(F64(quarter) * tau / 4.0, 1.0)).all(way => {
    picture.has_color(middle + way * 4.5, "#ffffff")
      and not picture.has_color(middle + way * 7.5, "#ffffff")
  })
}

// The three reach 376.6 east of their first tail, and a chain may reach 336 from the middle.
test "a chain starts from the middle, and slides only as far as it must to stay on the canvas" {
  tab = open_game("/?practice=12")
  picture = picture_in(tab)
  for name in ["ripples", "foam reversed"] { tab.click("Lay the {name}") }
  wait_for_paint()
  expect has_white_dot_at(picture, Vector {})
  tab.click("Lay the spray reversed")
  wait_for_paint()
  expect has_white_dot_at(picture, Vector { x: -40.6 })
}
