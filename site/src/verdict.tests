import test_tabs { css }
import ./helpers { call_wind, open_game, sail, streak, wait_for_paint }
import ./pictures { picture_in }

with test_tabs

test "the working gives each arrow's speed and point" {
  tab = open_game()
  call_wind(tab, 0.0)
  expect tab.texts(css(".working li")) == [
    "Track 8.6 knots toward east-south-east (105°)",
    "Flag 11.0 knots toward north-north-west (331°)",
    "Wind 8.0 knots toward north-north-east (22°)",
  ]
}

test "the last crossing's working turns the spray round, and dots in the course" {
  set_time_limit(120s)
  tab = open_game()
  picture = picture_in(tab)
  sail(tab, List.filled(6, 0.0))
  expect tab.texts(css(".recipe")) == ["Foam + Spray, reversed + Flag = Wind"]
  call_wind(tab, 0.0)
  expect tab.texts(css(".working li")) == [
    "Foam 8.7 knots toward north-east (36°)",
    "Spray, reversed 5.0 knots toward south (188°)",
    "Flag 6.2 knots toward south-south-east (148°)",
    "Wind 8.3 knots toward east-south-east (113°)",
  ]
  wait_for_paint()
  expect picture.has_streak(streak(0.0, 0.0, 130.0, -59.0), "#ffb866")
}

test "a call that's three points off or more wins nothing, and the verdict says how bad it was" {
  (bearing, verdict) =
    each((90.0, "Blown off course"), (135.0, "Blown off course"), (157.5, "All at sea"))
  tab = open_game()
  call_wind(tab, bearing)
  expect tab.texts(css(".verdict h3")) == [verdict]
    and tab.name_of(css(".verdict .ducks")) == "0 ducks"
  expect tab.texts(css(".working + p")) == [
    "A flag feels the wind less the tub’s own motion. Put the track back, and the true wind closes the triangle.",
  ]
}

test "the verdict gives the wind, the error the short way round, and the ducks" {
  (bearing, ending, ducks) = each(
    (30.0, "just as you called it.", "3 ducks"),
    (35.0, "and you called north-east, 1 point clockwise of it.", "2 ducks"),
    (340.0, "and you called north-north-west, 2 points anticlockwise of it.", "1 duck"),
    (200.0, "and you called south-south-west, the very opposite.", "0 ducks"),
  )
  tab = open_game()
  call_wind(tab, bearing)
  expect tab.texts(css(".verdict .story")) == ["The wind blew toward north-north-east, {ending}"]
  expect tab.name_of(css(".verdict .ducks")) == ducks
  expect "{tab.count(css(".verdict .duck:not(.missed)"))}" == ducks.first_bytes(1)
}
