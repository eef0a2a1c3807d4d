import test_tabs { wait }
import ./helpers { open_game, point_to, streak }
import ./pictures { picture_in }
import ./vector { Vector }

with test_tabs

test "the tub sails east, unless the player prefers stillness" {
  wants_stillness = each(true, false)
  tab = open_game(is_still: wants_stillness)
  picture = picture_in(tab)
  wait(3800ms)

  // In four seconds the start of the track moves four sevenths of its length.
  expect picture.has_color(Vector { x: -163.0, y: -43.0 }, "#ffb866") == wants_stillness
  expect wants_stillness or picture.has_streak(streak(20.0, 5.0, -55.0, -129.0), "#ff7a66")
}

test "the bay waits while an arrow is being dragged, and then goes on" {
  tab = open_game(is_still: false)
  picture = picture_in(tab)
  flag = streak(-47.0, -12.0, -121.0, -147.0)
  point_to(tab, 200.0, 100.0)
  tab.pointer_down()
  wait(3s)
  expect picture.has_streak(flag, "#ff7a66")
  tab.pointer_up()
  wait(3s)
  expect not picture.has_streak(flag, "#ff7a66")
}

test "a drag that begins as the tub fades in has a flag to be laid over" {
  set_time_limit(120s)
  tab = open_game(is_still: false)
  picture = picture_in(tab)
  wait(11200ms)
  point_to(tab, 200.0, 100.0)
  tab.pointer_down()
  wait(1s)
  expect picture.has_streak(streak(-138.0, -37.0, -212.0, -171.0), "#ff7a66")
}
