// Fog at the pond. Most of these play round 12, whose wind blows toward the north-east.
import test_tabs { BrowserTab, css, role, wait }
import ./clues { Clue, Clues }
import ./crossing { Crossing }
import ./helpers { call_wind, clues_shown, heading, open_game, point_to, switch_for, tally_in }
import ./pictures { Picture, distance_between, picture_in }
import ./scene { Scene }
import ./vector { Vector }
import ./words { caption_of }

with test_tabs

test "the fog starts off, and its switch moves on a round and clears the tally" {
  set_time_limit(120s)
  tab = open_game("/?practice=12")
  wait_a_minute(tab)
  expect clues_shown(tab) == Clue.all and not tab.is_checked(switch_for("Fog"))
  call_wind(tab, 45.0)
  expect tally_in(tab) == "3 of 3 by eye"
  tab.click(switch_for("Fog"))
  expect heading(tab) == "Round 13" and tally_in(tab) == "No tally yet"
  expect tab.address() == "/?practice=13&fog=1" and tab.is_focused(switch_for("Fog"))
  tab.click(switch_for("Spray"))
  expect tab.address() == "/?practice=14&clues=smoke,flag,ripples,track,foam&fog=1"

  tab.reload()
  expect tab.is_checked(switch_for("Fog"))
  tab.click(switch_for("Fog"))
  expect tab.address() == "/?practice=15&clues=smoke,flag,ripples,track,foam"
  expect tab.stored_keys(:local) == []
}

// Painting every frame of it would be slow.
fn wait_a_minute(tab: BrowserTab) {
  tab.set_frame_rate(1)
  wait(1m)
  tab.set_frame_rate(10)
}

test "a voyage has no fog, and nor has the practice that it opens" {
  tab = open_game("/?voyage=42&fog=1")
  wait(6s)
  expect heading(tab) == "Breakfast Bay" and clues_shown(tab) == Clue.all
  expect tab.count(role(:alert)) == 0 and not tab.is_visible(switch_for("Fog"))
  tab.click("Practice")
  expect not tab.is_checked(switch_for("Fog"))
}

// How near the canvas comes to a clue's own color, anywhere along it in round 12's still picture.
fn dullness_of(picture: Picture, clue: Clue) -> Int {
  streak = Scene(Crossing.at_pond(12, Clues.all()), 0.0).streak(clue)
  colors = List.filled_by(40, i => picture.color_at(streak.at(0.3 + F64(i) / 60.0)))
  colors.map(color => distance_between(color, caption_of(clue).color)).min() else panic("no colors")
}

test "in fog, the water is gray and its far corner pale, but no clue is dimmed" {
  (clear, foggy) =
    (picture_in(open_game("/?practice=12")), picture_in(open_game("/?practice=12&fog=1")))
  (water, corner) = (Vector { x: 0.0, y: -150.0 }, Vector { x: 355.0, y: -355.0 })
  expect clear.color_at(water).b - clear.color_at(water).r > 90
  expect foggy.color_at(water).b - foggy.color_at(water).r < 45
  expect clear.color_at(corner).r < 50 and foggy.color_at(corner).r > 170

  // A little of the water shows through the smoke, the foam and the spray.
  for clue in Clue.all {
    expect dullness_of(foggy, clue) <= dullness_of(clear, clue) + 3
  }
}

// The clues in round 12's still picture, once it's checked that the list and the canvas's label
// have the same. One spot of a clue's color isn't enough, since the surf is as pale as the smoke.
fn in_sight(tab: BrowserTab) -> List<Clue> {
  picture = picture_in(tab)
  scene = Scene(Crossing.at_pond(12, Clues.all(), has_fog: true), 0.0)
  painted = Clue.all.filter(clue => {
    spots = List.filled_by(30, i => scene.streak(clue).at(0.2 + F64(i) / 40.0))
    spots.count(spot => picture.has_color(spot, caption_of(clue).color)) > 1
  })

  expect clues_shown(tab) == painted
  expect tab.texts(css(".clues [aria-disabled=false] b"))
    == painted.map(clue => caption_of(clue).name)

  painted
}

fn news_in(tab: BrowserTab) -> Text { tab.texts(css(".fog-news[role=status]")).join("") }

const all_but_smoke: List<Clue> = [:flag, :ripples, :track, :foam, :spray]

test "the fog takes a clue every five seconds, and the weather, switches and address stay" {
  set_time_limit(120s)
  tab = open_game("/?practice=12&fog=1")
  wait(4s)
  expect in_sight(tab) == Clue.all and news_in(tab) == ""
  wait(2s)
  expect in_sight(tab) == all_but_smoke and news_in(tab) == "The fog has taken the smoke"
  expect tab.texts(css(".clues [aria-disabled=true] small")) == ["Lost in the fog"]
  wait(5s)
  expect in_sight(tab) == [:flag, :ripples, :foam, :spray]
  expect news_in(tab) == "The fog has taken the track"
  wait(5s)
  expect in_sight(tab) == [:flag, :foam, :spray]

  wait_a_minute(tab)
  expect in_sight(tab) == [:flag, :foam, :spray] and news_in(tab) == "The fog has taken the ripples"
  expect tab.name_of(css("canvas"))
    == "The bay from above. Flag: 5.5 knots toward east (88°). "
      + "Foam: 12.1 knots toward north-west (321°). Spray: 8.4 knots toward north-west (305°)."
  expect Clue.all.all(clue => tab.is_checked(switch_for(caption_of(clue).name)))
  expect tab.address() == "/?practice=12&fog=1"
}

test "the picture, the list and the label agree in every second, as the fog passes over the smoke" {
  set_time_limit(120s)
  tab = open_game("/?practice=12&clues=smoke,flag,ripples,spray&fog=1")
  stages: List<List<Clue>> = [
    [:smoke, :flag, :ripples, :spray],
    [:smoke, :flag, :spray],
    [:smoke, :spray],
    [:smoke],
    [:smoke],
  ]
  for second in 0..22 {
    expect in_sight(tab) == stages[second / 5]
    wait(1s)
  }
}

test "the sum follows the fog, and the call is scored, tallied and explained by what's left" {
  set_time_limit(120s)
  tab = open_game("/?practice=12&fog=1")
  tab.click("Show the sum")
  wait(1s)
  for sum in ["Track + Flag", "Foam + Ripples", "Foam + Spray, reversed + Flag"] {
    wait(5s)
    expect tab.texts(css(".recipe")) == ["{sum} = Wind"]
  }

  call_wind(tab, 45.0)
  expect tab.name_of(css(".verdict .ducks")) == "3 ducks" and tally_in(tab) == "3 of 3 by eye"
  expect tab.texts(css(".working b")) == ["Foam", "Spray, reversed", "Flag", "Wind"]
}

test "a call stops the fog, and the next round has all its clues and a full five seconds" {
  set_time_limit(120s)
  tab = open_game("/?practice=12&clues=flag,ripples,track,foam&fog=1")
  wait(6s)
  expect in_sight(tab) == [:flag, :ripples, :foam]
  call_wind(tab, 0.0)
  expect tab.name_of(css(".verdict .ducks")) == "1 duck"
  expect tab.texts(css(".working b")) == ["Foam", "Ripples", "Wind"]
  wait_a_minute(tab)
  expect tab.texts(css(".working b")) == ["Foam", "Ripples", "Wind"]
  expect clues_shown(tab) == [:flag, :ripples, :foam]

  tab.click("Next round")
  wait(4.9s)
  expect heading(tab) == "Round 13" and news_in(tab) == ""
  expect clues_shown(tab) == [:flag, :ripples, :track, :foam]
  wait(0.2s)
  expect clues_shown(tab) == [:flag, :ripples, :foam]
}

test "the fog takes a clue that's picked out, during a drag, and leaves the arrow where it is" {
  set_time_limit(120s)
  tab = open_game("/?practice=12&fog=1")
  picture = picture_in(tab)
  tab.click(css(".clues .plain", showing: "Smoke"))
  expect tab.texts(css(".clues [aria-pressed=true] b")) == ["Smoke"]
  wait(2s)
  point_to(tab, -100.0, -200.0)
  tab.pointer_down()
  point_to(tab, 20.0, -200.0)
  wait(5s)
  expect in_sight(tab) == all_but_smoke and tab.count(css(".clues [aria-pressed=true]")) == 0
  tab.pointer_up()
  wait(5s)
  expect news_in(tab) == "The fog has taken the track" and tab.texts(css(".readout b")) == ["east"]
  expect picture.has_color(Vector { x: -20.0, y: -200.0 }, words.guess_color)

  tab.reload()
  wait(4.9s)
  expect in_sight(tab) == Clue.all
}

test "the fog waits while the help is open or the tab is hidden, and goes on from where it was" {
  set_time_limit(120s)
  (is_helped, is_hidden) = each((true, false), (false, true), (true, true))
  tab = open_game("/?practice=12&fog=1")
  wait(1.8s)
  if is_helped { tab.press("?") }
  if is_hidden {
    tab.hide()
    wait(20s)
    tab.show()
  }

  if is_helped {
    expect tab.has_text(role(:dialog), "Switch on the fog")
    wait(20s)
    tab.press("escape")
  }

  wait(2.8s)
  expect in_sight(tab) == Clue.all
  wait(0.4s)
  expect in_sight(tab) == all_but_smoke
}

test "a clue that's taken can't be laid, and laying another stops the fog for good" {
  set_time_limit(120s)
  tab = open_game("/?practice=12&fog=1")
  wait(6s)
  expect tab.is_disabled("Lay the smoke") and tab.is_disabled("Lay the smoke reversed")
  tab.click("Lay the flag")
  tab.click("Take back")
  wait_a_minute(tab)
  expect in_sight(tab) == all_but_smoke
}

test "a taken clue's button keeps the focus and does nothing, and no other button moves" {
  set_time_limit(120s)
  button = each("Lay the smoke", css(".clues .plain", showing: "Smoke"))
  tab = open_game("/?practice=12&fog=1")
  tab.click("Show the sum")
  tab.click(css(".clues .plain", showing: "Flag"))
  tab.focus(button)
  places = tab.bounding_boxes(css(".clues .small"))
  wait(16s)
  expect tab.is_focused(button) and tab.bounding_boxes(css(".clues .small")) == places
  tab.press("enter")
  expect tab.texts(css(".clues [aria-pressed=true] b")) == ["Flag"] and tab.is_disabled("Take back")
}

test "a switch gives the fog a full five seconds, unless it's refused" {
  set_time_limit(120s)
  tab = open_game("/?practice=12&clues=smoke,flag&fog=1", is_still: false)
  wait(3s)
  tab.click(switch_for("Foam"))
  wait(4.9s)
  tab.click(switch_for("Smoke"))
  expect heading(tab) == "Round 13" and clues_shown(tab) == [:smoke, :flag, :foam]
  wait(0.2s)
  expect clues_shown(tab) == [:smoke, :foam] and news_in(tab) == "The fog has taken the flag"
  tab.click(switch_for("Fog"))
  wait(6s)
  expect clues_shown(tab) == [:smoke, :flag, :foam] and news_in(tab) == ""
}

test "the fog doesn't follow the player back to the voyage" {
  set_time_limit(120s)
  tab = open_game()
  tab.click("Practice")
  tab.click(switch_for("Fog"))
  wait(4s)
  tab.back()
  tab.click(css(".clues .plain", showing: "Smoke"))
  wait(6s)
  expect tab.address() == "/?voyage=42" and clues_shown(tab) == Clue.all
  expect tab.texts(css(".clues [aria-pressed=true] b")) == ["Smoke"]
  tab.forward()
  wait(4.9s)
  expect tab.is_checked(switch_for("Fog")) and clues_shown(tab) == Clue.all
}
