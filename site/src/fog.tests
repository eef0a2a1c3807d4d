// Fog at the pond. Most of these play round 12, whose wind blows toward the north-east.
import test_tabs { BrowserTab, css, role, wait }
import ./clues { Clue, Clues }
import ./crossing { Crossing }
import ./helpers {
  call_wind, clues_shown, color_of, distance_between, heading, open_game, switch_for, tally_in,
}
import ./scene { Scene }
import ./vector { Vector }
import ./words { caption_of }

with test_tabs

test "the fog starts off, and its switch moves on a round and clears the tally" {
  set_time_limit(120s)
  tab = open_game("/?practice=12")
  wait_a_minute(tab)
  expect clues_shown(tab) == Clue.all and not tab.is_checked(switch_for("Fog"))
  call_wind(tab, 45.0)
  expect tally_in(tab) == "3 of 3 by eye"
  tab.click(switch_for("Fog"))
  expect heading(tab) == "Round 13" and tally_in(tab) == "No tally yet"
  expect tab.address() == "/?practice=13&fog=1" and tab.is_focused(switch_for("Fog"))
  tab.click(switch_for("Spray"))
  expect tab.address() == "/?practice=14&clues=smoke,flag,ripples,track,foam&fog=1"

  tab.reload()
  expect tab.is_checked(switch_for("Fog"))
  tab.click(switch_for("Fog"))
  expect tab.address() == "/?practice=15&clues=smoke,flag,ripples,track,foam"
  expect tab.stored_keys(:local) == []
}

// Painting every frame of it would be slow.
fn wait_a_minute(tab: BrowserTab) {
  tab.set_frame_rate(1)
  wait(1m)
  tab.set_frame_rate(10)
}

test "a link that's no good opens without fog" {
  query = each("fog=yes", "clues=smoke,kite&fog=1", "clues=smoke&fog=0", "fog")
  tab = open_game("/?practice=12&{query}")
  wait(6s)
  expect heading(tab) == "Round 12" and clues_shown(tab) == Clue.all
  expect tab.address() == "/?practice=12" and not tab.is_checked(switch_for("Fog"))
  expect tab.texts(role(:alert)) == ["That link was no good, so here’s a round with all six clues."]
}

test "a voyage has no fog, and nor has the practice that it opens" {
  tab = open_game("/?voyage=42&fog=1")
  wait(6s)
  expect heading(tab) == "Breakfast Bay" and clues_shown(tab) == Clue.all
  expect tab.count(role(:alert)) == 0 and not tab.is_visible(switch_for("Fog"))
  tab.click("Practice")
  expect not tab.is_checked(switch_for("Fog"))
}

// How near the canvas comes to a clue's own color, anywhere along it in round 12's still picture.
fn dullness_of(tab: BrowserTab, clue: Clue) -> Int {
  streak = Scene(Crossing.at_pond(12, Clues.all()), 0.0).streak(clue)
  colors = List.filled_by(40, i => color_of(tab, streak.at(0.3 + F64(i) / 60.0)))
  colors.map(color => distance_between(color, caption_of(clue).color)).min() else panic("no colors")
}

test "in fog, the water is gray and its far corner pale, but no clue is dimmed" {
  (clear, foggy) = (open_game("/?practice=12"), open_game("/?practice=12&fog=1"))
  (water, corner) = (Vector { x: 0.0, y: -150.0 }, Vector { x: 355.0, y: -355.0 })
  expect color_of(clear, water).b - color_of(clear, water).r > 90
  expect color_of(foggy, water).b - color_of(foggy, water).r < 45
  expect color_of(clear, corner).r < 50 and color_of(foggy, corner).r > 170

  // A little of the water shows through the smoke, the foam and the spray.
  for clue in Clue.all {
    expect dullness_of(foggy, clue) <= dullness_of(clear, clue) + 3
  }
}
