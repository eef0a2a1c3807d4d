// Fog at the pond. Most of these play round 12, whose wind blows toward the north-east.
import test_tabs { BrowserTab, css, role, wait }
import ./clues { Clue }
import ./helpers { call_wind, clues_shown, heading, open_game, switch_for, tally_in }

with test_tabs

test "the fog starts off, and its switch moves on a round and clears the tally" {
  set_time_limit(120s)
  tab = open_game("/?practice=12")
  wait_a_minute(tab)
  expect clues_shown(tab) == Clue.all and not tab.is_checked(switch_for("Fog"))
  call_wind(tab, 45.0)
  expect tally_in(tab) == "3 of 3 by eye"
  tab.click(switch_for("Fog"))
  expect heading(tab) == "Round 13" and tally_in(tab) == "No tally yet"
  expect tab.address() == "/?practice=13&fog=1" and tab.is_focused(switch_for("Fog"))
  tab.click(switch_for("Spray"))
  expect tab.address() == "/?practice=14&clues=smoke,flag,ripples,track,foam&fog=1"

  tab.reload()
  expect tab.is_checked(switch_for("Fog"))
  tab.click(switch_for("Fog"))
  expect tab.address() == "/?practice=15&clues=smoke,flag,ripples,track,foam"
  expect tab.stored_keys(:local) == []
}

// Painting every frame of it would be slow.
fn wait_a_minute(tab: BrowserTab) {
  tab.set_frame_rate(1)
  wait(1m)
  tab.set_frame_rate(10)
}

test "a link that's no good opens without fog" {
  query = each("fog=yes", "clues=smoke,kite&fog=1", "clues=smoke&fog=0", "fog")
  tab = open_game("/?practice=12&{query}")
  wait(6s)
  expect heading(tab) == "Round 12" and clues_shown(tab) == Clue.all
  expect tab.address() == "/?practice=12" and not tab.is_checked(switch_for("Fog"))
  expect tab.texts(role(:alert)) == ["That link was no good, so here’s a round with all six clues."]
}

test "a voyage has no fog, and nor has the practice that it opens" {
  tab = open_game("/?voyage=42&fog=1")
  wait(6s)
  expect heading(tab) == "Breakfast Bay" and clues_shown(tab) == Clue.all
  expect tab.count(role(:alert)) == 0 and not tab.is_visible(switch_for("Fog"))
  tab.click("Practice")
  expect not tab.is_checked(switch_for("Fog"))
}
