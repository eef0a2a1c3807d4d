// Rounds, the chain in words, and the tally.
import test_tabs { BrowserTab, css, role }
import ./helpers { call_wind, clues_shown, heading, open_game, sail, switch_for, tally_in }

with test_tabs

test "a round is played, scored and explained, and a reload starts it afresh" {
  tab = open_game("/?practice=12&clues=ripples,foam")
  expect heading(tab) == "Round 12" and not tab.is_visible(css(".prompt"))
  call_wind(tab, 22.0)
  expect tab.name_of(css(".verdict .ducks")) == "2 ducks"
  expect tab.texts(css(".working li")) == [
    "Foam 12.1 knots toward north-west (321°)",
    "Ripples 13.2 knots toward east-south-east (110°)",
    "Wind 6.8 knots toward north-east (45°)",
  ]
  tab.reload()
  expect heading(tab) == "Round 12" and tab.is_disabled("Call the wind")
  expect tab.stored_keys(:local) == []
}

test "the next round keeps the clues, and 1 follows 999,999" {
  tab = open_game("/?practice=999999&clues=smoke")
  call_wind(tab, 67.0)
  tab.click("Next round")
  expect heading(tab) == "Round 1" and clues_shown(tab) == [:smoke]
  expect tab.address() == "/?practice=1&clues=smoke" and tab.is_disabled("Call the wind")
}

fn chain_in(tab: BrowserTab) -> Text { tab.texts(css(".chain [role=status]")).join("") }

const no_chain = "Lay up to three clues head to tail, to see what they make."

test "clues are laid and taken back by keyboard, and the page says what they make" {
  tab = open_game("/?practice=12&clues=flag,foam,spray")
  expect tab.is_visible("Lay the foam") and not tab.is_visible("Lay the track")
  tab.press_in("Lay the foam", "enter")
  tab.press_in("Lay the spray reversed", "space")
  expect chain_in(tab) == "Foam + Spray, reversed makes the track."
  expect tab.is_focused("Lay the spray reversed") and tab.is_disabled("Lay the spray")
  tab.press_in("Lay the flag", "enter")
  expect chain_in(tab) == "Foam + Spray, reversed + Flag makes the wind."
  expect tab.is_disabled("Call the wind")

  for _ in 0..2 { tab.press_in("Take back", "enter") }
  expect chain_in(tab) == "Foam makes the foam."
  for name in ["spray", "flag"] { tab.press_in("Lay the {name}", "enter") }
  expect chain_in(tab) == "Foam + Spray + Flag makes no clue."
}

test "no fourth clue can be laid, and a call or a switch clears the chain" {
  tab = open_game("/?practice=12")
  for name in ["track", "spray", "foam reversed"] { tab.click("Lay the {name}") }
  expect tab.count(css(".clues .small[aria-disabled=true]")) == 12
  tab.focus("Lay the smoke")
  tab.press("enter")
  expect chain_in(tab) == "Track + Spray + Foam, reversed makes no clue."
  expect tab.name_of(css("canvas")).ends_with("The chain ends where it began.")
  if each(true, false) { sail(tab, [0.0]) } else { tab.click(switch_for("Smoke")) }
  expect chain_in(tab) == no_chain and tab.is_disabled("Take back")
}

test "a voyage has no laying" {
  tab = open_game()
  tab.click("Practice")
  tab.click("Lay the flag")
  tab.click("Back to the voyage")
  expect not tab.is_visible("Lay the flag") and not tab.is_visible("Take back")
}

test "the tally counts a round whose sum was shown, and not one in which a clue was laid" {
  tab = open_game("/?practice=12")
  expect tally_in(tab) == "No tally yet"
  tab.click("Show the sum")
  sail(tab, [45.0])
  call_wind(tab, 0.0)
  expect tally_in(tab) == "5 of 6 by eye" and not tab.has_text(css(".verdict"), "tally")
  tab.click("Next round")
  tab.click("Lay the flag")
  tab.click("Take back")
  call_wind(tab, 0.0)
  expect tab.name_of(css(".verdict .ducks")) == "3 ducks" and tally_in(tab) == "5 of 6 by eye"
  expect tab.has_text(css(".verdict"), "this round isn’t in the tally")
  tab.click(switch_for("Smoke"))
  expect tally_in(tab) == "No tally yet"
}

test "leaving or reloading clears the tally, and a switch that's refused doesn't" {
  tab = open_game()
  tab.click("Practice")
  for name in ["Smoke", "Flag"] { tab.click(switch_for(name)) }
  sail(tab, [0.0])
  tab.click(switch_for("Ripples"))
  expect tally_in(tab).ends_with(" of 3 by eye")
  if each(true, false) {
    tab.reload()
  } else {
    tab.click("Back to the voyage")
    expect tally_in(tab) == "0 won"
    tab.forward()
  }

  expect tally_in(tab) == "No tally yet"
}
