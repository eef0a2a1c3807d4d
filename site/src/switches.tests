import test_tabs { css, wait }
import ./clues { Clue }
import ./helpers { call_wind, clues_shown, draw_arrow, heading, open_game, position, switch_for }
import ./words { caption_of }

with test_tabs

test "each switch moves on a round, and a clue that's needed can't be switched off" {
  tab = open_game("/?practice=12")
  for name in ["Smoke", "Track", "Ripples"] { tab.click(switch_for(name)) }
  expect heading(tab) == "Round 15" and tab.address() == "/?practice=15&clues=flag,foam,spray"
  expect tab.texts(css(".clues b")) == ["Flag", "Foam", "Spray"]
  before = position(tab)
  tab.reload()
  expect position(tab) == before and clues_shown(tab) == [:flag, :foam, :spray]
  expect Clue.all.filter(clue => tab.is_checked(switch_for(caption_of(clue).name)))
    == clues_shown(tab)

  draw_arrow(tab, 90.0)
  for name in ["Flag", "Foam", "Spray"] {
    tab.click(switch_for(name))
    expect tab.texts(css(".needed"))
      == ["That clue is needed: without the {name.lower_ascii()}, the rest wouldn’t give the wind."]

    expect position(tab) == before and tab.is_checked(switch_for(name))
    expect tab.texts(css(".readout b")) == ["east"]
  }

  tab.click(switch_for("Smoke"))
  expect heading(tab) == "Round 16" and clues_shown(tab) == [:smoke, :flag, :foam, :spray]
  expect tab.is_disabled("Call the wind") and not tab.has_text(css(".panel"), "needed")
}

test "a switch works by keyboard during an explanation, and keeps the focus" {
  tab = open_game()
  tab.click("Practice")
  call_wind(tab, 0.0)
  expect tab.is_focused("Next round")
  wait(1s)
  tab.press_in(switch_for("Foam"), "space")
  expect tab.is_visible("Call the wind") and not clues_shown(tab).has(:foam)
  expect tab.is_focused(switch_for("Foam"))
  tab.back()
  expect tab.address() == "/?voyage=42"
}
