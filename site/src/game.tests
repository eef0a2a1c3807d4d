// Going from stage to stage, and between a voyage and the pond. The game has a call_wind of its
// own, so the helper goes by its full name.
import test_tabs { css, wait }
import ./clues { Clue }
import ./helpers {
  VoyageScreen, clues_shown, draw_arrow, heading, open_game, position, sail, sail_to,
}

with test_tabs

test "drawing while the answer shows changes nothing, and the next crossing starts clean" {
  tab = open_game()
  tab.click(css(".clues b", text: "Smoke"))
  helpers.call_wind(tab, 20.0)
  draw_arrow(tab, 180.0)
  expect tab.is_visible("Dead on!")
  tab.click("Sail on")
  expect tab.texts(css("h2")) == ["Cold Chimney"] and tab.is_disabled("Call the wind")
  expect tab.count(css(".clues [aria-pressed=true]")) == 0
}

test "the score adds up as the voyage goes on" {
  tab = open_game()
  sail(tab, [22.0, 90.0, 270.0])
  expect tab.texts(css(".score")) == ["6 won"]
}

// The voyage that was sailed last is another, so that it can't be mistaken for the one that's left.
test "from any screen of a voyage, both ways back return to it, even after a reload" {
  set_time_limit(120s)
  screen = each(VoyageScreen.first_crossing, :last_explanation, :logbook)
  tab = open_game()
  sail_to(tab, screen)
  other = open_game("/?voyage=7")
  helpers.call_wind(other, 0.0)
  other.close()
  (before, saved) = (position(tab), tab.stored(:local, "history"))
  for (is_reloaded, is_by_button) in [(false, true), (false, false), (true, true), (true, false)] {
    wait(1s)
    tab.click("Practice")
    expect heading(tab).starts_with("Round ") and clues_shown(tab) == Clue.all
    sail(tab, [0.0])
    if is_reloaded { tab.reload() }
    draw_arrow(tab, 90.0)
    if is_by_button { tab.click("Back to the voyage") } else { tab.back() }
    expect position(tab) == before and tab.stored(:local, "history") == saved
    expect screen != :first_crossing or tab.is_disabled("Call the wind")
  }
}

test "after a practice link, the way back takes up the voyage that was sailed last, or a new one" {
  tab = open_game("/?voyage=7")
  tab.visit("/?practice=12")
  has_sailed = each(true, false)
  if has_sailed { sail(open_game(), [22.0]) }
  tab.click("Back to the voyage")
  expect heading(tab) == if has_sailed { "Cold Chimney" } else { "Breakfast Bay" }
  expect tab.address().starts_with("/?voyage=") and tab.address() != "/?voyage=7"
  expect (tab.address() == "/?voyage=42") == has_sailed
}

test "another tab can sail on meanwhile, without disturbing the round" {
  (tab, other) = (open_game(), open_game())
  draw_arrow(tab, 180.0)
  tab.click("Practice")
  draw_arrow(tab, 90.0)
  sail(other, [22.0])
  wait(1s)
  expect heading(tab).starts_with("Round ") and tab.is_enabled("Call the wind")
  tab.click("Back to the voyage")
  expect heading(tab) == "Cold Chimney" and tab.is_disabled("Call the wind")
}

test "one Back undoes 25 rounds, and the logbook opens a round with a crossing's clues" {
  set_time_limit(120s)
  tab = open_game("/?voyage=777")
  helpers.call_wind(tab, 22.0)
  saved = tab.stored(:local, "history")
  tab.click("Practice")
  sail(tab, List.filled(25, 0.0))
  tab.back()
  expect heading(tab) == "Breakfast Bay" and tab.name_of(css(".verdict .ducks")) == "1 duck"
  expect tab.stored_keys(:local) == ["history"] and tab.stored(:local, "history") == saved

  tab.click("Sail on")
  sail(tab, List.filled(6, 22.0))
  tab.click("Practice Clearwater Race")
  expect clues_shown(tab) == [:ripples, :track, :spray]
  expect tab.address().ends_with("&clues=ripples,track,spray")
}

test "a double click on the way back doesn't go back twice" {
  tab = open_game("/?voyage=7")
  tab.visit("/?voyage=42")
  tab.double_click("Practice")
  wait(1s)
  tab.double_click("Back to the voyage")
  wait(1s)
  expect tab.address() == "/?voyage=42"
}
