import test_tabs { css, wait }
import ./helpers { call_wind, draw_arrow, heading, open_game, sail, switch_for, tally_in }

with test_tabs

test "a crossing can be played with the keys alone" {
  tab = open_game()
  tab.press("enter")
  expect tab.is_disabled("Call the wind")
  for key in ["left", "right", "right", "left", "enter"] { tab.press(key) }
  expect tab.is_visible("Dead on!")
  tab.press("left")
  wait(1s)
  tab.press("enter")
  expect tab.texts(css("h2")) == ["Cold Chimney"] and tab.is_disabled("Call the wind")
}

test "Enter calls an arrow that was dragged, and holding it doesn't skip the answer" {
  tab = open_game()
  draw_arrow(tab, 22.0)
  tab.key_down("enter")
  wait(1s)
  tab.key_repeat("enter")
  tab.key_up("enter")
  expect tab.is_visible("Dead on!")
}

test "two quick Enters don't skip the explanation, and a later one sails on" {
  tab = open_game()
  tab.press("right")
  tab.press("enter")
  wait(200ms)
  tab.press("enter")
  expect tab.texts(css("h2")) == ["Breakfast Bay"] and tab.is_visible("Within a whisker")
  wait(1s)
  tab.press("enter")
  expect tab.texts(css("h2")) == ["Cold Chimney"]
}

// Enter and Space are the keys that press a button. Only Enter works with the focus on none.
test "a key that presses does nothing for half a second after any call, wherever the focus is" {
  set_time_limit(120s)
  (key, target) = each(
    ("enter", "nothing"),
    ("enter", "Sail on"),
    ("enter", "How to play"),
    ("enter", "Start a new voyage"),
    ("space", "Sail on"),
  )
  tab = open_game()
  tab.press("right")
  if each(true, false) { tab.press(key) } else { tab.click("Call the wind") }
  if target == "Start a new voyage" { tab.press("?") }
  if target == "nothing" { tab.click(css("h1")) } else { tab.focus(target) }
  headings = tab.texts(css("h2"))
  for _ in 0..3 {
    wait(160ms)
    tab.press(key)
    expect tab.texts(css("h2")) == headings
  }

  wait(40ms)
  tab.press(key)
  expect tab.texts(css("h2")) != headings
}

test "Enter on a clue's button picks out the clue, and doesn't call the wind" {
  tab = open_game()
  draw_arrow(tab, 22.0)
  tab.press_in(css(".clues li:first-child button"), "enter")
  expect tab.texts(css(".clues [aria-pressed=true] b")) == ["Smoke"]
  expect tab.is_enabled("Call the wind")
}

test "at the pond, Enter calls the wind after the sum is shown, and after the help" {
  tab = open_game("/?practice=12")
  draw_arrow(tab, 45.0)
  tab.click("Show the sum")
  tab.press("enter")
  expect tally_in(tab) == "3 of 3 by eye"

  tab.reload()
  draw_arrow(tab, 45.0)
  for key in ["?", "escape", "enter"] { tab.press(key) }
  expect tally_in(tab) == "3 of 3 by eye"

  tab.reload()
  tab.click("Show the sum")
  tab.press("enter")
  expect tally_in(tab) == "No tally yet" and tab.is_disabled("Call the wind")
}

test "on The Deeps, one Enter shows the sum, and the next calls the wind" {
  set_time_limit(120s)
  tab = open_game()
  sail(tab, List.filled(4, 0.0))
  wait(1s)
  draw_arrow(tab, 67.0)
  for _ in 0..3 {
    if not tab.is_focused("Show the sum") { tab.press("tab") }
  }

  tab.press("enter")
  expect tab.texts(css(".recipe")) == ["Foam + Ripples = Wind"] and tab.is_enabled("Call the wind")
  tab.press("enter")
  expect tab.name_of(css(".verdict .ducks")) == "3 ducks"
}

// A click leaves the focus on the nearest element that can hold it, so these reach every one.
test "wherever the focus is, Enter calls the wind unless that's on a button or a switch" {
  set_time_limit(120s)
  tab = open_game(each("/?practice=12", "/?voyage=42"))
  if not tab.is_visible("Show the sum") { sail(tab, List.filled(4, 0.0)) }
  wait(1s)
  draw_arrow(tab, 45.0)
  tab.click("Show the sum")
  target = each(
    "h1",
    "h2",
    "canvas",
    ".recipe",
    ".panel > .muted",
    ".readout",
    ".clues li:last-child .plain",
  )
  tab.click(css(target))
  for key in each(List<Text>(), ["?", "escape"]) { tab.press(key) }
  tab.press("enter")
  expect tab.is_visible(css(".verdict")) == not target.starts_with(".clues")
}

test "Enter on a switch doesn't call the wind" {
  tab = open_game("/?practice=12")
  draw_arrow(tab, 45.0)
  tab.press_in(switch_for(each("Smoke", "Fog")), "enter")
  expect tab.is_enabled("Call the wind")
}

test "Enter goes on from a round's explanation while its heading has the focus" {
  tab = open_game("/?practice=12")
  call_wind(tab, 45.0)
  wait(1s)
  tab.click(css("h2", text: "Round 12"))
  tab.press("enter")
  expect heading(tab) == "Round 13" and tab.address() == "/?practice=13"
  expect tally_in(tab) == "3 of 3 by eye"
}

test "a round can be played with the keys alone, and two quick Enters don't skip its explanation" {
  tab = open_game("/?practice=14")
  for key in ["right", "enter", "enter"] { tab.press(key) }
  expect heading(tab) == "Round 14" and tab.is_visible("Dead on!")
  wait(1s)
  tab.press("enter")
  expect heading(tab) == "Round 15" and tab.stored_keys(:local) == []
}

test "Enter calls an arrow that was dragged, whatever had the focus before" {
  tab = open_game("/?practice=14")
  for button in each(List<Text>(), ["Show the sum"], ["Lay the smoke"]) { tab.click(button) }
  draw_arrow(tab, 0.0)
  tab.press("enter")
  expect tab.is_visible("Dead on!")
}
