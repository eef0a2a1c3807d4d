// The address names the voyage or round, so one that's under way can always be come back to.
import random
import test_tabs { BrowserTab, css, open_tab, role, wait }
import ./clues { Clue }
import ./helpers {
  Position, call_wind, clues_shown, heading, open_game, position, sail, switch_for,
}

with test_tabs

fn call_north(tab: BrowserTab) {
  tab.click("Turn clockwise")
  tab.click("Call the wind")
}

fn start_another(tab: BrowserTab) {
  tab.click("How to play")
  tab.click("Start a new voyage")
}

test "a voyage begun at the bare address outlasts a friend's link in another tab" {
  mine = open_tab("/")
  call_north(mine)
  before = position(mine)
  call_north(open_tab("/?voyage=7"))
  mine.reload()
  expect position(mine) == before
}

test "a reload before the first call keeps the puzzle" {
  tab = open_tab(each("/", "/?voyage=duck"))
  before = position(tab)
  tab.reload()
  expect position(tab) == before
}

test "a bad voyage link takes up the voyage that was sailed last, and says that it was no good" {
  tab = open_tab("/?voyage=42")
  call_north(tab)
  (address, is_bad) = each(("/?voyage=1000000", true), ("/?voyage=", true), ("/", false))
  tab.visit(address)
  expect tab.address() == "/?voyage=42"
  expect tab.is_visible("That link was no good, so here’s another voyage.") == is_bad
  tab.click("Sail on")
  expect tab.count(role(:alert)) == 0
}

test "Back returns to the voyage that a new one interrupted" {
  tab = open_tab(each("/", "/?voyage=42"))
  call_north(tab)
  before = position(tab)
  start_another(tab)
  expect position(tab).shown != before.shown
  tab.back()
  expect position(tab) == before
}

type Step = play | reload | start_new | follow_link | play_in_another_tab | back

// A run takes seconds, so there are only a few, and each has every kind of step twice. `left` has
// each voyage that this tab has gone away from, as it stood then.
test "whatever a player does, a reload keeps their place, and Back retraces their voyages" {
  set_time_limit(120s)
  run = each(0..6)
  var steps = Step.all[..] + Step.all, rng = random.new(run)
  rng.shuffle(edit steps)
  tab = open_tab(["/", "/?voyage=42"][run % 2])
  var left = List<Position>()
  for i, step in steps {
    before = position(tab)
    link = "/?voyage={i + 1}"
    match step {
      :play => if tab.is_visible("Sail on") { tab.click("Sail on") } else { call_north(tab) }
      :reload => tab.reload()
      :start_new => start_another(tab)
      :follow_link => tab.visit(link)
      :play_in_another_tab => call_north(open_tab(link))
      :back => if not left.is_empty() { tab.back() }
    }

    match step {
      :play => expect position(tab).shown != before.shown
      :reload | :play_in_another_tab => expect position(tab) == before
      :start_new | :follow_link => left.push(before)
      :back => expect position(tab) == (left.pop() else before)
    }
  }

  for earlier in reverse left {
    tab.back()
    expect position(tab) == earlier
  }
}

// A page's random numbers are the same in every test. The run from voyage 42 shows which is first.
test "a new voyage isn't an old one whose number happens to come up again" {
  seed = each(42, 363_131)
  tab = open_tab("/?voyage={seed}")
  call_north(tab)
  start_another(tab)
  expect (tab.address() == "/?voyage=363131") == (seed == 42)
  expect tab.is_visible("Call the wind") and tab.texts(css(".score")) == ["0 won"]
}

test "an address that names a voyage and a round opens the round, and saves nothing" {
  tab = open_game("/?voyage=42&practice=12")
  expect heading(tab) == "Round 12" and tab.count(role(:alert)) == 0
  call_north(tab)
  expect tab.is_visible("Next round") and tab.stored_keys(:local) == []
}

test "a friend's link starts their voyage, and leaves the old one to come back to" {
  tab = open_game()
  sail(tab, [22.0])
  tab.visit("/")
  expect tab.texts(css("h2")) == ["Cold Chimney"]
  tab.visit("/?voyage=7")
  expect tab.texts(css("h2")) == ["Breakfast Bay"]
  sail(tab, [0.0, 0.0])
  tab.visit("/?voyage=42")
  expect tab.texts(css("h2")) == ["Cold Chimney"]
}

test "a bad practice link opens a round with all six clues, says so, and is put right" {
  query =
    each("12&clues=flag,ripples,spray", "12&clues=", "12&clues=smoke,kite", "0", "&clues=smoke")
  tab = open_game("/?practice={query}")
  round = heading(tab)
  expect clues_shown(tab) == Clue.all and (round == "Round 12") == query.starts_with("12")
  expect tab.texts(role(:alert)) == ["That link was no good, so here’s a round with all six clues."]
  expect tab.address() == "/?practice={round.replace("Round ", "")}"
  if each(true, false) { tab.reload() } else { call_wind(tab, 0.0) }
  expect heading(tab) == round and tab.count(role(:alert)) == 0
}

test "a link that's no good opens without fog" {
  query = each("fog=yes", "clues=smoke,kite&fog=1", "clues=smoke&fog=0", "fog")
  tab = open_game("/?practice=12&{query}")
  wait(6s)
  expect heading(tab) == "Round 12" and clues_shown(tab) == Clue.all
  expect tab.address() == "/?practice=12" and not tab.is_checked(switch_for("Fog"))
  expect tab.texts(role(:alert)) == ["That link was no good, so here’s a round with all six clues."]
}
