// A voyage that's under way can always be come back to.
import random
import test_tabs { BrowserTab, css, open_tab }

with test_tabs

fn call_north(tab: BrowserTab) {
  tab.click("Turn clockwise")
  tab.click("Call the wind")
}

fn start_another(tab: BrowserTab) {
  tab.click("How to play")
  tab.click("Start a new voyage")
}

// All that tells one voyage and stage from another.
fn position(tab: BrowserTab) -> List<Text> {
  [tab.name_of(css("canvas"))] + tab.texts(css(".progress, .score, .verdict .story"))
}

test "a voyage begun at the bare address outlasts a friend's link in another tab" {
  mine = open_tab("/")
  call_north(mine)
  before = position(mine)
  call_north(open_tab("/?voyage=7"))
  mine.reload()
  expect position(mine) == before
}

test "a reload before the first call keeps the puzzle" {
  tab = open_tab(each("/", "/?voyage=duck"))
  before = position(tab)
  tab.reload()
  expect position(tab) == before
}

test "Back returns to the voyage that a new one interrupted" {
  tab = open_tab(each("/", "/?voyage=42"))
  call_north(tab)
  before = position(tab)
  start_another(tab)
  expect position(tab) != before
  tab.back()
  expect position(tab) == before
}

type Step = play | reload | start_new | follow_link | play_in_another_tab | back

// A run takes seconds, so there are only a few, and each has every kind of step twice. `left` has
// each voyage that this tab has gone away from, as it stood then.
test "whatever a player does, a reload keeps their place, and Back retraces their voyages" {
  set_time_limit(120s)
  run = each(0..6)
  var steps = Step.all[..] + Step.all, rng = random.new(run)
  rng.shuffle(edit steps)
  tab = open_tab(["/", "/?voyage=42"][run % 2])
  var left = List<List<Text>>()
  for i, step in steps {
    before = position(tab)
    link = "/?voyage={i + 1}"
    match step {
      :play => if tab.is_visible("Sail on") { tab.click("Sail on") } else { call_north(tab) }
      :reload => tab.reload()
      :start_new => start_another(tab)
      :follow_link => tab.visit(link)
      :play_in_another_tab => call_north(open_tab(link))
      :back => if not left.is_empty() { tab.back() }
    }

    match step {
      :play => expect position(tab) != before
      :reload | :play_in_another_tab => expect position(tab) == before
      :start_new | :follow_link => left.push(before)
      :back => expect position(tab) == (left.pop() else before)
    }
  }

  for earlier in reverse left {
    tab.back()
    expect position(tab) == earlier
  }
}
