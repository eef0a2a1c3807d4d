// What stays still, and what's in view, in windows of many sizes.
import test_tabs { BoundingBox, BrowserTab, css, wait }
import ./helpers { draw_arrow, heading, open_game, sail, switch_for }

with test_tabs

fn middle_of(box: BoundingBox) -> F64 { box.y + box.height / 2.0 }

fn controls_in(tab: BrowserTab) -> List<BoundingBox> { tab.bounding_boxes(css("button, input")) }

test "on a phone that's on its side, a tap that was aimed before the fog came still lays the foam" {
  set_time_limit(120s)
  tab = open_game("/?practice=12&fog=1", window: (667, 375), frame_rate: 1)
  distance =
    middle_of(tab.bounding_box("Lay the foam")) - middle_of(tab.bounding_box(css(".panel")))
  tab.scroll_by(css(".panel"), 0.0, distance)
  wait(800ms)
  (foam, places) = (tab.bounding_box("Lay the foam"), controls_in(tab))
  for clue in ["smoke", "track", "ripples"] {
    wait(5s)
    expect tab.is_visible("The fog has taken the {clue}") and controls_in(tab) == places
  }

  tab.finger_down(css(".game"), foam.x + foam.width / 2.0, middle_of(foam) + 14.0)
  tab.finger_up()
  expect tab.texts(css(".chain p")) == ["Foam makes the foam."]
}

test "nor does the fog move a control in three other windows, with the sum hidden or showing" {
  set_time_limit(120s)
  (width, height) = each((360, 640), (700, 500), (320, 240))
  tab = open_game("/?practice=12&fog=1", window: (width, height), frame_rate: 1)
  if each(false, true) { tab.click("Show the sum") }
  wait(800ms)
  places = controls_in(tab)
  for clue in ["smoke", "track", "ripples"] {
    wait(5s)
    expect tab.is_visible("The fog has taken the {clue}") and controls_in(tab) == places
  }
}

// These lie on both sides of the style sheet's changes. A touch screen has larger text and buttons.
const windows = [
  (320, 240), (427, 240), (560, 448), (320, 449), (360, 640), (360, 641), (390, 844), (561, 240),
  (640, 360), (700, 500), (832, 900), (833, 240), (1280, 720),
]

fn controls_in_each_window(tab: BrowserTab) -> List<List<BoundingBox>> {
  windows.map(((width, height)) => {
    tab.resize(width, height)
    controls_in(tab)
  })
}

// Between them, these rounds lose each of the six clues, and the first one's sum grows twice.
test "in any window, every control stays where it was, whatever the fog takes" {
  set_time_limit(120s)
  clues = each("", "&clues=smoke,flag,ripples,spray", "&clues=smoke,flag,foam")
  tab = open_game("/?practice=12{clues}&fog=1", has_touch: each(false, true), frame_rate: 1)
  if each(false, true) { tab.click("Show the sum") }
  places = controls_in_each_window(tab)
  var faults = List<Text>()
  for _ in 0..3 {
    wait(5s)
    expect tab.has_text(css(".helm"), "The fog has taken")
    now = controls_in_each_window(tab)
    for i, (width, height) in windows {
      if now[i] != places[i] { faults.push("{width} by {height}") }
    }
  }

  expect faults == []
}

// A scroll stops on a whole pixel, so a box may be part of one over an edge.
fn is_between(top: F64, box: BoundingBox, bottom: F64) -> Bool {
  top - 1.0 < box.y and box.y + box.height < bottom + 1.0
}

// Whether all of an element is in a window of this height, and neither the bay nor the buttons
// cover it.
fn is_in_view(tab: BrowserTab, selector: Str, height: Int) -> Bool {
  box = tab.bounding_box(css(selector))
  if not is_between(0.0, box, F64(height)) { return false }
  if selector == "canvas" { return true }

  [bay, panel, helm] =
    tab.bounding_boxes(css("canvas, .panel, .helm")) else panic("a part is missing")
  if box.overlaps(BoundingBox { ..bay, height: bay.height - 1.0 }) { return false }
  is_between(panel.y, box, helm.y) or tab.count(css(".panel :is({selector})")) == 0
}

const verdict_parts: List<Text> = ["canvas", ".verdict h3", ".verdict .ducks", ".helm .primary"]

test "on a phone, a call shows the triangle and the verdict, and the switches can still be reached" {
  set_time_limit(120s)
  (width, height) = each((375, 667), (360, 640), (390, 664))
  tab = open_game("/?practice=12", window: (width, height), frame_rate: 1)
  tab.click("Lay the flag")
  tab.press("right")
  tab.click("Call the wind")
  expect tab.texts(css(".verdict h3, .verdict .muted, .helm .primary")) == [
    "Near enough to steer by",
    "You laid a clue, so this round isn’t in the tally.",
    "Next round",
  ]
  expect tab.name_of(css(".verdict .ducks")) == "1 duck" and tab.count(css(".verdict .duck")) == 3
  for part in verdict_parts + [".verdict .muted"] { expect is_in_view(tab, part, height) }

  tab.click(switch_for("Smoke"))
  expect heading(tab) == "Round 13"
}

const upright_phones = [
  (360, 640), (360, 641), (375, 667), (393, 727), (430, 932), (600, 640), (768, 1024),
]

// A long number pushes the pond's way back onto a line of its own.
test "on any upright phone, a call brings its verdict into view, however far the page had scrolled" {
  set_time_limit(120s)
  address = each("/?practice=888888", "/?practice=12&clues=smoke&fog=1", "/?voyage=42")
  tab = open_game(address, has_touch: each(false, true))
  var faults = List<Text>()
  for i, (width, height) in upright_phones {
    tab.resize(width, height)
    is_laid = tab.is_visible("Lay the smoke")
    if is_laid { tab.click("Lay the smoke") }
    for _ in 0..=i { tab.press("right") }
    tab.scroll_by(css("canvas"), 0.0, 900.0)
    tab.click("Call the wind")
    parts = if is_laid { verdict_parts + [".verdict .muted"] } else { verdict_parts }
    for part in parts {
      if not is_in_view(tab, part, height) { faults.push("{part} at {width} by {height}") }
    }

    tab.click(css(".helm .primary"))
  }

  expect faults == []
}

test "a switch stays in view when it clears the verdict above it, and the next doesn't scroll" {
  set_time_limit(120s)
  (width, height) = each((360, 640), (393, 727))
  tab = open_game("/?practice=12", window: (width, height), frame_rate: 1)
  for key in ["right", "enter"] { tab.press(key) }
  tab.click(switch_for(each("Smoke", "Fog")))
  expect heading(tab) == "Round 13" and is_in_view(tab, ":focus", height)
  place = tab.bounding_box(css(":focus"))
  tab.click(css(":focus"))
  expect heading(tab) == "Round 14" and tab.bounding_box(css(":focus")) == place
}

// Taps the switch of a clue that's needed.
fn is_refusal_in_view(tab: BrowserTab, name: Str, height: Int) -> Bool {
  tab.tap(switch_for(name))
  expect tab.is_checked(switch_for(name))
    and tab.texts(css(".needed"))
      == ["That clue is needed: without the {name.lower_ascii()}, the rest wouldn’t give the wind."]

  is_in_view(tab, ".needed", height) and is_in_view(tab, "#switch-{name.lower_ascii()}", height)
}

test "on a phone, a switch that's refused is in view, and so is the reason" {
  set_time_limit(120s)
  (width, height) = each((393, 727), (360, 640), (375, 667), (667, 375))
  tab = open_game("/?practice=12&clues=flag,track", window: (width, height), frame_rate: 1)
  expect is_refusal_in_view(tab, each("Flag", "Track"), height) and heading(tab) == "Round 12"
}

// The fog and a long chain leave the least room, and a call puts the switches at the page's end.
test "on any phone, either way up, a refusal is in view at any stage of a round" {
  set_time_limit(120s)
  tab = open_game("/?practice=888888&clues=ripples,track,spray&fog=1", has_touch: each(false, true))
  stage = each(0..3)
  if stage > 0 {
    for name in ["ripples", "spray", "track"] { tab.click("Lay the {name} reversed") }
  }

  if stage > 1 {
    for key in ["right", "enter"] { tab.press(key) }
  }

  var faults = List<Text>()
  for i, (width, height) in upright_phones
      + upright_phones.map(((width, height)) => (height, width)) {
    tab.resize(width, height)
    tab.scroll_by(css(".helm"), 0.0, -900.0)
    if not is_refusal_in_view(tab, ["Ripples", "Track", "Spray"][i % 3], height) {
      faults.push("{width} by {height}")
    }
  }

  expect faults == []
}

test "in a zoomed window, each control is clear of the bay while it has the focus" {
  set_time_limit(120s)
  (width, height) = each((427, 240), (320, 256))
  (address, first, last, steps) = each(
    ("/?practice=12", "Back to the voyage", "Take back", 27),
    ("/?voyage=42", "How to play", "Turn anticlockwise", 7),
  )
  tab = open_game(address, window: (width, height), frame_rate: 1)
  tab.focus(last)
  for (key, end) in [("shift+tab", first), ("tab", last)] {
    for _ in 0..steps {
      tab.press(key)
      expect is_in_view(tab, ":focus", height)
    }

    expect tab.is_focused(end)
  }
}

// The screens are a round with a long chain, its explanation, a crossing and the logbook.
test "in any window, on any screen, a control that Tab or Shift+Tab reaches is in view" {
  set_time_limit(480s)
  (stage, has_touch) = each((0, true), (1, false), (2, true), (3, false))
  tab = open_game(
    if stage < 2 { "/?practice=888888&fog=1" } else { "/?voyage=42" },
    has_touch: has_touch,
  )
  if stage < 2 {
    for name in ["ripples", "spray", "smoke"] { tab.click("Lay the {name} reversed") }
  }

  if stage == 3 { sail(tab, List.filled(7, 0.0)) } else { draw_arrow(tab, 0.0) }
  if stage == 1 { tab.click("Call the wind") }
  tab.set_frame_rate(1)
  var faults = List<Text>()
  for (width, height) in windows {
    tab.resize(width, height)
    if not is_focus_always_in_view(tab, height) { faults.push("{width} by {height}") }
  }

  expect faults == []
}

// Goes from the first control to the last, and back. The logbook itself is a stop on the way, and
// may be taller than the window.
fn is_focus_always_in_view(tab: BrowserTab, height: Int) -> Bool {
  steps = tab.bounding_boxes(css(":is(.panel, .helm) :is(button:enabled, input, .logbook)")).size
  tab.focus("How to play")
  for key in ["tab", "shift+tab"] {
    for _ in 0..steps {
      tab.press(key)
      if not is_in_view(tab, ":focus", height) and tab.count(css(".logbook:focus")) == 0 {
        return false
      }
    }

    expect tab.is_focused(if key == "tab" { css(".helm .primary") } else { "How to play" })
  }

  true
}

// A bad link's notice goes, a refusal goes, and a shorter number takes one line less.
test "a switch that's pressed by key stays in view when the words above it change" {
  set_time_limit(120s)
  (width, height) = each((320, 240), (360, 640), (640, 360))
  (query, names) = each(
    ("12&fog=no", ["Smoke", "Smoke"]),
    ("12&clues=smoke", ["Smoke", "Fog"]),
    ("999999", ["Smoke", "Fog"]),
  )
  tab = open_game("/?practice={query}", window: (width, height), frame_rate: 1)
  for name in names {
    tab.focus("Show the sum")
    while not tab.is_focused(switch_for(name)) { tab.press("shift+tab") }
    tab.press("space")
    expect is_in_view(tab, ":focus", height)
  }
}
