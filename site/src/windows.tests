// What fits, what stays still and what's in view, in windows of many sizes.
import test_tabs { BoundingBox, BrowserTab, css, wait }
import ./clues { Clue }
import ./crossing { Crossing }
import ./helpers {
  VoyageScreen, desktop, draw_arrow, heading, narrow_phone, open_game, phone, phone_on_its_side,
  sail, sail_to, switch_for,
}
import ./scene { Scene }

with test_tabs

const style_sheet: Str = embed "../style.css"

// The widths or the heights at which the style sheet changes the page, in pixels.
fn edges_of(side: Str) -> List<Int> {
  queries = style_sheet.split_text("(max-{side}: ").list()[1..]
  rems = queries.map(query => query.cut_text("rem)").0.to_int() else panic("an edge is whole rems"))
  Set.of(rems.map(rem => rem * 16)).keys().sorted()
}

// Each edge and the pixel past it, and some sizes between.
fn sizes_of(side: Str, others: [Int]) -> List<Int> {
  edges_of(side).flat_map(edge => [edge, edge + 1]) + others
}

// The slower tests can't try every pair of those sizes, so they take these.
const sample_windows = [
  (320, 240), (427, 240), (560, 448), (320, 449), (360, 640), (360, 641), (390, 844), (561, 240),
  (640, 360), (700, 500), (832, 900), (833, 240), (1280, 720),
]

test "the sample has a window below, between and beyond the style sheet's edges" {
  side = each("width", "height")
  edges = edges_of(side)
  sizes = sample_windows.map(((width, height)) => if side == "width" { width } else { height })
  expect not edges.is_empty()
  expect Set.of(sizes.map(size => edges.count(edge => edge < size))).size == edges.size + 1
}

const upright_phones = [
  (360, 640), (360, 641), (375, 667), (393, 727), (430, 932), (600, 640), (768, 1024),
]

type RoundScreen = nothing_laid | long_chain | explanation

// Plays a round until it shows this screen. An explanation follows the chain.
fn play_to(tab: BrowserTab, screen: RoundScreen, clues: [Str]) {
  if screen == :nothing_laid { return }
  for name in clues { tab.click("Lay the {name} reversed") }
  if screen == :explanation {
    for key in ["right", "enter"] { tab.press(key) }
  }
}

fn is_prompt_among_the_clues(tab: BrowserTab) -> Bool {
  if not tab.is_visible(css(".prompt")) { return false }
  (bay, prompt) = (tab.bounding_box(css("canvas")), tab.bounding_box(css(".prompt")))
  from_middle = (prompt.y + prompt.height / 2.0 - bay.y - bay.height / 2.0).abs()
  (from_middle - prompt.height / 2.0) * 720.0 / min(bay.width, bay.height) <= 285.0
}

fn cramped_windows(tab: BrowserTab) -> List<Text> {
  var faults = List<Text>()
  for width in sizes_of("width", [320, 400, 640, 1400]) {
    for height in sizes_of("height", [240, 320, 480, 560, 840]) {
      tab.resize(width, height)
      bay = tab.bounding_box(css("canvas"))
      if min(bay.width, bay.height) < 0.4 * F64(min(width, height))
          or is_prompt_among_the_clues(tab)
          or tab.bounding_box(css(".panel")).height < 60.0
          or tab.overflows_horizontally(css("html, .masthead, .panel, .helm, :has(> table)")) {
        faults.push("{width} by {height}")
      }
    }
  }

  faults
}

test "in any window from 320 by 240 up, each screen of a voyage has room, and nothing is cut off" {
  set_time_limit(120s)
  screen = each(VoyageScreen.all)
  tab = open_game()
  sail_to(tab, screen)
  expect cramped_windows(tab) == []
}

test "in any window from 320 by 240 up, a round has room for its longest chain or its explanation" {
  set_time_limit(120s)
  screen = each(RoundScreen.long_chain, :explanation)
  tab = open_game("/?practice=999999")
  play_to(tab, screen, ["ripples", "spray", "track"])
  expect cramped_windows(tab) == []
}

test "in a laptop's window at 300% zoom, there's still a bay to look at" {
  tab = open_game()
  tab.resize(427, 240)
  expect tab.bounding_box(css("canvas")).width >= 120.0
}

test "on a narrow phone, the logbook shows a crossing's third duck" {
  set_time_limit(120s)
  tab = open_game()
  sail(tab, List.filled(7, 22.0))
  tab.resize(320, 568)
  duck = tab.bounding_box(css("tbody tr:first-child .duck:last-child"))
  expect duck.x + duck.width <= 320.0
}

test "on a phone, the bay stays in sight while the list of clues is scrolled to" {
  tab = open_game()
  tab.resize(360, 700)
  tab.scroll_by(css(".story"), 0.0, 900.0)
  wait(1s)
  bay = tab.bounding_box(css("canvas"))
  last_clue = tab.bounding_box(css(".clues li:last-child"))
  expect bay.y == 0.0 and bay.height == 360.0
  expect bay.height < last_clue.y < tab.bounding_box(css(".helm")).y - last_clue.height
}

test "on a phone, the bay, the button in use and the chain's words stay in view while laying" {
  tab = open_game("/?practice=12")
  tab.resize(390, 800)
  for name in ["spray reversed", "smoke reversed", "ripples reversed"] {
    tab.press_in("Lay the {name}", "enter")
    wait(1s)
    (bay, helm) = (tab.bounding_box(css("canvas")), tab.bounding_box(css(".helm")))
    button = tab.bounding_box("Lay the {name}")
    expect bay.y >= 0.0 and bay.height == 390.0 and helm.y + helm.height < 801.0
    expect bay.y + bay.height <= button.y <= helm.y - button.height
  }
}

test "in a short window, the verdict and each new round begin at the top of the words" {
  tab = open_game(each("/?practice=12", "/?voyage=42"))
  tab.resize(800, 320)
  top = tab.bounding_box(css("h2")).y
  for button in ["Call the wind", css(".helm .primary")] {
    tab.press("right")
    tab.scroll_by(css(".panel"), 0.0, 900.0)
    wait(1s)
    expect tab.bounding_box(css("h2")).y < top
    tab.click(button)
    expect tab.bounding_box(css("h2")).y == top
  }
}

// The prompt lies over the canvas, so reading pixels can't tell what it hides. Voyage 58's ripples
// come close to the bottom edge, and voyage 213's to the top.
test "the prompt keeps to a strip that the clues don't use" {
  set_time_limit(120s)
  seed = each(58, 213)
  tab = open_game("/?voyage={seed}")
  scene = Scene(Crossing(seed, :breakfast), 0.0)
  for (width, height) in [desktop, (1120, 520), phone, narrow_phone, (568, 320)] {
    tab.resize(width, height)
    (bay, prompt) = (tab.bounding_box(css("canvas")), tab.bounding_box(css(".prompt")))
    scale = min(bay.width, bay.height) / 720.0
    top = (prompt.y - bay.y - bay.height / 2.0) / scale
    bottom = top + prompt.height / scale
    expect top > 285.0 or bottom < -285.0
    for clue in Clue.all {
      streak = scene.streak(clue)
      for end in [streak.tail, streak.head] { expect end.y < top - 14.0 or end.y > bottom + 14.0 }
    }
  }
}

fn middle_of(box: BoundingBox) -> F64 { box.y + box.height / 2.0 }

fn controls_in(tab: BrowserTab) -> List<BoundingBox> { tab.bounding_boxes(css("button, input")) }

test "on a phone that's on its side, a tap that was aimed before the fog came still lays the foam" {
  set_time_limit(120s)
  tab = open_game("/?practice=12&fog=1", window: (667, 375), frame_rate: 1)
  distance =
    middle_of(tab.bounding_box("Lay the foam")) - middle_of(tab.bounding_box(css(".panel")))
  tab.scroll_by(css(".panel"), 0.0, distance)
  wait(800ms)
  (foam, places) = (tab.bounding_box("Lay the foam"), controls_in(tab))
  for clue in ["smoke", "track", "ripples"] {
    wait(5s)
    expect tab.is_visible("The fog has taken the {clue}") and controls_in(tab) == places
  }

  tab.finger_down(css(".game"), foam.x + foam.width / 2.0, middle_of(foam) + 14.0)
  tab.finger_up()
  expect tab.texts(css(".chain p")) == ["Foam makes the foam."]
}

test "the fog moves no control in three small windows, with the sum hidden or showing" {
  set_time_limit(120s)
  (width, height) = each((360, 640), (700, 500), (320, 240))
  tab = open_game("/?practice=12&fog=1", window: (width, height), frame_rate: 1)
  if each(false, true) { tab.click("Show the sum") }
  wait(800ms)
  places = controls_in(tab)
  for clue in ["smoke", "track", "ripples"] {
    wait(5s)
    expect tab.is_visible("The fog has taken the {clue}") and controls_in(tab) == places
  }
}

fn controls_in_each_window(tab: BrowserTab) -> List<List<BoundingBox>> {
  sample_windows.map(((width, height)) => {
    tab.resize(width, height)
    controls_in(tab)
  })
}

// Between them, these rounds lose each of the six clues, and the first one's sum grows twice.
test "in any window, every control stays where it was, whatever the fog takes" {
  set_time_limit(120s)
  clues = each("", "&clues=smoke,flag,ripples,spray", "&clues=smoke,flag,foam")
  tab = open_game("/?practice=12{clues}&fog=1", has_touch: each(false, true), frame_rate: 1)
  if each(false, true) { tab.click("Show the sum") }
  places = controls_in_each_window(tab)
  var faults = List<Text>()
  for _ in 0..3 {
    wait(5s)
    expect tab.has_text(css(".helm"), "The fog has taken")
    now = controls_in_each_window(tab)
    for i, (width, height) in sample_windows {
      if now[i] != places[i] { faults.push("{width} by {height}") }
    }
  }

  expect faults == []
}

test "in any window the news is in view, and its coming doesn't move the button that calls" {
  set_time_limit(120s)
  (width, height) = each(desktop, narrow_phone, phone_on_its_side)
  tab = open_game("/?practice=12&fog=1")
  tab.resize(width, height)
  button = tab.bounding_box("Call the wind")
  wait(6s)
  news = tab.bounding_box(css(".helm .fog-news"))
  expect news.height > 10.0 and 0.0 < news.y < button.y < F64(height) - button.height
  expect not news.overlaps(tab.bounding_box(css("canvas")))
  expect tab.bounding_box("Call the wind") == button
}

// A scroll stops on a whole pixel, so a box may be part of one over an edge.
fn is_between(top: F64, box: BoundingBox, bottom: F64) -> Bool {
  top - 1.0 < box.y and box.y + box.height < bottom + 1.0
}

// Whether all of an element is in a window of this height, and neither the bay nor the buttons
// cover it.
fn is_in_view(tab: BrowserTab, selector: Str, height: Int) -> Bool {
  box = tab.bounding_box(css(selector))
  if not is_between(0.0, box, F64(height)) { return false }
  if selector == "canvas" { return true }

  [bay, panel, helm] =
    tab.bounding_boxes(css("canvas, .panel, .helm")) else panic("a part is missing")
  if box.overlaps(BoundingBox { ..bay, height: bay.height - 1.0 }) { return false }
  is_between(panel.y, box, helm.y) or tab.count(css(".panel :is({selector})")) == 0
}

const verdict_parts: List<Text> = ["canvas", ".verdict h3", ".verdict .ducks", ".helm .primary"]

test "on a phone, a call shows the triangle and the verdict, and the switches can still be reached" {
  set_time_limit(120s)
  (width, height) = each((375, 667), (360, 640), (390, 664))
  tab = open_game("/?practice=12", window: (width, height), frame_rate: 1)
  tab.click("Lay the flag")
  tab.press("right")
  tab.click("Call the wind")
  expect tab.texts(css(".verdict h3, .verdict .muted, .helm .primary")) == [
    "Near enough to steer by",
    "You laid a clue, so this round isn’t in the tally.",
    "Next round",
  ]
  expect tab.name_of(css(".verdict .ducks")) == "1 duck" and tab.count(css(".verdict .duck")) == 3
  for part in verdict_parts + [".verdict .muted"] { expect is_in_view(tab, part, height) }

  tab.click(switch_for("Smoke"))
  expect heading(tab) == "Round 13"
}

// A long number pushes the pond's way back onto a line of its own.
test "on any upright phone, a call brings its verdict into view, however far the page had scrolled" {
  set_time_limit(120s)
  address = each("/?practice=888888", "/?practice=12&clues=smoke&fog=1", "/?voyage=42")
  tab = open_game(address, has_touch: each(false, true))
  var faults = List<Text>()
  for i, (width, height) in upright_phones {
    tab.resize(width, height)
    is_laid = tab.is_visible("Lay the smoke")
    if is_laid { tab.click("Lay the smoke") }
    for _ in 0..=i { tab.press("right") }
    tab.scroll_by(css("canvas"), 0.0, 900.0)
    tab.click("Call the wind")
    parts = if is_laid { verdict_parts + [".verdict .muted"] } else { verdict_parts }
    for part in parts {
      if not is_in_view(tab, part, height) { faults.push("{part} at {width} by {height}") }
    }

    tab.click(css(".helm .primary"))
  }

  expect faults == []
}

test "a switch stays in view when it clears the verdict above it, and the next doesn't scroll" {
  set_time_limit(120s)
  (width, height) = each((360, 640), (393, 727))
  tab = open_game("/?practice=12", window: (width, height), frame_rate: 1)
  for key in ["right", "enter"] { tab.press(key) }
  tab.click(switch_for(each("Smoke", "Fog")))
  expect heading(tab) == "Round 13" and is_in_view(tab, ":focus", height)
  place = tab.bounding_box(css(":focus"))
  tab.click(css(":focus"))
  expect heading(tab) == "Round 14" and tab.bounding_box(css(":focus")) == place
}

// Taps the switch of a clue that's needed.
fn is_refusal_in_view(tab: BrowserTab, name: Str, height: Int) -> Bool {
  tab.tap(switch_for(name))
  expect tab.is_checked(switch_for(name))
    and tab.texts(css(".needed"))
      == ["That clue is needed: without the {name.lower_ascii()}, the rest wouldn’t give the wind."]

  is_in_view(tab, ".needed", height) and is_in_view(tab, "#switch-{name.lower_ascii()}", height)
}

test "on a phone, a switch that's refused is in view, and so is the reason" {
  set_time_limit(120s)
  (width, height) = each((393, 727), (360, 640), (375, 667), (667, 375))
  tab = open_game("/?practice=12&clues=flag,track", window: (width, height), frame_rate: 1)
  expect is_refusal_in_view(tab, each("Flag", "Track"), height) and heading(tab) == "Round 12"
}

// The fog and a long chain leave the least room, and a call puts the switches at the page's end.
test "on any phone, either way up, a refusal is in view at any stage of a round" {
  set_time_limit(120s)
  tab = open_game("/?practice=888888&clues=ripples,track,spray&fog=1", has_touch: each(false, true))
  screen = each(RoundScreen.all)
  play_to(tab, screen, ["ripples", "spray", "track"])
  var faults = List<Text>()
  for i, (width, height) in upright_phones
      + upright_phones.map(((width, height)) => (height, width)) {
    tab.resize(width, height)
    tab.scroll_by(css(".helm"), 0.0, -900.0)
    if not is_refusal_in_view(tab, ["Ripples", "Track", "Spray"][i % 3], height) {
      faults.push("{width} by {height}")
    }
  }

  expect faults == []
}

test "in a zoomed window, each control is clear of the bay while it has the focus" {
  set_time_limit(120s)
  (width, height) = each((427, 240), (320, 256))
  (address, first, last, steps) = each(
    ("/?practice=12", "Back to the voyage", "Take back", 27),
    ("/?voyage=42", "How to play", "Turn anticlockwise", 7),
  )
  tab = open_game(address, window: (width, height), frame_rate: 1)
  tab.focus(last)
  for (key, end) in [("shift+tab", first), ("tab", last)] {
    for _ in 0..steps {
      tab.press(key)
      expect is_in_view(tab, ":focus", height)
    }

    expect tab.is_focused(end)
  }
}

test "in any window, a round's control that Tab or Shift+Tab reaches is in view" {
  set_time_limit(480s)
  (screen, has_touch) = each((RoundScreen.long_chain, true), (RoundScreen.explanation, false))
  tab = open_game("/?practice=888888&fog=1", has_touch: has_touch)
  play_to(tab, screen, ["ripples", "spray", "smoke"])
  if screen == :long_chain { draw_arrow(tab, 0.0) }
  expect windows_that_hide_the_focus(tab) == []
}

test "in any window, a voyage's control that Tab or Shift+Tab reaches is in view" {
  set_time_limit(480s)
  (screen, has_touch) = each((VoyageScreen.first_crossing, true), (VoyageScreen.logbook, false))
  tab = open_game(has_touch: has_touch)
  sail_to(tab, screen)
  if screen == :first_crossing { draw_arrow(tab, 0.0) }
  expect windows_that_hide_the_focus(tab) == []
}

fn windows_that_hide_the_focus(tab: BrowserTab) -> List<Text> {
  tab.set_frame_rate(1)
  var faults = List<Text>()
  for (width, height) in sample_windows {
    tab.resize(width, height)
    if not is_focus_always_in_view(tab, height) { faults.push("{width} by {height}") }
  }

  faults
}

// Goes from the first control to the last, and back. The logbook itself is a stop on the way, and
// may be taller than the window.
fn is_focus_always_in_view(tab: BrowserTab, height: Int) -> Bool {
  steps = tab.bounding_boxes(css(":is(.panel, .helm) :is(button:enabled, input, .logbook)")).size
  tab.focus("How to play")
  for key in ["tab", "shift+tab"] {
    for _ in 0..steps {
      tab.press(key)
      if not is_in_view(tab, ":focus", height) and tab.count(css(".logbook:focus")) == 0 {
        return false
      }
    }

    expect tab.is_focused(if key == "tab" { css(".helm .primary") } else { "How to play" })
  }

  true
}

// A bad link's notice goes, a refusal goes, and a shorter number takes one line less.
test "a switch that's pressed by key stays in view when the words above it change" {
  set_time_limit(120s)
  (width, height) = each((320, 240), (360, 640), (640, 360))
  (query, names) = each(
    ("12&fog=no", ["Smoke", "Smoke"]),
    ("12&clues=smoke", ["Smoke", "Fog"]),
    ("999999", ["Smoke", "Fog"]),
  )
  tab = open_game("/?practice={query}", window: (width, height), frame_rate: 1)
  for name in names {
    tab.focus("Show the sum")
    while not tab.is_focused(switch_for(name)) { tab.press("shift+tab") }
    tab.press("space")
    expect is_in_view(tab, ":focus", height)
  }
}
