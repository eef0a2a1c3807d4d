// What stays still, and what's in view, in windows of many sizes.
import test_tabs { BoundingBox, BrowserTab, css, wait }
import ./helpers { open_game }

with test_tabs

fn open_in(address: Str, width: Int, height: Int) -> BrowserTab {
  tab = open_game(address)
  tab.resize(width, height)
  tab.set_frame_rate(1)
  tab
}

fn middle_of(box: BoundingBox) -> F64 { box.y + box.height / 2.0 }

fn controls_in(tab: BrowserTab) -> List<BoundingBox> { tab.bounding_boxes(css("button, input")) }

test "on a phone that's on its side, a tap that was aimed before the fog came still lays the foam" {
  set_time_limit(120s)
  tab = open_in("/?practice=12&fog=1", 667, 375)
  distance =
    middle_of(tab.bounding_box("Lay the foam")) - middle_of(tab.bounding_box(css(".panel")))
  tab.scroll_by(css(".panel"), 0.0, distance)
  wait(800ms)
  (foam, places) = (tab.bounding_box("Lay the foam"), controls_in(tab))
  for clue in ["smoke", "track", "ripples"] {
    wait(5s)
    expect tab.is_visible("The fog has taken the {clue}") and controls_in(tab) == places
  }

  tab.finger_down(css(".game"), foam.x + foam.width / 2.0, middle_of(foam) + 14.0)
  tab.finger_up()
  expect tab.texts(css(".chain p")) == ["Foam makes the foam."]
}

test "nor does the fog move a control in three other windows, with the sum hidden or showing" {
  set_time_limit(120s)
  (width, height) = each((360, 640), (700, 500), (320, 240))
  tab = open_in("/?practice=12&fog=1", width, height)
  if each(false, true) { tab.click("Show the sum") }
  wait(800ms)
  places = controls_in(tab)
  for clue in ["smoke", "track", "ripples"] {
    wait(5s)
    expect tab.is_visible("The fog has taken the {clue}") and controls_in(tab) == places
  }
}
