// Helpers for the page tests, most of which sail voyage 42. Its velocities are these, in tenths of
// a knot east and north.
//
//     crossing   wind             current    tub
//     1          30, 74    NNE    124, -13   83, -22
//     2          73, -73   SE     100, 46    72, 4
//     3          -66, -27  WSW    6, -124    -22, -66
//     4          -20, 47   NNW    -124, -9   -58, 14
//     5          73, 30    ENE    54, -91    77, -54
//     6          -68, 28   WNW    52, 97     9, 57
//     7          77, -32   ESE    51, 70     44, 20
//
// At the pond, most play rounds 12 to 15.
//
//     round   wind           current    tub
//     12      48, 48   NE    -76, 94    -7, 46
//     13      28, 68   NNE   122, -28   75, 4
//     14      0, 68    N     -132, 35   -88, -2
//     15      -23, 55  NNW   -88, -63   -86, 6
import test_tabs { BrowserTab, css, open_blank_tab, role, wait }
import ./chain { Chain }
import ./clues { Clue, Leg }
import ./compass { Point }
import ./crossing { Passage }
import ./vector { Streak, Vector }
import ./words { caption_of }

// In this window the canvas is 720 pixels square, so a pixel is one of the picture's units.
pub const desktop = (1120, 720)
pub const phone = (390, 800)
pub const narrow_phone = (320, 568)
pub const phone_on_its_side = (800, 390)

// Opens the page, and waits for its first picture. `saved` is a history that the browser already
// has.
pub fn open_game(
  address: Str = "/?voyage=42",
  window: (Int, Int) = desktop,
  is_still: Bool = true,
  has_touch: Bool = false,
  pixel_ratio: F64 = 1.0,
  frame_rate: Int = 10,
  saved: Str? = none,
) -> BrowserTab {
  tab = open_blank_tab()
  if has_touch { tab.add_touch_screen() }
  if saved is not none { tab.store(:local, "history", saved) }
  tab.resize(window.0, window.1, pixel_ratio: pixel_ratio)
  tab.set_reduced_motion(is_still)
  tab.set_frame_rate(frame_rate)
  tab.visit(address)
  wait_for_paint()
  tab
}

// A saved history of one voyage. It's written by hand, so the tests fail if old saves stop opening.
pub fn history_with(seed: Int, calls: [Point], reached: Int, best: Int = 0) -> Text {
  names = calls.map(call => "\"{call.name}\"").join(",")
  voyage = "\{\"seed\":{seed},\"calls\":[{names}],\"reached\":{reached}}"
  "\{\"voyages\":[{voyage}],\"best\":{best}}"
}

expect history_with(42, [:n, :ssw], 1, best: 19)
  == `{"voyages":[{"seed":42,"calls":["n","ssw"],"reached":1}],"best":19}`

// A history that puts a voyage at this passage, with the call that was made there, if there is one.
pub fn saved_at(seed: Int, passage: Passage, call: Point? = none) -> Text {
  var calls = List.filled(Int(passage), Point.n)
  if call is some(point) { calls.push(point) }
  history_with(seed, calls, Int(passage))
}

// All that tells one voyage, round or stage from another.
pub data Position { address: Text, shown: List<Text> }

pub fn position(tab: BrowserTab) -> Position {
  shown = [tab.name_of(css("canvas"))] + tab.texts(css("h2, .progress, .score, .story"))
  Position { address: tab.address(), shown }
}

pub fn wait_for_paint() { wait(200ms) }

pub fn heading(tab: BrowserTab) -> Text { tab.texts(css("h2")).join("") }

pub fn clues_shown(tab: BrowserTab) -> List<Clue> {
  label = tab.name_of(css("canvas"))
  Clue.all.filter(clue => label.contains("{caption_of(clue).name}: "))
}

pub fn switch_for(name: Str) -> Text { role(:switch, name) }

pub fn readout(tab: BrowserTab) -> Text { tab.texts(css(".readout")).join("") }

pub fn tally_in(tab: BrowserTab) -> Text { tab.texts(css(".score")).join("") }

pub fn streak(x: F64, y: F64, to_x: F64, to_y: F64) -> Streak {
  Streak { tail: Vector { x, y }, head: Vector { x: to_x, y: to_y } }
}

pub fn point_to(tab: BrowserTab, x: F64, y: F64) {
  tab.point_at(css("canvas"), 360.0 + x, 360.0 + y)
}

// Drags an arrow on this bearing, from a spot that isn't the middle of the canvas.
pub fn draw_arrow(tab: BrowserTab, bearing: F64) {
  point_to(tab, 100.0, 50.0)
  tab.pointer_down()
  point_to(
    tab,
    100.0 + 120.0 * bearing.to_radians().sin(),
    50.0 - 120.0 * bearing.to_radians().cos(),
  )
  tab.pointer_up()
}

pub fn call_wind(tab: BrowserTab, bearing: F64) {
  draw_arrow(tab, bearing)
  tab.click("Call the wind")
}

// Calls each of these bearings in turn, and sails on from it.
pub fn sail(tab: BrowserTab, bearings: [F64]) {
  for bearing in bearings {
    call_wind(tab, bearing)
    tab.click(css(".helm .primary"))
  }
}

pub fn distance_to(streak: Streak, place: Vector) -> F64 {
  share = (place - streak.tail).along(streak.span().unit()) / streak.span().length()
  (place - streak.at(share.clamp(0.0, 1.0))).length()
}

// Every chain of one, two or three clues.
pub fn every_chain() -> List<Chain> {
  legs = Clue.all.flat_map(clue => [Leg { clue }, Leg { clue, is_reversed: true }])
  var chains: List<Chain> = [Chain()], next = 0
  while next < chains.size {
    for leg in legs {
      var longer = copy chains[next]
      longer.lay(leg)
      if longer != chains[next] { chains.push(longer) }
    }

    next += 1
  }

  chains[1..]
}

pub type VoyageScreen = first_crossing | last_crossing | last_explanation | logbook

// Plays a voyage from its start, until it shows this screen.
pub fn sail_to(tab: BrowserTab, screen: VoyageScreen) {
  if screen != :first_crossing { sail(tab, List.filled(6, 22.0)) }
  if screen is :last_explanation | :logbook { call_wind(tab, 22.0) }
  if screen == :logbook { tab.click("Go ashore") }
}
