// Reads the clues back from the canvas's pixels and its label, as a player would.
import test_tabs { css, wait }
import ./clues { Clue, Clues }
import ./crossing { Crossing, Passage }
import ./helpers {
  desktop, open_game, phone, phone_on_its_side, sail, saved_at, streak, wait_for_paint,
}
import ./pictures { Picture, colors_of, is_like, picture_in, watch }
import ./scene { Scene }
import ./vector { Streak, Vector, angle_of }

with test_tabs

test "the first crossing describes all six clues" {
  tab = open_game()
  expect tab.texts(css("h2")) == ["Breakfast Bay"]
  expect tab.texts(css(".recipe")) == ["Track + Flag = Wind"]
  expect tab.name_of(css("canvas"))
    == "The bay from above. "
      + "Smoke: 8.0 knots toward north-north-east (22°). "
      + "Flag: 11.0 knots toward north-north-west (331°). "
      + "Ripples: 12.8 knots toward north-west (313°). "
      + "Track: 8.6 knots toward east-south-east (105°). "
      + "Foam: 12.5 knots toward east (96°). "
      + "Spray: 4.2 knots toward east-north-east (78°)."
}

// Where the first crossing's velocities put each clue, worked out by hand.
const first_streaks = [
  (streak(-125.0, 200.0, -83.0, 96.0), "#dcd6ea"),
  (streak(-47.0, -12.0, -121.0, -147.0), "#ff7a66"),
  (streak(228.0, -114.0, 97.0, -236.0), "#8fd8ff"),
  (streak(-47.0, -12.0, -163.0, -43.0), "#ffb866"),
  (streak(-190.0, -243.0, -17.0, -225.0), "#9df5c4"),
  (streak(-47.0, -12.0, 11.0, -25.0), "#ffb3e1"),
]

test "each clue is painted in its own direction, and to its own length" {
  set_time_limit(120s)
  tab = open_game()
  picture = picture_in(tab)
  for (clue, color) in first_streaks {
    way = clue.span().unit()
    expect picture.has_streak(clue, color)
    expect picture.has_streak(Streak.from(clue.head - way * 40.0, way * 40.0), color)
    expect not picture.has_streak(Streak.from(clue.head, way * 18.0), color)
  }
}

// The biggest change in red from one pixel to the next, along the outer half of a streak.
fn roughness(picture: Picture, along: Streak) -> Int {
  reds = List.filled_by(30, i => picture.color_at(along.at(0.6 + F64(i) / 120.0)).r)
  List.filled_by(28, i => (reds[i + 2] - reds[i]).abs()).max() else 0
}

test "the fainter gusts go when the ripples do" {
  tab = open_game()
  picture = picture_in(tab)
  expect roughness(picture, streak(229.0, 342.0, 98.0, 220.0)) > 18
  sail(tab, [0.0, 0.0])
  wait_for_paint()
  expect roughness(picture, streak(196.0, 359.0, 95.0, 223.0)) <= 18
}

test "on the sixth crossing, the kite is painted well away from the wind" {
  set_time_limit(120s)
  tab = open_game()
  picture = picture_in(tab)
  sail(tab, List.filled(5, 0.0))
  wait_for_paint()

  // The bow is at (-65, 101). The wind blows toward 292°, and the kite flies toward 238°.
  bow = Vector { x: -65.0, y: 101.0 }
  for (bearing, is_there) in [(238.0, true), (292.0, false)] {
    kite = Streak.from(bow, Vector.polar(angle_of(bearing), 110.0))
    expect picture.has_streak(kite, "#7d5bc7") == is_there
  }
}

// Whether the clue's color shows on its line or just beside it, this far from `from` toward `to`.
fn shows(picture: Picture, clue: Clue, from: Vector, to: Vector, distance: Int) -> Bool {
  line = Streak { tail: from, head: to }
  [0.0, 1.5, -1.5, 3.0, -3.0, 6.0, -6.0].any(aside => {
    seen = picture.color_at(line.at(F64(distance) / line.span().length(), aside: aside))
    colors_of(clue).any(hex => is_like(seen, hex, :washed))
  })
}

// A knot is 14 units. The clue has to show within that of each end, and then at least every 18
// units, which allows for the gaps between its own marks.
fn shows_whole(picture: Picture, clue: Clue, streak: Streak) -> Bool {
  length = streak.span().length().to_int_clamped()
  var reached = -4
  while reached < length - 14 {
    steps = List.filled_by(9, i => min(reached + 18 - 2 * i, length))
    reached =
      steps.first_where(at => shows(picture, clue, streak.tail, streak.head, at)) else return false
  }

  true
}

// Whether the clue goes on for more than half a knot past its end in open water.
fn overshoots(picture: Picture, clue: Clue, streak: Streak) -> Bool {
  (from, end) = if clue == :track { (streak.head, streak.tail) } else { (streak.tail, streak.head) }
  length = streak.span().length().to_int_clamped()
  [8, 10, 12].any(past => shows(picture, clue, from, end, length + past))
}

// Names each clue that isn't painted as it should be.
fn faults(seed: Int, passage: Passage, window: (Int, Int), seconds: Int) -> List<Text> {
  picture = watch("/?voyage={seed}", window, seconds: seconds, saved: saved_at(seed, passage))
  faults_in(picture, Crossing(seed, passage), F64(seconds))
}

fn faults_in(picture: Picture, crossing: Crossing, seconds: F64) -> List<Text> {
  scene = Scene(crossing, seconds)
  var found = List<Text>()
  for clue in Clue.all.filter(clue => crossing.clues.has(clue)) {
    if not shows_whole(picture, clue, scene.streak(clue)) { found.push("{clue.name} has a gap") }
    if overshoots(picture, clue, scene.streak(clue)) { found.push("{clue.name} is too long") }
  }

  picture.tab.close()
  found
}

test "in the still picture, each crossing's clues show from end to end, and no further" {
  set_time_limit(120s)
  passage = Passage.all[each(0..7)]
  expect faults(100 + Int(passage), passage, desktop, 0) == []
}

test "as the tub sails, each crossing's clues show from end to end, and no further" {
  set_time_limit(120s)
  passage = Passage.all[each(0..7)]
  window = [phone, phone_on_its_side, desktop][Int(passage) % 3]
  expect faults(200 + Int(passage), passage, window, 1 + Int(passage) % 5) == []
}

test "a round's clues show from end to end, and no further, with the smoke or without it" {
  set_time_limit(120s)
  (number, names) = each((12, "smoke,flag,spray"), (13, "flag,ripples,track,foam,spray"))
  picture = watch("/?practice={number}&clues={names}", phone, seconds: number - 12)
  clues = Clues.only(Clue.all.filter(clue => names.contains(clue.name))) else panic("too few")
  expect faults_in(picture, Crossing.at_pond(number, clues), F64(number - 12)) == []
}

// Round 12's smoke blows toward the tub's path, and the other two's away from it.
test "a foggy round's clues show from end to end, and no further" {
  set_time_limit(120s)
  (number, window, seconds) =
    each((12, desktop, 0), (13, phone, 2), (641_873, phone_on_its_side, 0))
  picture = watch("/?practice={number}&fog=1", window, seconds: seconds)
  crossing = Crossing.at_pond(number, Clues.all(), has_fog: true)
  expect faults_in(picture, crossing, F64(seconds)) == []
}

// A voyage whose tub is at its faintest this long into the crossing.
fn seed_that_fades(passage: Passage, seconds: F64) -> Int {
  List
      .filled_by(999, i => i + 1)
      .first_where(seed => Scene(Crossing(seed, passage), seconds).tub_opacity() < 0.2)
    else panic("no tub fades then")
}

test "however the bay is stopped, even as the tub fades, its clues show from end to end" {
  set_time_limit(120s)
  (passage, is_dragged) = (each(Passage.breakfast, :clear, :night), each(true, false))

  // Opening the picture takes a tenth of a second more, and the tub may start again within that.
  seconds = 9.1
  seed = seed_that_fades(passage, seconds)
  picture = watch("/?voyage={seed}", desktop, seconds: 9, saved: saved_at(seed, passage))
  if is_dragged {
    picture.tab.point_at(css("canvas"), 10.0, 360.0)
    picture.tab.pointer_down()
  } else {
    picture.tab.set_reduced_motion(true)
  }

  wait(1s)
  expect faults_in(picture, Crossing(seed, passage), seconds) == []
}

test "the ripples have no gap while a new crest is setting out" {
  expect faults(1, :clear, desktop, 1) == []
}

test "the spray doesn't hide the end of the track" { expect faults(866, :gull, desktop, 3) == [] }

// On voyage 900 the two come very close.
test "on a phone, neither the smoke nor the spray has the other's name in its way" {
  expect faults(each(5, 900), :breakfast, phone, 2) == []
}

test "in a light wind, the smoke doesn't pile up past its end" {
  (seed, seconds) = each((3005, 1), (3128, 0))
  expect faults(seed, :breakfast, phone, seconds) == []
}

test "a short track has no gap" { expect faults(3022, :gull, desktop, 2) == [] }

// Whether there's something much darker than the tub or the sea across the streak, at this share.
fn is_edged(picture: Picture, streak: Streak, share: F64) -> Bool {
  List.filled_by(27, i => streak.at(share, aside: F64(i - 13))).any(place => {
    seen = picture.color_at(place)
    seen.r + seen.g + seen.b < 220
  })
}

// These are short, and lie about as near to the bow as any can.
test "a flag or a track that lies over the tub stands out from it" {
  (seed, clue) = each((1964, Clue.flag), (77, Clue.track))
  picture = watch("/?voyage={seed}", desktop)
  streak = Scene(Crossing(seed, :breakfast), 0.0).streak(clue)
  expect List.filled_by(9, i => F64(i + 1) / 10.0).all(share => is_edged(picture, streak, share))
}

// The clues that have a name in the picture, whether or not they're in sight.
fn clues_named(picture: Picture, crossing: Crossing) -> List<Clue> {
  scene = Scene(crossing, 0.0)
  names =
    picture.find_names(Clue.all.map(clue => (scene.streak(clue), colors_of(clue)[0])), :lettered)
  Clue.all.filter(clue => names[Int(clue)] is not none)
}

test "The Deeps' picture names just the clues that are left, and its list says why the rest went" {
  set_time_limit(120s)
  picture = watch("/?voyage=42", desktop, saved: saved_at(42, :deeps))
  expect clues_named(picture, Crossing(42, :deeps)) == [:ripples, :foam, :spray]
  expect picture.tab.texts(css(".clues :disabled small"))
    == ["The fire has gone out", "A gull has made off with it", "The plug can’t reach the bottom"]
}

test "the smoke's name leaves the picture when the fog takes the smoke" {
  set_time_limit(120s)
  (seconds, named) = each((4, Clue.all[..]), (6, Clue.all[1..]))
  picture = watch("/?practice=12&fog=1", desktop)
  wait(1s * (seconds - 1))
  expect clues_named(picture, Crossing.at_pond(12, Clues.all(), has_fog: true)) == named
}
