// Reads the clues back from the canvas's pixels, as a player would see them.
import random
import test_tabs { BoundingBox, BrowserTab, css, wait }
import ./chain { Chain }
import ./clues { Clue, Clues, Leg }
import ./crossing { Crossing, Passage }
import ./helpers {
  desktop, distance_to, every_chain, narrow_phone, phone, phone_on_its_side, point_to, saved_at,
}
import ./laying
import ./pictures { Likeness, NameStyle, Picture, colors_of, grown, is_like, watch }
import ./scene { Scene }
import ./triangle { Triangle }
import ./vector { Streak }

with test_tabs

// Whether the clue's color shows on its line or just beside it, this far from `from` toward `to`.
fn shows(picture: Picture, clue: Clue, from: Vector, to: Vector, distance: Int) -> Bool {
  line = Streak { tail: from, head: to }
  [0.0, 1.5, -1.5, 3.0, -3.0, 6.0, -6.0].any(aside => {
    seen = picture.color_at(line.at(F64(distance) / line.span().length(), aside: aside))
    colors_of(clue).any(hex => is_like(seen, hex, :washed))
  })
}

// A knot is 14 units. The clue has to show within that of each end, and then at least every 18
// units, which allows for the gaps between its own marks.
fn shows_whole(picture: Picture, clue: Clue, streak: Streak) -> Bool {
  length = streak.span().length().to_int_clamped()
  var reached = -4
  while reached < length - 14 {
    steps = List.filled_by(9, i => min(reached + 18 - 2 * i, length))
    reached =
      steps.first_where(at => shows(picture, clue, streak.tail, streak.head, at)) else return false
  }

  true
}

// Whether the clue goes on for more than half a knot past its end in open water.
fn overshoots(picture: Picture, clue: Clue, streak: Streak) -> Bool {
  (from, end) = if clue == :track { (streak.head, streak.tail) } else { (streak.tail, streak.head) }
  length = streak.span().length().to_int_clamped()
  [8, 10, 12].any(past => shows(picture, clue, from, end, length + past))
}

// Names each clue that isn't painted as it should be.
fn faults(seed: Int, passage: Passage, window: (Int, Int), seconds: Int) -> List<Text> {
  picture = watch("/?voyage={seed}", window, seconds: seconds, saved: saved_at(seed, passage))
  faults_in(picture, Crossing(seed, passage), F64(seconds))
}

fn faults_in(picture: Picture, crossing: Crossing, seconds: F64) -> List<Text> {
  scene = Scene(crossing, seconds)
  var found = List<Text>()
  for clue in Clue.all.filter(clue => crossing.clues.has(clue)) {
    if not shows_whole(picture, clue, scene.streak(clue)) { found.push("{clue.name} has a gap") }
    if overshoots(picture, clue, scene.streak(clue)) { found.push("{clue.name} is too long") }
  }

  picture.tab.close()
  found
}

test "in the still picture, each crossing's clues show from end to end, and no further" {
  set_time_limit(120s)
  passage = Passage.all[each(0..7)]
  expect faults(100 + Int(passage), passage, desktop, 0) == []
}

test "as the tub sails, each crossing's clues show from end to end, and no further" {
  set_time_limit(120s)
  passage = Passage.all[each(0..7)]
  window = [phone, phone_on_its_side, desktop][Int(passage) % 3]
  expect faults(200 + Int(passage), passage, window, 1 + Int(passage) % 5) == []
}

test "so do a round's, with the smoke or without it" {
  set_time_limit(120s)
  (number, names) = each((12, "smoke,flag,spray"), (13, "flag,ripples,track,foam,spray"))
  picture = watch("/?practice={number}&clues={names}", phone, seconds: number - 12)
  clues = Clues.only(Clue.all.filter(clue => names.contains(clue.name))) else panic("too few")
  expect faults_in(picture, Crossing.at_pond(number, clues), F64(number - 12)) == []
}

// Round 12's smoke blows toward the tub's path, and the other two's away from it.
test "so do a foggy round's" {
  set_time_limit(120s)
  (number, window, seconds) =
    each((12, desktop, 0), (13, phone, 2), (641_873, phone_on_its_side, 0))
  picture = watch("/?practice={number}&fog=1", window, seconds: seconds)
  crossing = Crossing.at_pond(number, Clues.all(), has_fog: true)
  expect faults_in(picture, crossing, F64(seconds)) == []
}

// A voyage whose tub is at its faintest this long into the crossing.
fn seed_that_fades(passage: Passage, seconds: F64) -> Int {
  List
      .filled_by(999, i => i + 1)
      .first_where(seed => Scene(Crossing(seed, passage), seconds).tub_opacity() < 0.2)
    else panic("no tub fades then")
}

test "however the bay is stopped, even as the tub fades, its clues show from end to end" {
  set_time_limit(120s)
  (passage, is_dragged) = (each(Passage.breakfast, :clear, :night), each(true, false))

  // Opening the picture takes a tenth of a second more, and the tub may start again within that.
  seconds = 9.1
  seed = seed_that_fades(passage, seconds)
  picture = watch("/?voyage={seed}", desktop, seconds: 9, saved: saved_at(seed, passage))
  if is_dragged {
    picture.tab.point_at(css("canvas"), 10.0, 360.0)
    picture.tab.pointer_down()
  } else {
    picture.tab.set_reduced_motion(true)
  }

  wait(1s)
  expect faults_in(picture, Crossing(seed, passage), seconds) == []
}

test "the ripples have no gap while a new crest is setting out" {
  expect faults(1, :clear, desktop, 1) == []
}

test "the spray doesn't hide the end of the track" { expect faults(866, :gull, desktop, 3) == [] }

// On voyage 900 the two come very close.
test "on a phone, neither the smoke nor the spray has the other's name in its way" {
  expect faults(each(5, 900), :breakfast, phone, 2) == []
}

test "in a light wind, the smoke doesn't pile up past its end" {
  (seed, seconds) = each((3005, 1), (3128, 0))
  expect faults(seed, :breakfast, phone, seconds) == []
}

test "a short track has no gap" { expect faults(3022, :gull, desktop, 2) == [] }

// Whether there's something much darker than the tub or the sea across the streak, at this share.
fn is_edged(picture: Picture, streak: Streak, share: F64) -> Bool {
  List.filled_by(27, i => streak.at(share, aside: F64(i - 13))).any(place => {
    seen = picture.color_at(place)
    seen.r + seen.g + seen.b < 220
  })
}

// These are short, and lie about as near to the bow as any can.
test "a flag or a track that lies over the tub stands out from it" {
  (seed, clue) = each((1964, Clue.flag), (77, Clue.track))
  picture = watch("/?voyage={seed}", desktop)
  streak = Scene(Crossing(seed, :breakfast), 0.0).streak(clue)
  expect List.filled_by(9, i => F64(i + 1) / 10.0).all(share => is_edged(picture, streak, share))
}

// The arrows of a crossing's finished explanation, each with its color.
fn explained_arrows(crossing: Crossing) -> List<(Streak, Text)> {
  route = crossing.clues.route
  corners = Triangle { scene: Scene(crossing, 0.0), route, seconds: 60.0 }.corners()
  var arrows = List<(Streak, Text)>()
  for i, leg in route.legs() {
    arrows.push((Streak { tail: corners[i], head: corners[i + 1] }, colors_of(leg.clue)[0]))
  }

  if route.shortcut() is some(clue) {
    arrows.push((Streak.from(Vector {}, corners[2]), colors_of(clue)[0]))
  }

  arrows + [(Streak.from(Vector {}, corners[route.legs().size]), "{words.wind_color}")]
}

// The box round each arrow's name, once it's checked that each arrow shows its own color and has a
// name in it, and that no names overlap.
fn names_in(seed: Int, passage: Passage, window: (Int, Int)) -> List<BoundingBox> {
  crossing = Crossing(seed, passage)
  picture =
    watch("/?voyage={seed}", window, saved: saved_at(seed, passage, call: crossing.answer()))
  arrows = explained_arrows(crossing)
  for (arrow, color) in arrows {
    places = List.filled_by(30, i => arrow.at(0.3 + F64(i) / 67.0))
    expect places.any(place => picture.has_color(place, color))
  }

  names = picture.find_names(arrows, :lettered).filter_map(box => box)
  expect names.size == arrows.size
  for name in names { expect names.count(other => other.overlaps(name)) == 1 }

  names
}

test "on voyage 777's last crossing, all five arrows are named, and the spray's name is longer" {
  set_time_limit(120s)
  names = names_in(777, :night, each((1280, 760), phone))
  expect names[1].width > 2.0 * names[0].width
}

test "by each route to the wind, every arrow of a finished explanation can be told and is named" {
  set_time_limit(120s)
  passage = each(Passage.breakfast, :gull, :clear, :night)
  _ = names_in(300 + Int(passage), passage, [phone, phone_on_its_side][Int(passage) % 2])
}

test "tracing the smoke alone wins three ducks, and its explanation names the smoke and the wind" {
  set_time_limit(120s)
  picture = watch("/?practice=999999&clues=smoke", desktop)
  tab = picture.tab
  clues = Clues.only([:smoke]) else panic("the smoke is enough")
  crossing = Crossing.at_pond(999_999, clues)
  smoke = Scene(crossing, 0.0).streak(:smoke)
  point_to(tab, smoke.tail.x, smoke.tail.y)
  tab.pointer_down()
  point_to(tab, smoke.head.x, smoke.head.y)
  tab.pointer_up()
  tab.click("Call the wind")
  wait(1s)
  expect tab.name_of(css(".verdict .ducks")) == "3 ducks"
  expect tab.texts(css(".working b")) == ["Smoke", "Wind"]

  arrows = explained_arrows(crossing)
  expect picture.find_names(arrows, :lettered) is [some(smoke_name), some(wind_name)]
    and not smoke_name.overlaps(wind_name)
}

// Whether a name's middle is nearest to its own arrow, or a line of its color joins the two. The
// line may pass under another name.
fn is_tied(
  picture: Picture,
  names: [BoundingBox],
  arrows: [(Streak, Text)],
  index: Int,
  style: NameStyle,
) -> Bool {
  (place, (arrow, color)) = (picture.middle_of(names[index]), arrows[index])
  if arrows.all(other => distance_to(arrow, place) <= distance_to(other.0, place)) { return true }

  // A lozenge reaches about this many pixels beyond what's found of its name.
  (likeness, across, down) = match style {
    :lettered => (Likeness.faint, 9.0, 5.0)
    :filled => (Likeness.close, 4.0, 2.0)
  }

  List.filled_by(21, i => Streak { tail: place, head: arrow.at(F64(i) / 20.0) }).any(line => {
    List.filled_by(20, i => F64(i) / 20.0).all(share => {
      spot = picture.middle + line.at(share) * picture.scale
      near = grown(BoundingBox { x: spot.x, y: spot.y, width: 0.0, height: 0.0 }, across, down)
      names.any(box => box.overlaps(near))
        or List
          .filled_by(13, i => line.at(share, aside: F64(i - 6) / 2.0 / picture.scale))
          .any(at => picture.has_color(at, color, likeness: likeness))
    })
  })
}

// Lays a chain, and checks that its names keep apart, and that each is tied to its own arrow.
fn expect_chain_named(number: Int, legs: [Leg], window: (Int, Int)) -> BrowserTab {
  picture = watch("/?practice={number}", window)
  var chain = Chain()
  for leg in legs {
    chain.lay(leg)
    picture.tab.click("Lay the {leg.clue.name}{if leg.is_reversed { " reversed" } else { "" }}")
  }

  wait(1s)
  streaks = laying.arrows_of(chain, Crossing.at_pond(number, Clues.all()).conditions)
  arrows = List.filled_by(legs.size, i => (streaks[i], colors_of(legs[i].clue)[0]))
  names = picture.find_names(arrows, :filled).map(box => box else panic("an arrow has no name"))
  for i, name in names {
    expect names.count(other => other.overlaps(name)) == 1
    expect is_tied(picture, names, arrows, i, :filled)
  }

  picture.tab
}

test "on a phone, each name of a chain that ends in the corner is tied to its own arrow" {
  set_time_limit(120s)
  legs = [
    Leg { clue: :ripples },
    Leg { clue: :foam, is_reversed: true },
    Leg { clue: :spray, is_reversed: true },
  ]
  tab = expect_chain_named(12, legs, (390, 800))
  expect tab.texts(css(".chain p")) == ["Ripples + Foam, reversed + Spray, reversed makes no clue."]
}

test "so is each name of a chain that's drawn at random, on any round" {
  set_time_limit(120s)
  sample = each(0..6)
  var chance = random.new(sample)
  chains = every_chain()
  legs = chains[chance.below(chains.size)].legs
  _ = expect_chain_named(1 + chance.below(999_999), legs, [phone, narrow_phone][sample % 2])
}

// In the first two of these, a name has to stand nearer to another arrow than to its own.
test "so is each name of an explanation, by each route to the wind" {
  set_time_limit(120s)
  (seed, passage) = each((17, Passage.breakfast), (4, :gull), (5, :clear), (6, :night))
  crossing = Crossing(seed, passage)
  picture =
    watch("/?voyage={seed}", narrow_phone, saved: saved_at(seed, passage, call: crossing.answer()))
  arrows = explained_arrows(crossing)
  names = picture.find_names(arrows, :lettered).map(box => box else panic("an arrow has no name"))
  for i in 0..names.size { expect is_tied(picture, names, arrows, i, :lettered) }
}

// The clues that have a name in the picture, whether or not they're in sight.
fn clues_named(picture: Picture, crossing: Crossing) -> List<Clue> {
  scene = Scene(crossing, 0.0)
  names =
    picture.find_names(Clue.all.map(clue => (scene.streak(clue), colors_of(clue)[0])), :lettered)
  Clue.all.filter(clue => names[Int(clue)] is not none)
}

test "The Deeps' picture names just the clues that are left, and its list says why the rest went" {
  set_time_limit(120s)
  picture = watch("/?voyage=42", desktop, saved: saved_at(42, :deeps))
  expect clues_named(picture, Crossing(42, :deeps)) == [:ripples, :foam, :spray]
  expect picture.tab.texts(css(".clues :disabled small"))
    == ["The fire has gone out", "A gull has made off with it", "The plug can’t reach the bottom"]
}

test "the smoke's name leaves the picture when the fog takes the smoke" {
  set_time_limit(120s)
  (seconds, named) = each((4, Clue.all[..]), (6, Clue.all[1..]))
  picture = watch("/?practice=12&fog=1", desktop)
  wait(1s * (seconds - 1))
  expect clues_named(picture, Crossing.at_pond(12, Clues.all(), has_fog: true)) == named
}
