import ./clues { Clues, Velocity }
import ./compass { point_of, turn_between }
import ./crossing { Passage }
import ./helpers { distance_to }
import ./numbering { PuzzleNumber }
import ./sketch { Sketch }
import ./voyage { Outcome, Seed }

// An east-going wind of 12 knots, a tide of 4 to the south, and a tub that's going north at 5.
const day = Conditions {
  wind: Arrow { east: 120 },
  current: Arrow { north: -40 },
  tub: Arrow { north: 50 },
}

fn is_near(a: Vector, x: F64, y: F64) -> Bool { (a - Vector { x, y }).length() < 0.001 }

test "every clue is drawn at 14 units to the knot, with north at the top" {
  scene = Scene { conditions: day, seconds: 3.0 }
  expect is_near(scene.streak(:smoke).span(), 168.0, 0.0)
  expect is_near(scene.streak(:flag).span(), 168.0, 70.0)
  expect is_near(scene.streak(:ripples).span(), 168.0, -56.0)
  expect is_near(scene.streak(:track).span(), 0.0, -70.0)
  expect is_near(scene.streak(:foam).span(), 0.0, 56.0)
  expect is_near(scene.streak(:spray).span(), 0.0, 126.0)
}

test "the tub covers the length of its track in seven seconds" {
  before = Scene { conditions: day, seconds: 1.0 }
  after = Scene { conditions: day, seconds: 8.0 }
  expect is_near(after.stern() - before.stern(), 0.0, -70.0)
  expect is_near(after.streak(:track).tail - before.stern(), 0.0, 0.0)
}

test "no clue ever runs off the canvas" (seed: u32, passage: Passage, tenths: u16) {
  crossing = Crossing(seed, passage)
  scene = Scene(crossing, F64(tenths) / 10.0)
  for clue in Clue.all.filter(clue => crossing.clues.has(clue)) {
    streak = scene.streak(clue)
    expect streak.tail.length() < reach and streak.head.length() < reach
  }
}

test "weather has no room if a clue would run into another, the prompt or the canvas's edge" {
  east = Arrow { east: 80 }
  roomy = Conditions {
    wind: Arrow { east: 60, north: 60 },
    current: Arrow { north: 40 },
    tub: east,
  }

  expect has_room(roomy)

  // The flag reaches the ripples, the smoke reaches the spray, and the smoke blows off the canvas.
  expect not has_room(Conditions { ..roomy, wind: Arrow { east: 60, north: 120 } })
  expect not has_room(Conditions {
    ..roomy,
    wind: Arrow { north: 80 },
    current: Arrow { north: -80 },
  })

  expect not has_room(Conditions { ..roomy, wind: Arrow { east: -140, north: 5 } })

  // The track reaches one edge and the flag the other, which only matters at the top and bottom.
  across = Conditions {
    wind: Arrow { east: 200, north: 10 },
    current: Arrow { east: 100, north: 40 },
    tub: Arrow { east: 100 },
  }

  upward = Conditions {
    wind: Arrow { north: 200, east: 10 },
    current: Arrow { north: 100, east: 40 },
    tub: Arrow { north: 100 },
  }

  expect has_room(across) and not has_room(upward)
}

// What a player wins by dragging their arrow along something in the picture.
fn ducks_for_copying(crossing: Crossing, streak: Streak) -> Int {
  var sketch = Sketch()
  sketch.press(1, streak.tail)
  sketch.move(1, streak.head)
  guess = sketch.point() else panic("it's too short to copy")
  Outcome { guess, answer: crossing.answer() }.ducks()
}

test "tracing the smoke wins three ducks, and any other clue at most one" (
  seed: Seed,
  passage: Passage,
) {
  crossing = Crossing(seed, passage)
  scene = Scene(crossing, 0.0)
  for clue in Clue.all {
    ducks = ducks_for_copying(crossing, scene.streak(clue))
    expect if clue == :smoke { ducks == 3 } else { ducks <= 1 }
  }
}

test "tracing the kite's string wins at most one duck, at any stage of its swoop" {
  for seed in 1..=203 {
    for passage in Passage.all {
      crossing = Crossing(seed, passage)
      for quarters in 0..28 {
        scene = Scene(crossing, F64(quarters) / 4.0)
        expect ducks_for_copying(crossing, scene.kite_string()) <= 1
      }
    }
  }
}

test "the kite keeps ahead of the bow, and clear of the wind" (
  seed: Seed,
  passage: Passage,
  tenths: u16,
) {
  crossing = Crossing(seed, passage)
  scene = Scene(crossing, F64(tenths) / 10.0)
  expect scene.kite_string().span().unit().along(scene.heading()) > 0.5
  expect ducks_for_copying(crossing, scene.kite_string()) <= 1
}

test "the kite never flies into the wind that the tub feels, whether or not there's a flag" (
  seed: Seed,
  passage: Passage,
  hundredths: u16,
) {
  crossing = Crossing(seed, passage)
  felt = span_of(crossing.conditions.wind) - span_of(crossing.conditions.tub)
  expect Scene(crossing, F64(hundredths) / 100.0).kite_string().span().along(felt) > 0.0
}

test "all through voyage 777, the kite flies with the flag, and ahead of the bow" {
  crossing = Crossing(777, Passage.all[each(0..7)])
  for tenths in 0..=70 {
    scene = Scene(crossing, F64(tenths) / 10.0)
    string = scene.kite_string()
    expect string.span().along(scene.span(:flag)) > 0.0
    expect string.span().along(scene.heading()) > 0.0
    expect ducks_for_copying(crossing, string) <= 1
  }
}

fn first_thousand_voyages() -> List<Crossing> {
  List.filled_by(7000, i => Crossing(1 + i / 7, Passage.all[i % 7]))
}

// The pond's rounds are taken seven at a time, as if they were voyages.
fn seven_thousand_crossings(is_pond: Bool) -> List<Crossing> {
  if not is_pond { return first_thousand_voyages() }
  List.filled_by(7000, i => Crossing.at_pond(i + 1, Clues.all()))
}

const all_but_smoke = [Clue.flag, :ripples, :track, :foam, :spray]

// The arrow that each habit draws. Following the bow is copying the spray backward.
fn habits(scene: Scene) -> List<Vector> {
  string = scene.kite_string().span()
  mirrored = scene.heading() * (2.0 * string.along(scene.heading())) - string
  copies = all_but_smoke.map(clue => scene.streak(clue).span()) + [string]
  copies + copies.map(copied => copied * -1.0) + [mirrored]
}

test "over a thousand voyages, no habit of copying or mirroring averages more than 8 ducks" {
  set_time_limit(120s)
  var totals = List.filled(13, 0)
  for crossing in seven_thousand_crossings(each(false, true)) {
    // The kite begins at the middle of its swoop.
    for i, arrow in habits(Scene(crossing, 0.0)) {
      totals[i] += ducks_for_copying(crossing, Streak.from(Vector {}, arrow))
    }
  }

  expect totals.filter(ducks => ducks > 8000) == []
}

// How many points clockwise of the wind each clue lies, from -7 to 8.
fn shape_of(crossing: Crossing) -> List<Int> {
  all_but_smoke.map(clue => {
    point = point_of(crossing.conditions.reading(clue)) else panic("the clue has no length")
    turn_between(crossing.answer(), point)
  })
}

test "over a thousand voyages, no clue keeps its distance from the wind, and no shape is common" {
  set_time_limit(120s)
  var distances = Map<(Int, Int), Int>(), shapes = Map<List<Int>, Int>()
  for crossing in seven_thousand_crossings(each(false, true)) {
    shape = shape_of(crossing)
    for clue, points in shape { distances.get_or_insert((clue, points.abs()), 0) += 1 }
    mirrored = shape.map(points => if points == 8 { 8 } else { -points })
    shapes.get_or_insert(min(shape, mirrored), 0) += 1
  }

  expect distances.values().filter(count => count > 5250) == []
  expect shapes.values().filter(count => count > 700) == []
}

test "once the smoke is gone, where things lie says nothing about the wind" (
  seed: Seed,
  passage: Passage,
  wind: Velocity,
) {
  if passage == :breakfast { return }
  scene = Scene(Crossing(seed, passage), 0.0)
  other = Scene { ..scene, conditions: Conditions { ..scene.conditions, wind } }
  expect other.island() == scene.island() and other.tub() == scene.tub()
  for clue in [Clue.foam, :ripples] {
    middle = scene.streak(clue).at(0.5)
    expect is_near(other.streak(clue).at(0.5), middle.x, middle.y)
  }
}

test "in any weather and at any moment, each streak is its own velocity at that scale" (
  conditions: Conditions,
  tenths: u16,
  keeps_island_upwind: Bool,
) {
  scene = Scene { conditions, seconds: F64(tenths) / 10.0, keeps_island_upwind }
  (wind, current, tub, land) = (conditions.wind, conditions.current, conditions.tub, Arrow {})
  for (clue, thing, past) in [
    (Clue.smoke, wind, land),
    (Clue.flag, wind, tub),
    (Clue.ripples, wind, current),
    (Clue.track, tub, land),
    (Clue.foam, current, land),
    (Clue.spray, current, tub),
  ] {
    expect is_near(
      scene.streak(clue).span(),
      1.4 * F64(thing.east - past.east),
      1.4 * F64(past.north - thing.north),
    )
  }
}

// Only another clue is ever painted over a clue. Three of them fan out from the stern.
test "away from the stern, no clue comes within a knot of another" {
  set_time_limit(120s)
  for seed in 1..=100 {
    for passage in Passage.all {
      crossing = Crossing(seed, passage)
      clues = Clue.all.filter(clue => crossing.clues.has(clue))
      for seconds in 0..=36 {
        scene = Scene(crossing, F64(seconds))
        (stern, streaks) = (scene.stern(), clues.map(clue => scene.streak(clue)))
        for i, streak in streaks {
          for fifths in 0..=5 {
            place = streak.at(F64(fifths) / 5.0)
            if (place - stern).length() < 42.0 { continue }
            for j, other in streaks { expect i == j or distance_to(other, place) > 14.0 }
          }
        }
      }
    }
  }
}

fn gap_between(a: Streak, b: Streak) -> F64 {
  if straddles(a, b) and straddles(b, a) { return 0.0 }
  min(
    min(distance_to(a, b.tail), distance_to(a, b.head)),
    min(distance_to(b, a.tail), distance_to(b, a.head)),
  )
}

fn straddles(streak: Streak, line: Streak) -> Bool {
  across = line.span().rightward()
  (streak.tail - line.tail).along(across) * (streak.head - line.tail).along(across) < 0.0
}

fn is_carried(clue: Clue) -> Bool { clue.from == :tub or clue.to == :tub }

// The edges of all the water that a clue covers while the tub sails its stretch.
fn swept_by(scene: Scene, clue: Clue) -> List<Streak> {
  streak = scene.streak(clue)
  if not is_carried(clue) { return [streak] }
  run = scene.place(run_length, 0.0)
  first = Streak.from(streak.tail - scene.stern() - run / 2.0, streak.span())
  last = Streak.from(first.tail + run, streak.span())
  [first, last, Streak.from(first.tail, run), Streak.from(first.head, run)]
}

// The nearest that a clue which stays put ever comes to another.
fn narrowest_gap(crossing: Crossing) -> F64 {
  scene = Scene(crossing, 0.0)
  clues = Clue.all.filter(clue => crossing.clues.has(clue))
  gaps = clues.filter(clue => not is_carried(clue)).flat_map(fixed => {
    edges = clues.filter(other => other != fixed).flat_map(other => swept_by(scene, other))
    edges.map(edge => gap_between(scene.streak(fixed), edge))
  })

  gaps.min() else panic("the foam or the ripples are always there")
}

// Of all the voyages, 136,179 comes closest.
test "the smoke, the foam and the ripples stay a knot clear of every clue's whole path" {
  set_time_limit(120s)
  for seed in List.filled_by(2000, i => i + 1) + [136_179] {
    for passage in Passage.all { expect narrowest_gap(Crossing(seed, passage)) > 14.0 }
  }
}

test "in fog, nothing moves when the smoke goes, and where things lie says nothing about the wind" (
  number: PuzzleNumber,
  wind: Velocity,
) {
  crossing = Crossing.at_pond(number, Clues.all(), has_fog: true)
  var clues = Clues.all()
  expect clues.remove(:smoke)
  (before, after) = (Scene(crossing, 5.0), Scene(crossing.showing(clues), 5.0))
  for clue in Clue.all { expect after.streak(clue) == before.streak(clue) }

  other = Scene { ..after, conditions: Conditions { ..after.conditions, wind } }
  expect other.island() == before.island()
}

// Of all the rounds, 641,873 has its smoke farthest out, and none has a narrower gap than 324.
test "in fog, the smoke stays on the canvas and clear of the other clues, whichever way it blows" {
  for number in List.filled_by(2000, i => i + 1) + [641_873] {
    crossing = Crossing.at_pond(number, Clues.all(), has_fog: true)
    expect Scene(crossing, 0.0).streak(:smoke).head.length() < 346.0
    expect narrowest_gap(crossing) > 14.0
  }
}

test "on voyage 18,276, the flag comes near the ripples, and doesn't run into them" {
  crossing = Crossing(18_276, :chimney)
  for tenths in 0..=360 {
    scene = Scene(crossing, F64(tenths) / 10.0)
    expect distance_to(scene.streak(:ripples), scene.streak(:flag).head) > 14.0
  }
}

// The prompt shows on the first crossing, more than 285 units above or below the middle. Of all
// the voyages, 101,213 comes closest to it, and the other two come near both edges.
test "no clue ever comes within a knot of the prompt" {
  set_time_limit(120s)
  for seed in List.filled_by(500, i => i + 1) + [101_213, 399_774, 681_337] {
    crossing = Crossing(seed, :breakfast)
    toward_prompt = if uses_bottom_edge(crossing) { -1.0 } else { 1.0 }
    for tenths in 0..=720 by 3 {
      scene = Scene(crossing, F64(tenths) / 10.0)
      for streak in Clue.all.map(clue => scene.streak(clue)) {
        expect max(streak.tail.y * toward_prompt, streak.head.y * toward_prompt) < 271.0
      }
    }
  }
}
