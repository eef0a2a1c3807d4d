import ./chain { Chain }
import ./clues { Clues, Conditions }
import ./crossing { Crossing, Passage }
import ./helpers { distance_to, every_chain }
import ./laying
import ./numbering { PuzzleNumber }
import ./scene { Scene }
import ./triangle { Triangle }
import ./voyage { Seed }
import ./words

// A crossing's labels, in text of this size, whose letters are this much of that wide.
fn labels_of(crossing: Crossing, size: F64, letter: F64) -> List<Label> {
  route = crossing.clues.route
  triangle = Triangle { scene: Scene(crossing, 0.0), route, seconds: 0.0 }.finished()
  var named =
    List.filled_by(route.legs().size, i => (triangle.leg(i), words.name_of(route.legs()[i])))
  if route.shortcut() is not none {
    named.push((Streak.from(Vector {}, triangle.elbow()), "Current"))
  }

  named.push((triangle.wind(), "Wind"))
  named.map(((arrow, name)) => label_for(arrow, name, size, letter))
}

fn label_for(arrow: Streak, name: Str, size: F64, letter: F64) -> Label {
  Label { arrow, half: Vector { x: F64(name.size) * letter / 2.0 + 0.65, y: 0.82 } * size }
}

fn is_inside(spot: Vector, middle: Vector, half: Vector) -> Bool {
  (spot.x - middle.x).abs() < half.x and (spot.y - middle.y).abs() < half.y
}

// The text's size and the canvas's corner, in windows from a laptop's down to the smallest.
table Screen | size: F64 | right: F64 {
  laptop     | 13.0      | 417.0
  phone      | 20.3      | 360.0
  narrow     | 24.9      | 360.0
  zoomed     | 33.0      | 360.0
  smallest   | 59.0      | 857.0
}

test "in any window and font, every name is on the canvas, and none covers another" (
  seed: Seed,
  passage: Passage,
  screen: Screen,
  is_wide: Bool,
) {
  labels = labels_of(Crossing(seed, passage), screen.size, if is_wide { 0.7 } else { 0.5 })
  expect_clear(labels, screen, 296.0)
}

test "the smoke's name and the wind's keep apart on the canvas, though they share an arrow" (
  number: PuzzleNumber,
  screen: Screen,
) {
  clues = Clues.only([:smoke]) else panic("the smoke is enough")
  expect_clear(labels_of(Crossing.at_pond(number, clues), screen.size, 0.7), screen, 296.0)
}

test "in any window and font, every name of every chain is on the canvas, and none covers another" {
  set_time_limit(120s)
  (screen, letter) = (Screen.all[each(0..5)], each(0.5, 0.7))
  day = Crossing.at_pond(12 + Int(screen), Clues.all()).conditions
  for chain in every_chain() {
    expect_clear(chain_labels(chain, day, screen, letter), screen, 360.0)
  }
}

test "on round 67,455, a chain's long names leave no place beside its arrows, and still keep apart" {
  day = Crossing.at_pond(67_455, Clues.all()).conditions
  for chain in every_chain() {
    expect_clear(chain_labels(chain, day, :smallest, 0.7), :smallest, 360.0)
  }
}

fn chain_labels(chain: Chain, day: Conditions, screen: Screen, letter: F64) -> List<Label> {
  arrows = laying.arrows_of(chain, day)
  List.filled_by(
    arrows.size,
    i => label_for(arrows[i], words.name_of(chain.legs[i]), screen.size, letter),
  )
}

fn expect_clear(labels: [Label], screen: Screen, rim: F64) {
  corner = Vector { x: screen.right, y: 360.0 }
  places = places_for(labels, corner, rim)
  for i, label in labels {
    expect is_inside(places[i], Vector {}, corner - label.half + Vector { x: 0.01, y: 0.01 })
    for j in 0..i {
      expect not is_inside(places[i], places[j], label.half + labels[j].half)
    }

    leader = label.leader(places[i])
    expect is_inside(leader.tail, places[i], label.half * 1.01)
    expect distance_to(label.arrow, leader.head) < 0.01
  }
}

// This is wanted and not promised. On a phone, about one crossing in 20,000 has no such places.
test "on a laptop or a phone, the names keep off the arrows, and each has a leader to its own" {
  (seed, passage) = (each(1..=100), Passage.all[each(0..7)])
  labels = labels_of(Crossing(seed, passage), each(Screen.laptop, :phone).size, 0.62)
  places = places_for(labels, Vector { x: 360.0, y: 360.0 }, 296.0)
  spots = labels.flat_map(label => List.filled_by(41, i => label.arrow.at(F64(i) / 40.0)))
  for i, label in labels {
    expect not spots.any(spot => is_inside(spot, places[i], label.half))
    leader = label.leader(places[i])
    expect is_inside(leader.tail, places[i], label.half * 1.01)
    expect distance_to(label.arrow, leader.head) < 0.01
  }
}
