import ./arrow { Arrow }

// An east-going wind of 12 knots, a tide of 4 to the south, and a tub that's heading north-east.
const day = Conditions {
  wind: Arrow { east: 120 },
  current: Arrow { north: -40 },
  tub: Arrow { east: 50, north: 50 },
}

expect day.reading(:smoke) == Arrow { east: 120 }
expect day.reading(:flag) == Arrow { east: 70, north: -50 }
expect day.reading(:ripples) == Arrow { east: 120, north: 40 }
expect day.reading(:track) == Arrow { east: 50, north: 50 }
expect day.reading(:foam) == Arrow { north: -40 }
expect day.reading(:spray) == Arrow { east: -50, north: -90 }

expect Route.foam_spray_flag.corners(day)
  == [Arrow {}, Arrow { north: -40 }, Arrow { east: 50, north: 50 }, Arrow { east: 120 }]

test "the last clue that touches the air can't be removed" {
  var clues = Clues.all()
  expect clues.remove(:smoke) and clues.remove(:flag)
  expect not clues.remove(:ripples)
  expect clues.has(:ripples) and not clues.has(:flag)
  expect clues.route == :foam_ripples
}

test "removing a clue twice is the same as removing it once" {
  var clues = Clues.all()
  expect clues.remove(:track) and clues.remove(:track)
  expect Clue.all.filter(clue => not clues.has(clue)) == [:track]
}

// This knows nothing of routes. It looks for a day with some wind on which every clue that's left
// shows nothing, and so looks just like a dead calm.
fn could_hide_a_wind(left: [Clue]) -> Bool {
  (still, moving) = (Arrow {}, Arrow { east: 10 })
  [still, moving].any(current => [still, moving].any(tub => {
    windy = Conditions { wind: moving, current, tub }
    left.all(clue => windy.reading(clue).is_zero())
  }))
}

test "a removal is refused just when the clues left could hide a wind" {
  subset = each(0..64)
  var clues = Clues.all()
  for clue in Clue.all {
    if ((subset >> Int(clue)) & 1) == 0 { continue }
    left = Clue.all.filter(other => other != clue and clues.has(other))
    expect clues.remove(clue) == not could_hide_a_wind(left)
  }
}

test "a choice of clues is refused just when it could hide a wind" {
  subset = each(0..64)
  wanted = Clue.all.filter(clue => ((subset >> Int(clue)) & 1) == 1)
  expect Clues.only(wanted)?.list() == if could_hide_a_wind(wanted) { none } else { wanted }
}

test "a shortcut is the sum of the first two legs" (route: Route, conditions: Conditions) {
  expect (route.shortcut() is none) == (route.legs().size < 3)
  clue = route.shortcut() else return
  expect route.corners(conditions)[2] == conditions.reading(clue)
}
