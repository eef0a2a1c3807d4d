import ./arrow { Arrow }
import ./clues { Conditions }
import ./crossing { Crossing, Passage }

fn is_near(a: Vector, b: Vector) -> Bool { (a - b).length() < 0.001 }

// The wind is 10 knots to the east, and the tub makes 5 toward a little east of north.
const day = Scene {
  conditions: Conditions {
    wind: Arrow { east: 100 },
    current: Arrow { north: -40 },
    tub: Arrow { east: 30, north: 40 },
  },
  seconds: 0.0,
}

test "the first arrow grows over its clue before anything else shows" {
  triangle = Triangle { scene: day, route: :track_flag, seconds: 0.9 }
  expect is_near(triangle.leg(0).tail, day.streak(:track).tail)
  expect is_near(triangle.leg(0).head, day.streak(:track).head)
  expect triangle.leg(1).span().length() == 0.0 and triangle.wind().span().length() == 0.0
}

test "the finished triangle is enlarged to fill the compass" {
  triangle = Triangle { scene: day, route: :track_flag, seconds: 9.0 }
  expect is_near(triangle.leg(0).head, Vector { x: 76.5, y: -102.0 })
  expect is_near(triangle.wind().head, Vector { x: 255.0 })
}

test "every crossing's arrows end up head to tail, and the wind closes them" (
  seed: u32,
  passage: Passage,
) {
  crossing = Crossing(seed, passage)
  scene = Scene(crossing, 2.0)
  triangle = Triangle { scene, route: crossing.clues.route, seconds: 9.0 }
  var reached = Vector {}
  for i in 0..crossing.clues.route.legs().size {
    expect is_near(triangle.leg(i).tail, reached)
    reached = triangle.leg(i).head
  }

  expect is_near(triangle.wind().head, reached)
  expect is_near(reached.unit(), scene.span(:smoke).unit())
}
