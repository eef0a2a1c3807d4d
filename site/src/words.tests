// Adds up the clues from their words alone, as someone who can't see the picture has to.
import ./voyage { Seed }
import ./weather { fewest_knots, most_knots }

// The velocity that a phrase such as "7.2 knots toward east (85°)" gives, a hundred times over so
// that rounding adds no error of its own.
fn heard(phrase: Str) -> Arrow {
  parts = phrase.words().list()
  knots = parts[0].to_float() else panic("there's no speed")
  bearing = parts[4].strip_prefix("(")?.strip_suffix("°)")?.to_float() else panic("no bearing")
  Arrow.toward(bearing, knots * 100.0)
}

fn heard_in(description: Str, clue: Clue) -> Arrow {
  rest = description.cut_text("{caption_of(clue).name}: ").1 else panic("it isn't described")
  heard("{rest} ".cut_text(". ").0)
}

test "on voyage 1's second crossing, the track and the flag as described add up to the wind" {
  crossing = Crossing(1, :chimney)
  description = describe(crossing)
  sum = heard_in(description, :track).plus(heard_in(description, :flag))
  expect point_of(sum) == crossing.answer()
}

test "the clues as described add up to the wind, by every route that's in sight" (
  seed: Seed,
  passage: Passage,
) {
  crossing = Crossing(seed, passage)
  description = describe(crossing)
  for route in Route.all.filter(way => way.legs().all(leg => crossing.clues.has(leg.clue))) {
    var sum = Arrow {}
    for leg in route.legs() {
      arrow = heard_in(description, leg.clue)
      sum = if leg.is_reversed { sum.minus(arrow) } else { sum.plus(arrow) }
    }

    expect point_of(sum) == crossing.answer()
  }
}

// A route has at most three legs, and the lightest wind is 5 knots. It would take an error of
// nine tenths of a knot to push that out of its point.
test "any velocity in words is within a fifth of a knot of the real one" (
  tenths_of_a_degree: u16,
  share: u8,
) {
  knots = fewest_knots + (most_knots - fewest_knots) * F64(share) / 255.0
  velocity = Arrow.toward(F64(tenths_of_a_degree) / 10.0, knots)
  exact = Arrow { east: velocity.east * 100, north: velocity.north * 100 }
  expect heard(speed_and_way(velocity)).minus(exact).knots() / 100.0 < 0.2
}
