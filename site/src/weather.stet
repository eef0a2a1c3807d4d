// Makes up the conditions for a crossing.
import random
import ./arrow { Arrow }
import ./clues { Clue, Conditions }
import ./compass { Point, point_of, points_apart }

// Every clue's speed is in this range, so it's long enough to read and short enough to fit the bay.
pub const fewest_knots = 4.0
pub const most_knots = 14.0

// Conditions in which the wind blows toward the very middle of a point, so that the answer is never
// a close call. Most draws make a poor puzzle, and it takes a few hundred to find a good one.
pub fn conditions_for(answer: Point, edit rng: random.Rng) -> Conditions {
  claim point_of(result.wind) == answer
  claim every clue: Clue {
    point_of(result.reading(clue)) is some(point)
      and (clue == :smoke or points_apart(point, answer) >= 2)
  }

  loop {
    conditions = draw_conditions(answer.bearing(), edit rng)
    if is_good_puzzle(conditions, answer) { return conditions }
  }
}

fn draw_conditions(bearing: F64, edit rng: random.Rng) -> Conditions {
  wind = Arrow.toward(bearing, between(8.0, 12.0, edit rng))
  current = Arrow.toward(between(0.0, 360.0, edit rng), between(4.5, 8.0, edit rng))

  // A kite can pull a tub across the wind, but not into it.
  side = if rng.chance(0.5) { 1.0 } else { -1.0 }
  heading = bearing + side * between(20.0, 88.0, edit rng)
  through_water = Arrow.toward(heading, between(5.0, 8.5, edit rng))
  Conditions { wind, current, tub: current.plus(through_water) }
}

fn between(low: F64, high: F64, edit rng: random.Rng) -> F64 { low + (high - low) * rng.float() }

fn is_good_puzzle(conditions: Conditions, answer: Point) -> Bool {
  smoke = point_of(conditions.reading(:smoke)) else return false
  flag = point_of(conditions.reading(:flag)) else return false
  ripples = point_of(conditions.reading(:ripples)) else return false
  track = point_of(conditions.reading(:track)) else return false
  foam = point_of(conditions.reading(:foam)) else return false
  spray = point_of(conditions.reading(:spray)) else return false

  is_legible = Clue.all.all(clue => fewest_knots <= conditions.reading(clue).knots() <= most_knots)
  only_smoke_tells =
    smoke == answer and [flag, ripples, track, foam, spray].all(point => are_apart(point, answer))

  // The spray streams from the same spot as the flag and the track, and mustn't cover either.
  is_spray_clear = are_apart(spray, flag) and are_apart(spray, track.opposite())
  is_legible and only_smoke_tells and is_spray_clear and flag != ripples
}

fn are_apart(a: Point, b: Point) -> Bool { points_apart(a, b) >= 2 }
