// Makes up the conditions for a crossing.
import random
import ./arrow { Arrow }
import ./clues { Clue, Conditions }
import ./compass { Point, degrees_per_point, point_of, points_apart }
import ./kite { Sway }
import ./scene { has_room }

// Every clue's speed is in this range, so it's long enough to read and short enough to fit the bay.
pub const fewest_knots = 4.0
pub const most_knots = 14.0

// Conditions in which the wind blows toward the very middle of a point, so that the answer is never
// a close call. Most draws make a poor puzzle, and it takes about a hundred to find a good one.
pub fn conditions_for(answer: Point, edit rng: random.Rng) -> Conditions {
  claim point_of(result.wind) == answer
  claim every clue: Clue {
    point_of(result.reading(clue)) is some(point)
      and (clue == :smoke or points_apart(point, answer) >= 2)
  }

  claim every sway: Sway { kite.is_towing(result, sway) }
  claim has_room(result)

  // Few good puzzles have the track more than two points off the wind, so that's settled first.
  track_points = [2, 2, 2, 3, 3, 4][rng.below(6)]
  loop {
    conditions = draw_conditions(answer.bearing(), track_points, edit rng)
    if is_good_puzzle(conditions, answer) and kite.can_fly(conditions) and has_room(conditions) {
      return conditions
    }
  }
}

// The track and the current are on one side of the wind, which leaves the other for the kite.
fn draw_conditions(bearing: F64, track_points: Int, edit rng: random.Rng) -> Conditions {
  side = if rng.chance(0.5) { 1.0 } else { -1.0 }
  track_angle = (F64(track_points) + between(-0.5, 0.5, edit rng)) * degrees_per_point
  current_angle = between(1.5, 5.5, edit rng) * degrees_per_point
  Conditions {
    wind: Arrow.toward(bearing, between(5.0, 12.0, edit rng)),
    current: Arrow.toward(bearing + side * current_angle, any_speed(edit rng)),
    tub: Arrow.toward(bearing + side * track_angle, any_speed(edit rng)),
  }
}

fn any_speed(edit rng: random.Rng) -> F64 { between(fewest_knots, most_knots, edit rng) }

fn between(low: F64, high: F64, edit rng: random.Rng) -> F64 { low + (high - low) * rng.float() }

fn is_good_puzzle(conditions: Conditions, answer: Point) -> Bool {
  smoke = point_of(conditions.reading(:smoke)) else return false
  flag = point_of(conditions.reading(:flag)) else return false
  ripples = point_of(conditions.reading(:ripples)) else return false
  track = point_of(conditions.reading(:track)) else return false
  foam = point_of(conditions.reading(:foam)) else return false
  spray = point_of(conditions.reading(:spray)) else return false

  is_legible = Clue.all.all(clue => fewest_knots <= conditions.reading(clue).knots() <= most_knots)
  only_smoke_tells =
    smoke == answer and [flag, ripples, track, foam, spray].all(point => are_apart(point, answer))

  // The flag, the spray and the track fan out from the stern, and the track mustn't cross the tub.
  trail = track.opposite()
  is_stern_clear = are_apart(spray, flag)
    and are_apart(spray, trail)
    and are_apart(flag, trail)
    and are_apart(spray, track)

  // The ripples mustn't repeat the flag, or lie back along the spray in an explanation.
  are_ripples_distinct = [conditions.reading(:flag), conditions.bow()].all(other => {
    conditions.reading(:ripples).degrees_to(other).abs() > 8.0
  })

  is_legible and only_smoke_tells and is_stern_clear and are_ripples_distinct
}

fn are_apart(a: Point, b: Point) -> Bool { points_apart(a, b) >= 2 }
