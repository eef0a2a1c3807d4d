// The explanation's arrows, and how they move. Each clue on the route grows an arrow where it lies,
// which then flies to the head of the one before. Last of all, the wind closes the triangle.
import math { pi }
import ./clues { Route }
import ./scene { Scene, span_of }
import ./vector { Streak, Vector }

// The triangle starts from the middle of a compass, and is enlarged until it reaches this far.
pub const triangle_reach = 255.0

const pause_seconds = 0.3
const growing_seconds = 0.6
const flying_seconds = 0.9
const leg_seconds = growing_seconds + flying_seconds

// Any explanation has finished by now.
pub const finished_seconds = 60.0

// The explanation as it stands this many seconds after it began.
pub data Triangle { scene: Scene, route: Route, seconds: F64 }

pub fn Triangle.corners(self) -> List<Vector> {
  corners = @route.corners(@scene.conditions).map(corner => span_of(corner))
  farthest = corners.map(corner => corner.length()).max() else panic("a route has corners")
  corners.map(corner => corner * (triangle_reach / farthest))
}

pub fn Triangle.finished(self) -> Triangle { Triangle { ..self, seconds: finished_seconds } }

// The corner that's opposite the wind.
pub fn Triangle.elbow(self) -> Vector { @corners()[@route.legs().size - 1] }

// How far through a step it is, from 0 to 1, with a gentle start and end.
fn Triangle.progress(self, start: F64, duration: F64) -> F64 {
  share = ((@seconds - start) / duration).clamp(0.0, 1.0)
  share * share * (3.0 - 2.0 * share)
}

fn start_of(leg: Int) -> F64 { pause_seconds + F64(leg) * leg_seconds }

pub fn Triangle.flight(self, leg: Int) -> F64 {
  @progress(start_of(leg) + growing_seconds, flying_seconds)
}

// A leg that's reversed swings round as it flies.
pub fn Triangle.leg(self, index: Int) -> Streak {
  leg = @route.legs()[index]
  corners = @corners()
  from = @scene.streak(leg.clue)
  to = Streak { tail: corners[index], head: corners[index + 1] }
  flight = @flight(index)

  angle = from.span().angle() + (if leg.is_reversed { pi * flight } else { 0.0 })
  length = from.span().length() * (1.0 - flight) + to.span().length() * flight
  whole = Streak.around(from.at(0.5).mixed(to.at(0.5), flight), Vector.polar(angle, length))
  Streak { tail: whole.tail, head: whole.at(@progress(start_of(index), growing_seconds)) }
}

// Where a route has three legs, the first two grow thin once their sum has taken their place.
pub fn Triangle.retirement(self, leg: Int) -> F64 {
  if leg < 2 and @route.shortcut() is not none { @flight(2) } else { 0.0 }
}

pub fn Triangle.closing(self) -> F64 { @progress(start_of(@route.legs().size), flying_seconds) }

pub fn Triangle.wind(self) -> Streak {
  Streak { tail: Vector {}, head: @corners()[@route.legs().size] * @closing() }
}

// The bay dims at first, so that the clues can be seen getting their arrows, and then it darkens.
pub fn Triangle.darkness(self) -> F64 {
  0.5 * @progress(0.0, 0.5) + 0.38 * @flight(@route.legs().size - 1)
}
