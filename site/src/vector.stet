import math { tau }

// A place or a distance in the picture, measured from its middle, with y pointing down.
pub data Vector { x: F64 = 0.0, y: F64 = 0.0 }
pub Vector is vector

// Angles are in radians, clockwise from the right, as a canvas has them.
pub fn Vector.polar(angle: F64, length: F64) -> Vector {
  Vector { x: angle.cos() * length, y: angle.sin() * length }
}

// The angle of a compass bearing, with north at the top.
pub fn angle_of(bearing: F64) -> F64 { bearing.to_radians() - tau / 4.0 }

pub fn Vector.length(self) -> F64 { @x.hypot(@y) }
pub fn Vector.angle(self) -> F64 { @y.atan2(@x) }
pub fn Vector.unit(self) -> Vector { Vector.polar(@angle(), 1.0) }
pub fn Vector.rightward(self) -> Vector { Vector { x: -@y, y: @x } }
pub fn Vector.along(self, direction: Vector) -> F64 { @x * direction.x + @y * direction.y }

pub fn Vector.mixed(self, other: Vector, share: F64) -> Vector { self + (other - self) * share }

// The nearest place that's no farther from the middle than `room`, across or down.
pub fn Vector.within(self, room: Vector) -> Vector {
  Vector { x: max(-room.x, min(@x, room.x)), y: max(-room.y, min(@y, room.y)) }
}

// An arrow that lies at a particular place in the picture.
pub data Streak { tail: Vector, head: Vector }

pub fn Streak.from(tail: Vector, span: Vector) -> Streak { Streak { tail, head: tail + span } }

pub fn Streak.around(middle: Vector, span: Vector) -> Streak {
  Streak.from(middle - span / 2.0, span)
}

pub fn Streak.span(self) -> Vector { @head - @tail }
pub fn Streak.middle(self) -> Vector { @tail.mixed(@head, 0.5) }

// The place that's this share of the way from the tail, and this far to the right of the line.
pub fn Streak.at(self, share: F64, aside: F64 = 0.0) -> Vector {
  @tail.mixed(@head, share) + @span().unit().rightward() * aside
}

// The direction that's square to the streak, and leads away from a place.
pub fn Streak.side_away_from(self, place: Vector) -> Vector {
  right = @span().unit().rightward()
  if (place - @tail).along(right) > 0.0 { right * -1.0 } else { right }
}
