// The rules work in whole numbers, so that arrows add up exactly and claims about them can be
// proved. An arrow that stands for a velocity counts in tenths of a knot.
pub data Arrow { east: Int = 0, north: Int = 0 }

pub const tenths_per_knot = 10.0

pub fn Arrow.is_zero(self) -> Bool { @east == 0 and @north == 0 }

// The claims about clues and routes are written with these two, so they have claims of their own.
pub fn Arrow.plus(self, other: Arrow) -> Arrow {
  claim result.east == @east + other.east and result.north == @north + other.north

  Arrow { east: @east + other.east, north: @north + other.north }
}

pub fn Arrow.minus(self, other: Arrow) -> Arrow {
  claim result.east + other.east == @east and result.north + other.north == @north

  Arrow { east: @east - other.east, north: @north - other.north }
}

// This is positive just when the two are less than a right angle apart.
pub fn Arrow.along(self, other: Arrow) -> Int { @east * other.east + @north * other.north }

// The shorter turn to the other's direction, in degrees clockwise.
pub fn Arrow.degrees_to(self, other: Arrow) -> F64 {
  F64(@north * other.east - @east * other.north).atan2(F64(@along(other))).to_degrees()
}

pub fn Arrow.knots(self) -> F64 { F64(@east).hypot(F64(@north)) / tenths_per_knot }

// The bearing to the nearest degree, from 0 to 359.
pub fn Arrow.degrees(self) -> Int {
  F64(@east).atan2(F64(@north)).to_degrees().round().to_int_clamped().floor_mod(360)
}

// The velocity that has this speed, on a bearing in degrees clockwise from north.
pub fn Arrow.toward(bearing: F64, knots: F64) -> Arrow {
  length = knots * tenths_per_knot
  Arrow {
    east: (length * bearing.to_radians().sin()).round().to_int_clamped(),
    north: (length * bearing.to_radians().cos()).round().to_int_clamped(),
  }
}

expect Arrow.toward(90.0, 12.0) == Arrow { east: 120 }
expect Arrow.toward(210.0, 10.0) == Arrow { east: -50, north: -87 }
expect Arrow { east: -30, north: 40 }.knots() == 5.0
expect Arrow { east: -30, north: 40 }.degrees() == 323
expect Arrow { east: -1, north: 140 }.degrees() == 0
expect Arrow { east: 30, north: 40 }.along(Arrow { east: -4, north: 3 }) == 0
expect Arrow { north: 40 }.degrees_to(Arrow { east: -10, north: -10 }).round() == -135.0
