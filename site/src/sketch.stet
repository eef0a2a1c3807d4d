// The arrow that the player draws.
import ./arrow { Arrow }
import ./compass { Point, point_of }
import ./vector { Streak, Vector, angle_of }

// A drag that's shorter than this is taken for a slip of the hand.
const shortest_arrow = 18.0

// The length of an arrow that's made with the keys or the buttons.
const usual_length = 140.0

data Drag { pointer: Int, streak: Streak }

// A drag replaces the arrow only when it ends, so one that's interrupted loses nothing.
pub type Sketch { kept: Streak? = none, drag: Drag? = none }

pub fn Sketch.new() -> Sketch { Sketch {} }

pub fn Sketch.arrow(self) -> Streak? {
  if @drag is some(drag) and drag.streak.span().length() >= shortest_arrow { return drag.streak }
  @kept
}

// The sketch as it would be if any drag were interrupted.
pub fn Sketch.at_rest(self) -> Sketch { Sketch { kept: @kept } }

pub fn Sketch.is_dragging(self) -> Bool { @drag is not none }

// The compass point that the arrow is assigned to.
pub fn Sketch.point(self) -> Point? {
  // Rounding a long copy of the arrow to whole numbers leaves its direction as it was.
  span = (try @arrow()).span().unit() * 1_000_000.0
  point_of(Arrow { east: span.x.to_int_clamped(), north: (-span.y).to_int_clamped() })
}

// A second finger is ignored while the first is down.
spec fn Sketch.is_held_by_another(self, pointer: Int) -> Bool {
  @drag is some(drag) and drag.pointer != pointer
}

pub fn Sketch.press(edit self, pointer: Int, at: Vector) {
  claim if (old self).is_held_by_another(pointer) { identical(self, old self) }

  if @drag is some(drag) and drag.pointer != pointer { return }
  @drag = Drag { pointer, streak: Streak { tail: at, head: at } }
}

pub fn Sketch.move(edit self, pointer: Int, to: Vector) {
  claim if (old self).is_held_by_another(pointer) { identical(self, old self) }

  if edit @drag is some(drag) and drag.pointer == pointer { drag.streak.head = to }
}

pub fn Sketch.release(edit self, pointer: Int) {
  claim if (old self).is_held_by_another(pointer) { identical(self, old self) }

  if @drag?.pointer == pointer { self = Sketch { kept: @arrow() } }
}

pub fn Sketch.cancel(edit self, pointer: Int) {
  claim if (old self).is_held_by_another(pointer) { identical(self, old self) }

  if @drag?.pointer == pointer { @drag = none }
}

// Swings the arrow about its tail, to the middle of another point. The first turn makes an arrow
// that points north.
pub fn Sketch.turn(edit self, steps: Int) {
  point = @point()?.turned(steps) else Point.n
  tail = @arrow()?.tail else Vector {}
  length = @arrow()?.span().length() else usual_length
  self = Sketch { kept: Streak.from(tail, Vector.polar(angle_of(point.bearing()), length)) }
}
