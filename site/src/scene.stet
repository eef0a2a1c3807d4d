// Where everything in the bay is at a given moment. The bay is seen from straight above, so that
// angles are true, and every clue is drawn to one scale, so that they can be added by eye.
import ./arrow { Arrow, tenths_per_knot }
import ./clues { Clue, Conditions }
import ./crossing { Crossing }
import ./vector { Streak, Vector }

// Whatever the canvas's shape, it shows at least this far from the middle in every direction.
pub const reach = 360.0

pub const units_per_knot = 14.0

// A clue is as long as the distance that its velocity covers in this time.
pub const streak_seconds = 7.0

pub const half_tub = 40.0
const run_length = 290.0
const fade_length = 10.0

// These are in radians. The bow is at least 20° off the wind, and the kite has to stay 34° off it.
const kite_lean = 0.6
const kite_swing = 0.3

pub fn span_of(velocity: Arrow) -> Vector {
  Vector { x: F64(velocity.east), y: -F64(velocity.north) } * (units_per_knot / tenths_per_knot)
}

// The bay is held while it's being studied at rest, and frozen under an explanation.
pub type Motion = running | held | frozen

pub data Scene {
  conditions: Conditions,
  seconds: F64,
  has_smoke: Bool = true,
  motion: Motion = :running,
}

pub fn Scene.new(crossing: Crossing, seconds: F64, motion: Motion = :running) -> Scene {
  Scene { conditions: crossing.conditions, seconds, has_smoke: crossing.clues.has(:smoke), motion }
}

pub fn Scene.span(self, clue: Clue) -> Vector { span_of(@conditions.reading(clue)) }

// The tub sails through the middle of the bay, and everything else keeps out of its way. So places
// are given by how far they are along its course, and how far to the side that's away from the
// island. Smoke needs the island upwind, to have room. Without smoke it's always to port, or it
// would give away the wind.
pub fn Scene.place(self, ahead: F64, aside: F64) -> Vector {
  course = @span(:track).unit()
  starboard = course.rightward()
  side = if @has_smoke { @span(:smoke).along(starboard).sign() } else { 1.0 }
  course * ahead + starboard * aside * side
}

// The tub sails the same stretch over and over, so that a player can take their time.
fn Scene.sailed(self) -> F64 {
  (run_length / 3.0 + @span(:track).length() * @seconds / streak_seconds).floor_mod(run_length)
}

// The tub fades out at the end of its run, and back in at the start.
pub fn Scene.tub_opacity(self) -> F64 {
  // A bay that has stopped would never bring the tub's clues back.
  claim @motion == :running or result == 1.0

  if @motion != :running { return 1.0 }
  min(min(@sailed(), run_length - @sailed()) / fade_length, 1.0)
}

pub fn Scene.stern(self) -> Vector { @place(@sailed() - run_length / 2.0, 0.0) }

// The tub points the way that it moves through the water, which isn't the way that it's going.
pub fn Scene.heading(self) -> Vector { @span(:spray).unit() * -1.0 }

pub fn Scene.tub(self) -> Vector { @stern() + @heading() * half_tub }

// How far round its figure of eight the kite has flown, in radians.
pub fn Scene.swoop(self) -> F64 { @seconds * 0.9 }

// The kite flies ahead of the bow. Where that would take it near the wind's own line, it leans the
// other way, so that copying its string pays no better than copying a clue.
pub fn Scene.kite_string(self) -> Streak {
  (heading, wind) = (@heading(), @span(:smoke).unit())
  is_running = heading.along(wind) > 0.5
  lean = if is_running { -kite_lean * wind.along(heading.rightward()).sign() } else { 0.0 }
  angle = heading.angle() + lean + kite_swing * @swoop().sin()
  bow = @tub() + heading * (half_tub - 2.0)
  Streak.from(bow, Vector.polar(angle, 88.0 + 8.0 * (@swoop() * 2.0).sin()))
}

pub fn Scene.island(self) -> Vector { @place(-70.0, -225.0) }

// Where a clue is drawn. The track ends where the flag and the spray begin, so those are already
// head to tail.
pub fn Scene.streak(self, clue: Clue) -> Streak {
  span = @span(clue)
  match clue {
    :smoke => Streak.from(@island(), span)
    :flag | :spray => Streak.from(@stern(), span)
    :track => Streak.from(@stern() - span, span)
    :ripples => Streak.around(@place(112.0, 211.0), span)
    :foam => Streak.around(@place(-160.0, 200.0), span)
  }
}

// Whether a clue ever comes near the bottom of the bay, and nearer than any comes to the top.
pub fn uses_bottom_edge(crossing: Crossing) -> Bool {
  // The tub's clues go farthest just before and just after it starts its stretch again.
  opening = Scene(crossing, 0.0)
  restart = (run_length - opening.sailed()) * streak_seconds / opening.span(:track).length()
  scenes = [-0.001, 0.001].map(offset => Scene(crossing, restart + offset))
  streaks = scenes.flat_map(scene => Clue.all.map(clue => scene.streak(clue)))
  ends = streaks.flat_map(streak => [streak.tail.y, streak.head.y])
  highest = ends.min() else panic("a scene has clues")
  ends.any(y => y > max(245.0, -highest))
}
