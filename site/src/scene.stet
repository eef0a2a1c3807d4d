// Where everything in the bay is at a given moment. The bay is seen from straight above, so that
// angles are true, and every clue is drawn to one scale, so that they can be added by eye.
import ./arrow { Arrow, tenths_per_knot }
import ./clues { Clue, Conditions }
import ./crossing { Crossing }
import ./kite { widest_sway }
import ./vector { Streak, Vector }

// Whatever the canvas's shape, it shows at least this far from the middle in every direction.
pub const reach = 360.0

pub const units_per_knot = 14.0

// A clue is as long as the distance that its velocity covers in this time.
pub const streak_seconds = 7.0

pub const half_tub = 40.0
const run_length = 290.0
const fade_length = 10.0

// The prompt is at least this far above or below the middle.
const prompt_reach = 285.0

// The room that's left round a clue, which is a little over a knot.
const clearance = 15.0

pub fn span_of(velocity: Arrow) -> Vector {
  Vector { x: F64(velocity.east), y: -F64(velocity.north) } * (units_per_knot / tenths_per_knot)
}

// The bay is held while it's being studied at rest, and frozen under an explanation.
pub type Motion = running | held | frozen

pub data Scene {
  conditions: Conditions,
  seconds: F64,
  keeps_island_upwind: Bool = true,
  motion: Motion = :running,
}

pub fn Scene.new(crossing: Crossing, seconds: F64, motion: Motion = :running) -> Scene {
  // A foggy bay is laid out as if its smoke had already gone, so that nothing jumps when it does.
  keeps_island_upwind = crossing.clues.has(:smoke) and not crossing.has_fog
  Scene { conditions: crossing.conditions, seconds, keeps_island_upwind, motion }
}

pub fn Scene.span(self, clue: Clue) -> Vector { span_of(@conditions.reading(clue)) }

// The tub sails through the middle of the bay, and everything else keeps out of its way. So places
// are given by how far they are along its course, and how far to the side that's away from the
// island. Smoke has most room with the island upwind. Without smoke it's always to port, or it
// would give away the wind.
pub fn Scene.place(self, ahead: F64, aside: F64) -> Vector {
  course = @span(:track).unit()
  starboard = course.rightward()
  side = if @keeps_island_upwind { @span(:smoke).along(starboard).sign() } else { 1.0 }
  course * ahead + starboard * aside * side
}

// The tub sails the same stretch over and over, so that a player can take their time.
fn Scene.sailed(self) -> F64 {
  (run_length / 3.0 + @span(:track).length() * @seconds / streak_seconds).floor_mod(run_length)
}

// The tub fades out at the end of its run, and back in at the start.
pub fn Scene.tub_opacity(self) -> F64 {
  // A bay that has stopped would never bring the tub's clues back.
  claim @motion == :running or result == 1.0

  if @motion != :running { return 1.0 }
  min(min(@sailed(), run_length - @sailed()) / fade_length, 1.0)
}

pub fn Scene.stern(self) -> Vector { @place(@sailed() - run_length / 2.0, 0.0) }

// The tub points the way that it moves through the water, which isn't the way that it's going.
pub fn Scene.heading(self) -> Vector { @span(:spray).unit() * -1.0 }

pub fn Scene.tub(self) -> Vector { @stern() + @heading() * half_tub }

// How far round its figure of eight the kite has flown, in radians.
pub fn Scene.swoop(self) -> F64 { @seconds * 0.9 }

pub fn Scene.kite_string(self) -> Streak {
  sway = (F64(widest_sway) * @swoop().sin()).round().to_int_clamped()
  way = span_of(kite.string_of(@conditions, sway)).unit()
  bow = @tub() + @heading() * (half_tub - 2.0)
  Streak.from(bow, way * (88.0 + 8.0 * (@swoop() * 2.0).sin()))
}

pub fn Scene.island(self) -> Vector { @place(-70.0, -225.0) }

// Where a clue is drawn. The track ends where the flag and the spray begin, so those are already
// head to tail.
pub fn Scene.streak(self, clue: Clue) -> Streak {
  span = @span(clue)
  match clue {
    :smoke => Streak.from(@island(), span)
    :flag | :spray => Streak.from(@stern(), span)
    :track => Streak.from(@stern() - span, span)
    :ripples => Streak.around(@place(112.0, 211.0), span)
    :foam => Streak.around(@place(-160.0, 200.0), span)
  }
}

// The ends of all the clues, just before and just after the tub starts its stretch again. That's
// when its own clues go farthest.
fn Scene.farthest_ends(self) -> List<Vector> {
  restart = @seconds + (run_length - @sailed()) * streak_seconds / @span(:track).length()
  scenes = [-0.001, 0.001].map(offset => Scene { ..self, seconds: restart + offset })
  streaks = scenes.flat_map(scene => Clue.all.map(clue => scene.streak(clue)))
  streaks.flat_map(streak => [streak.tail, streak.head])
}

// Whether a clue ever comes near the bottom of the bay, and nearer than any comes to the top.
pub fn uses_bottom_edge(crossing: Crossing) -> Bool {
  ends = Scene(crossing, 0.0).farthest_ends().map(end => end.y)
  highest = ends.min() else panic("a scene has clues")
  ends.any(y => y > max(245.0, -highest))
}

// Whether the clues keep clear of the canvas's edge, the prompt and the tub's lane, all through its
// stretch, both with smoke and without.
pub fn has_room(conditions: Conditions) -> Bool {
  scene = Scene { conditions, seconds: 0.0 }
  ends = scene.farthest_ends()
  smokeless_ends = Scene { ..scene, keeps_island_upwind: false }.farthest_ends()
  fits_canvas = (ends + smokeless_ends).all(end => end.length() < reach - clearance)

  // The prompt shows only on the first crossing, which has smoke, and can go at either edge.
  fits_prompt = [1.0, -1.0].any(way => ends.all(end => end.y * way < prompt_reach - clearance))
  fits_canvas and fits_prompt and scene.is_lane_clear()
}

// The flag and the spray sweep a lane along the tub's course. The smoke is on the island's side of
// it. The foam and the ripples could be on either side, once there's no smoke.
fn Scene.is_lane_clear(self) -> Bool {
  across = @place(0.0, 1.0)
  (flag, spray) = (@span(:flag).along(across), @span(:spray).along(across))
  half_width = max(flag.abs(), spray.abs())
  @streak(:smoke).head.along(across) < min(spray, 0.0) - clearance
    and [@streak(:foam), @streak(:ripples)].all(streak => {
      min(streak.tail.along(across), streak.head.along(across)) > half_width + clearance
    })
}
