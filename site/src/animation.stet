// The two clocks that the picture moves by.
import ./drawing
import ./game
import ./scene { Motion, Scene }
import ./triangle { Triangle, finished_seconds }

// The bay's clock stops while an answer is explained, and the explanation's clock runs.
var bay_seconds = 0.0
var explanation_seconds = 0.0
var is_still = false

// The bay waits during a drag, so that an arrow can be laid over clues that would otherwise move.
live motion: Motion = match game.phase {
  :explaining => :frozen
  else => if @is_still or drawing.sketch.is_dragging() { :held } else { :running }
}

// An explanation begins from the bay as it stood.
pub fn begin_stage() {
  if game.phase == :explaining { replay() } else { @bay_seconds = 0.0 }
}

pub fn replay() { @explanation_seconds = 0.0 }

// For someone who'd rather not see things move, the bay stands still and the triangle is finished.
pub fn pass_time(seconds: F64, prefers_stillness: Bool) {
  @is_still = prefers_stillness
  match @motion {
    :running => @bay_seconds += seconds
    :held => {}
    :frozen => @explanation_seconds = if @is_still {
      finished_seconds
    } else {
      @explanation_seconds + seconds
    }
  }
}

pub fn current_scene() -> Scene { Scene(game.crossing, @bay_seconds, motion: @motion) }

pub fn current_triangle() -> Triangle {
  Triangle {
    scene: current_scene(),
    route: game.crossing.clues.route,
    seconds: @explanation_seconds,
  }
}
