// Puts a whole frame together.
import ../clues { Clue }
import ../crossing { Crossing }
import ../scene { Scene }
import ./streaks { paint_clue, paint_name, paint_stray_foam, paint_stray_ripples }
import ./compass_rose { paint_north }
import ./land { paint_headlands, paint_island }
import ./pen { Pen }
import ./sea { light_on, paint_sea }
import ./sights { paint_sights_above, paint_sights_below }
import ./tub { paint_kite, paint_tub }

pub fn paint_bay(pen: Pen, crossing: Crossing, scene: Scene) {
  light = light_on(crossing.passage)
  paint_sea(pen, light, scene.seconds)
  paint_sights_below(pen, crossing.passage, scene.seconds)
  if crossing.clues.has(:foam) { paint_stray_foam(pen, scene) }
  if crossing.clues.has(:ripples) { paint_stray_ripples(pen, scene) }
  paint_headlands(pen, scene.seconds)
  paint_island(pen, scene.island(), scene.seconds)
  pen.wash(light.tint)
  paint_sights_above(pen, crossing.passage, scene.seconds)
  paint_north(pen)

  paint_clues(pen, crossing, scene, [:ripples, :foam, :track, :spray])
  pen.faded(scene.tub_opacity(), () => {
    paint_tub(pen, scene.tub(), scene.heading().angle(), scene.seconds)
    paint_kite(pen, scene)
  })

  paint_clues(pen, crossing, scene, [:smoke, :flag])

  // A frozen scene lies under the explanation, which has names of its own.
  if scene.is_frozen { return }
  for clue in Clue.all.filter(clue => crossing.clues.has(clue)) {
    pen.faded(opacity_of(clue, scene), () => paint_name(pen, scene, clue))
  }
}

fn paint_clues(pen: Pen, crossing: Crossing, scene: Scene, layer: [Clue]) {
  for clue in layer.filter(clue => crossing.clues.has(clue)) {
    pen.faded(opacity_of(clue, scene), () => paint_clue(pen, scene, clue))
  }
}

// The clues that travel with the tub come and go with it.
fn opacity_of(clue: Clue, scene: Scene) -> F64 {
  if clue.from == :tub or clue.to == :tub { scene.tub_opacity() } else { 1.0 }
}

// Darkens everything but one clue.
pub fn paint_spotlight(pen: Pen, scene: Scene, clue: Clue) {
  pen.wash("rgb(6 20 36 / 0.66)")
  pen.faded(opacity_of(clue, scene), () => {
    paint_clue(pen, scene, clue)
    paint_name(pen, scene, clue)
  })
}
