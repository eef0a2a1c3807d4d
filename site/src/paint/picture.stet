// Puts a whole frame together.
import ../clues { Clue }
import ../crossing { Crossing, Passage, Place }
import ../scene { Scene }
import ./streaks { paint_clue, paint_name, paint_stray_foam, paint_stray_ripples }
import ./compass_rose { paint_north }
import ./land { paint_headlands, paint_island }
import ./mist { paint_fog_bank, paint_mist }
import ./pen { Pen }
import ./sea { foggy_light, light_on, paint_sea }
import ./sights { paint_sights_above, paint_sights_below }
import ./tub { paint_kite, paint_tub }

// The clues go on last, so that no name, kite or mist can hide any part of one.
pub fn paint_bay(pen: Pen, crossing: Crossing, scene: Scene) {
  claim before paint_clue(_, _, clue) { crossing.clues.has(clue) }
  claim before paint_name(_, _, clue) { crossing.clues.has(clue) }
  claim before paint_stray_foam { crossing.clues.has(:foam) }
  claim before paint_stray_ripples { crossing.clues.has(:ripples) }
  claim before paint_scenery { not paint_clue called }
  claim before paint_name { not paint_clue called }
  claim before paint_kite { not paint_clue called }
  claim before paint_mist { not paint_clue called }
  claim before paint_fog_bank { not paint_clue called }

  // The pen makes no mark outside those layers.
  claim never uses Pen.fill except [paint_scenery, paint_name, paint_clue]
  claim never uses Pen.stroke except [paint_scenery, paint_name, paint_clue]
  claim never uses Pen.write except [paint_scenery, paint_name, paint_clue]

  paint_scenery(pen, crossing, scene)

  // A frozen scene lies under the explanation, which has names of its own.
  if scene.motion != :frozen {
    for clue in crossing.clues.list() {
      pen.faded(opacity_of(clue, scene), () => paint_name(pen, scene, clue))
    }
  }

  // Three clues meet at the stern, where the spray is the widest, and so goes underneath.
  for clue in [Clue.ripples, :foam, :spray, :track, :smoke, :flag] {
    if not crossing.clues.has(clue) { continue }
    pen.faded(opacity_of(clue, scene), () => paint_clue(pen, scene, clue))
  }
}

fn paint_scenery(pen: Pen, crossing: Crossing, scene: Scene) {
  passage = scenery_for(crossing.place)
  light = if crossing.has_fog { foggy_light } else { light_on(passage) }
  paint_sea(pen, light, scene.seconds)
  paint_sights_below(pen, passage, scene.seconds)
  if crossing.has_fog { paint_mist(pen, scene.seconds) }
  if crossing.clues.has(:foam) { paint_stray_foam(pen, scene) }
  if crossing.clues.has(:ripples) { paint_stray_ripples(pen, scene) }
  paint_headlands(pen, scene.seconds)
  paint_island(pen, scene.island(), scene.seconds)
  pen.wash(light.tint)
  if crossing.has_fog { paint_fog_bank(pen) }
  paint_sights_above(pen, passage, scene.seconds)
  paint_north(pen)
  pen.faded(scene.tub_opacity(), () => {
    paint_tub(pen, scene.tub(), scene.heading().angle(), scene.seconds)
    paint_kite(pen, scene)
  })
}

// The passage whose light and sights a place has. The pond has none of its own.
fn scenery_for(place: Place) -> Passage {
  match place {
    :passage(passage) => passage
    :pond => :breakfast
  }
}

// The clues that travel with the tub come and go with it.
fn opacity_of(clue: Clue, scene: Scene) -> F64 {
  if clue.from == :tub or clue.to == :tub { scene.tub_opacity() } else { 1.0 }
}

// Darkens everything but one clue.
pub fn paint_spotlight(pen: Pen, scene: Scene, clue: Clue) {
  claim before paint_name { not paint_clue called }

  pen.wash("rgb(6 20 36 / 0.66)")
  pen.faded(opacity_of(clue, scene), () => {
    paint_name(pen, scene, clue)
    paint_clue(pen, scene, clue)
  })
}
