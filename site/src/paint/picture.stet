// Puts a whole frame together.
import ../crossing { Crossing }
import ../scene { Scene }
import ./land { paint_land }
import ./pen { Pen }
import ./sea { light_on, paint_sea }
import ./tub { paint_kite, paint_tub }

pub fn paint_bay(pen: Pen, crossing: Crossing, scene: Scene) {
  light = light_on(crossing.passage)
  paint_sea(pen, light, scene.seconds)
  paint_land(pen, scene.island(), scene.seconds)
  pen.wash(light.tint)
  pen.faded(scene.tub_opacity(), () => {
    paint_tub(pen, scene.tub(), scene.heading().angle(), scene.seconds)
    paint_kite(pen, scene)
  })
}
