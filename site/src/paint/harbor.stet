// The morning after a voyage, when the ducks that were won paddle round the tub.
import browser
import math { tau }
import ../vector { Vector }
import ./land { paint_headlands }
import ./pen { Pen, xy }
import ./sea { light_on, paint_sea }
import ./tub { paint_tub }

pub fn paint_harbor(pen: Pen, ducks: Int, seconds: F64) {
  paint_sea(pen, light_on(:breakfast), seconds)
  paint_headlands(pen, seconds)
  for i in 0..3 {
    share = (seconds / 6.0 + F64(i) / 3.0).floor_mod(1.0)
    pen.faded(
      min(share * 4.0, 1.0 - share) * 0.3,
      () => pen.ring(Vector {}, 70.0 + 130.0 * share, "white", 2.0),
    )
  }

  pen.placed(Vector {}, 0.0, () => {
    pen.context.scale(2.6, 2.6)
    paint_tub(pen, Vector {}, -0.35, seconds)
  })

  for i in 0..ducks {
    angle = tau * F64(i) / F64(ducks) + seconds * 0.12
    radius = 235.0 + 7.0 * (seconds * 1.3 + F64(i) * 2.0).sin()
    pen.placed(Vector.polar(angle, radius), angle + tau / 4.0, () => paint_duck(pen))
  }
}

fn paint_duck(pen: Pen) {
  pen.oval(xy(-3.0, 0.0), 54.0, 40.0, "rgb(255 255 255 / 0.16)")
  pen.polygon([xy(-26.0, 0.0), xy(-12.0, -10.0), xy(-12.0, 10.0)], "#ffd23f")
  pen.oval(Vector {}, 40.0, 30.0, "#ffd23f")
  pen.oval(xy(21.0, 0.0), 14.0, 11.0, "#ff8a3d")
  for side in [-1.0, 1.0] { pen.oval(xy(-6.0, side * 9.0), 18.0, 7.0, "#eeae1c") }
  pen.disc(xy(10.0, 0.0), 10.5, "#ffe47a")
  for side in [-1.0, 1.0] { pen.disc(xy(15.0, side * 5.5), 1.7, "#22303c") }
}
