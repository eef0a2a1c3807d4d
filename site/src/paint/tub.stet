// The bathtub, its passenger and its kite.
import ../scene { Scene, half_tub }
import ../vector { Vector }
import ./pen { Pen, scatter, xy }

const shadow = "rgb(4 24 48 / 0.28)"
const skin = "#eeb48c"
const brass = "#d9a441"

pub fn paint_tub(pen: Pen, at: Vector, heading: F64, seconds: F64) {
  angle = heading + 0.03 * (seconds * 1.7).sin()
  length = half_tub * 2.0
  pen.placed(at + xy(3.0, 5.0), angle, () => pen.slab(Vector {}, length, 46.0, 22.0, shadow))
  pen.placed(at, angle, () => {
    for foot in [xy(-24.0, -22.0), xy(-24.0, 22.0), xy(24.0, -22.0), xy(24.0, 22.0)] {
      pen.disc(foot, 5.0, brass)
    }

    pen.slab(Vector {}, length, 46.0, 21.0, "#fffdf6")
    pen.slab(Vector {}, length - 10.0, 36.0, 17.0, "#c9d8dc")
    pen.slab(xy(0.5, 0.0), length - 14.0, 32.0, 15.0, "#8fdbe8")
    paint_passenger(pen, seconds)
    paint_taps(pen)
  })
}

fn paint_passenger(pen: Pen, seconds: F64) {
  for side in [-1.0, 1.0] {
    pen.oval(xy(7.0, side * 7.0), 18.0, 9.0, skin)
    pen.oval(xy(23.0 + (seconds * 3.0 + side).sin(), side * 7.0), 6.0, 7.0, skin)
    pen.line([xy(-20.0, side * 10.0), xy(-12.0, side * 20.0), xy(2.0, side * 20.0)], skin, 6.0)
  }

  pen.oval(xy(-20.0, 0.0), 15.0, 28.0, skin)
  for i in 0..11 {
    pen.disc(
      xy(-11.0 + 10.0 * scatter(i, 20), F64(i) * 2.4 - 12.0),
      3.0 + 2.0 * scatter(i, 21),
      "white",
    )
  }

  // From above, a passenger is mostly a nose and a spotted shower cap.
  pen.disc(xy(-11.0, 0.0), 3.0, "#e39a74")
  pen.disc(xy(-21.0, 0.0), 10.0, "#7d5bc7")
  for i in 0..5 {
    pen.disc(xy(-21.0, 0.0) + Vector.polar(F64(i) * 1.257, 5.8), 1.6, "white")
  }
}

fn paint_taps(pen: Pen) {
  pen.line([xy(37.0, 0.0), xy(29.0, 0.0)], brass, 4.5)
  for (side, color) in [(-1.0, "#e2574c"), (1.0, "#3f86d8")] {
    pen.disc(xy(35.0, side * 8.0), 4.0, brass)
    pen.disc(xy(35.0, side * 8.0), 1.8, color)
  }
}

pub fn paint_kite(pen: Pen, scene: Scene) {
  string = scene.kite_string()
  angle = string.span().angle() + 0.4 * (scene.swoop() * 2.0).sin()

  pen.line([string.tail, string.head], "rgb(255 255 255 / 0.8)", 1.2)
  (nose, left, tail, right) = (xy(24.0, 0.0), xy(6.0, -22.0), xy(-24.0, 0.0), xy(6.0, 22.0))
  pen.placed(string.head + xy(16.0, 24.0), angle, () => {
    pen.polygon([nose, left, tail, right], "rgb(4 24 48 / 0.16)")
  })

  // The foam and the ripples can pass over the kite, and wouldn't show against a pale one.
  pen.placed(string.head, angle, () => {
    pen.polygon([nose, left, tail, right], "#c2306b")
    pen.polygon([nose, left, xy(6.0, 0.0)], "#7d5bc7")
    pen.polygon([tail, right, xy(6.0, 0.0)], "#7d5bc7")
  })
}
