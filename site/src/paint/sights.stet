// Something to see on each passage. These go round in circles or stay put, so none is a false clue.
import browser
import math { tau }
import ../crossing { Passage }
import ../vector { Vector }
import ./land { lighthouse }
import ./pen { Pen, scatter, xy }
import ./sea { anywhere }

// What's in the water, or under it.
pub fn paint_sights_below(pen: Pen, passage: Passage, seconds: F64) {
  match passage {
    :oil => paint_oil(pen, seconds)
    :deeps => paint_whale(pen, seconds)
    :breakfast | :chimney | :clear => paint_shoals(pen, seconds)
    :gull | :night => return
  }
}

// What's in the air.
pub fn paint_sights_above(pen: Pen, passage: Passage, seconds: F64) {
  match passage {
    :gull => paint_gulls(pen, seconds)
    :night => paint_beam(pen, seconds)
    else => return
  }
}

fn circling(pen: Pen, middle: Vector, radius: F64, angle: F64, draw: fn()) {
  pen.placed(middle + Vector.polar(angle, radius), angle + tau / 4.0, draw)
}

fn paint_shoals(pen: Pen, seconds: F64) {
  for shoal, middle in [xy(0.72, -0.5), xy(-0.74, 0.45)] {
    at = xy(middle.x * pen.corner.x, middle.y * pen.corner.y)
    for i in 0..14 {
      angle = F64(i + shoal) * 2.4 + seconds * (0.3 + 0.2 * scatter(i, 70))
      circling(pen, at, 18.0 + 34.0 * scatter(i, 71), angle, () => {
        pen.oval(Vector {}, 13.0, 4.5, "rgb(6 40 70 / 0.22)")
        pen.polygon([xy(-6.0, 0.0), xy(-11.0, -3.5), xy(-11.0, 3.5)], "rgb(6 40 70 / 0.22)")
      })
    }
  }
}

fn paint_oil(pen: Pen, seconds: F64) {
  for slick in 0..9 {
    at = anywhere(pen, slick, 80)
    for band in 0..6 {
      radius =
        (7.0 + 9.0 * scatter(slick, 82)) * F64(band + 2) + 3.0 * (seconds * 0.6 + F64(slick)).sin()
      pen.ring(at, radius, "hsl({band * 55 + slick * 30} 90% 72% / 0.07)", 15.0)
    }
  }
}

fn paint_whale(pen: Pen, seconds: F64) {
  sway = 5.0 * (seconds * 0.8).sin()
  side = [
    xy(110.0, 0.0), xy(106.0, 14.0), xy(94.0, 26.0), xy(72.0, 34.0), xy(46.0, 36.0), xy(30.0, 56.0),
    xy(6.0, 70.0), xy(18.0, 36.0), xy(-20.0, 29.0), xy(-62.0, 15.0), xy(-92.0, 7.0),
    xy(-104.0, 26.0), xy(-126.0, 40.0), xy(-120.0, 16.0), xy(-112.0, 0.0),
  ]
  outline = side + side.reversed().map(point => xy(point.x, -point.y))
  circling(pen, Vector {}, 250.0, 4.0 + seconds * 0.04, () => {
    pen.polygon(
      outline.map(point => point + xy(0.0, sway * min(point.x, 0.0) / 60.0)),
      "rgb(4 14 50 / 0.2)",
    )
  })
}

fn paint_gulls(pen: Pen, seconds: F64) {
  for i in 0..4 {
    circling(
      pen,
      lighthouse(pen),
      50.0 + 17.0 * F64(i),
      F64(i) * 1.9 + seconds * (0.6 - 0.08 * F64(i)),
      () => {
        span = 17.0 + 3.0 * (seconds * 5.0 + F64(i)).sin()
        for side in [-1.0, 1.0] {
          pen.polygon(
            [xy(3.0, 0.0), xy(5.0, side * 8.0), xy(-5.0, side * span), xy(-2.0, 0.0)],
            "#e6edf2",
          )
        }

        pen.oval(Vector {}, 17.0, 5.0, "white")
        pen.disc(xy(9.0, 0.0), 1.4, "#ffb02e")
      },
    )
  }
}

fn paint_beam(pen: Pen, seconds: F64) {
  glow = pen.context.create_radial_gradient(0, 0, 0, 0, 0, 900)
  glow.add_color_stop(0, "rgb(255 236 170 / 0.42)")
  glow.add_color_stop(1, "rgb(255 236 170 / 0)")
  pen.placed(lighthouse(pen), 0.5 + seconds * 0.3, () => {
    pen.context.fill_style = glow
    pen.context.begin_path()
    for corner in [xy(900.0, -110.0), xy(900.0, 110.0), xy(-900.0, -110.0), xy(-900.0, 110.0)] {
      pen.context.line_to(corner.x, corner.y)
    }

    pen.context.fill()
    pen.disc(Vector {}, 15.0, "rgb(255 236 170 / 0.3)")
    pen.disc(Vector {}, 6.0, "#fff6cf")
  })
}
