// The compass, and the arrow that the player draws on it.
import browser
import math { tau }
import ../compass { Point }
import ../vector { Streak, Vector, angle_of }
import ../words { guess_color }
import ./pen { Pen, xy }

const half_wedge = tau / 32.0

pub fn direction_of(point: Point) -> Vector { Vector.polar(angle_of(point.bearing()), 1.0) }

// Fills the part of a point's wedge that's between two distances from the middle.
pub fn paint_wedge(pen: Pen, middle: Vector, point: Point, inner: F64, outer: F64, color: Str) {
  angle = angle_of(point.bearing())
  (from, to) = (angle - half_wedge + 0.008, angle + half_wedge - 0.008)
  pen.context.begin_path()
  pen.context.arc(middle.x, middle.y, outer, from, to)
  pen.context.arc(middle.x, middle.y, inner, to, from, counterclockwise: true)
  pen.fill(color)
}

pub fn paint_sketch(pen: Pen, arrow: Streak, point: Point) {
  for other in Point.all {
    paint_wedge(pen, arrow.tail, other, 44.0, 50.0, "rgb(255 255 255 / 0.4)")
  }

  pen.faded(0.25, () => {
    paint_wedge(pen, arrow.tail, point, 0.0, max(arrow.span().length(), 50.0), guess_color)
  })

  pen.arrow(arrow, guess_color, 6.0)
  pen.disc(arrow.tail, 5.5, guess_color)
  pen.tag(point.label, arrow.head, guess_color, outward: arrow.span().unit())
}

pub fn paint_north(pen: Pen) {
  pen.placed(xy(pen.corner.x - 46.0, 62.0 - pen.corner.y), 0.0, () => {
    pen.ring(Vector {}, 17.0, "rgb(255 255 255 / 0.4)", 1.2)
    pen.write("N", xy(0.0, -27.0 - pen.text_size() * 0.7), pen.text_size(), "white")
  })

  for quarter in 0..4 {
    pen.placed(xy(pen.corner.x - 46.0, 62.0 - pen.corner.y), F64(quarter) * tau / 4.0, () => {
      pen.polygon([Vector {}, xy(5.0, -5.0), xy(0.0, -26.0)], "white")
      pen.polygon([Vector {}, xy(-5.0, -5.0), xy(0.0, -26.0)], "rgb(255 255 255 / 0.45)")
    })
  }
}
