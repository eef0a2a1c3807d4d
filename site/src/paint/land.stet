// The shores of the bay, and the island with the cottage.
import math { tau }
import ../scene { reach }
import ../vector { Vector }
import ./pen { Pen, scatter, xy }

const shadow = "rgb(10 40 40 / 0.25)"

// A roughly round piece of land. `salt` decides its outline, and where its trees grow.
data Isle { middle: Vector, radius: F64, salt: Int }

// The headlands fill the canvas's corners, and stay clear of the water that the puzzle uses.
fn headlands(pen: Pen) -> List<Isle> {
  radius = min(pen.corner.length() - reach - 25.0, 250.0)
  [
    Isle { middle: pen.corner * -1.0, radius, salt: 1 },
    Isle { middle: pen.corner, radius: radius * 0.9, salt: 2 },
    Isle { middle: xy(-pen.corner.x, pen.corner.y), radius: radius * 0.55, salt: 3 },
  ]
}

pub fn lighthouse(pen: Pen) -> Vector {
  isle = headlands(pen)[0]
  isle.middle + Vector.polar(tau / 8.0, isle.radius_at(tau / 8.0) - 42.0) - xy(0.0, 36.0)
}

pub fn paint_headlands(pen: Pen, seconds: F64) {
  for isle in headlands(pen) {
    paint_isle(pen, isle, seconds)
    trees = (isle.radius * isle.radius / 420.0).to_int_clamped()
    paint_trees(pen, isle, trees, 0.0, isle.radius - 55.0)
  }

  paint_lighthouse(pen, lighthouse(pen))
}

pub fn paint_island(pen: Pen, chimney: Vector, seconds: F64) {
  island = Isle { middle: chimney + xy(-6.0, 4.0), radius: 66.0, salt: 4 }
  paint_isle(pen, island, seconds)
  paint_trees(pen, island, 6, 38.0, 44.0)
  paint_cottage(pen, chimney)
}

fn Isle.radius_at(self, angle: F64) -> F64 {
  phase = F64(@salt)
  bumps = 0.06 * (3.0 * angle + phase).sin() + 0.04 * (5.0 * angle + 2.0 * phase).sin()
  @radius * (1.0 + bumps) + @radius * @radius / 9000.0 * (13.0 * angle + phase).sin()
}

fn Isle.outline(self, margin: F64) -> List<Vector> {
  List.filled_by(121, i => {
    angle = tau * F64(i) / 120.0
    @middle + Vector.polar(angle, @radius_at(angle) + margin)
  })
}

fn paint_isle(pen: Pen, isle: Isle, seconds: F64) {
  pen.polygon(isle.outline(34.0), "rgb(130 235 220 / 0.12)")
  pen.polygon(isle.outline(16.0), "rgb(150 240 220 / 0.24)")
  pen.polygon(isle.outline(4.0 + 1.5 * (seconds + F64(isle.salt)).sin()), "rgb(255 255 255 / 0.55)")
  pen.polygon(isle.outline(0.0), "#f0dca4")
  pen.polygon(isle.outline(-13.0), "#6aa862")
  pen.polygon(isle.outline(-17.0), "#82bd6c")
}

// The trees grow between two distances from the isle's middle.
fn paint_trees(pen: Pen, isle: Isle, count: Int, nearest: F64, farthest: F64) {
  for i in 0..count {
    distance = nearest + (farthest - nearest) * scatter(i, isle.salt).sqrt()

    // Turning by the golden angle spreads them evenly.
    at = isle.middle + Vector.polar(F64(i) * 2.39996, distance)
    size = 7.0 + isle.radius / 25.0 * scatter(i, isle.salt + 10)
    pen.disc(at + xy(3.0, 4.0), size, shadow)
    pen.disc(at, size, "#37795a")
    pen.disc(at - xy(size, size) * 0.2, size * 0.65, "#4e9863")
  }
}

fn paint_cottage(pen: Pen, chimney: Vector) {
  pen.placed(chimney, 0.0, () => {
    pen.slab(xy(-6.0, 9.0), 42.0, 30.0, 3.0, shadow)
    pen.slab(xy(-10.0, 4.0), 42.0, 30.0, 3.0, "#b04c3a")
    pen.slab(xy(-10.0, -3.5), 42.0, 15.0, 3.0, "#d9694c")
    pen.slab(xy(0.0, 0.0), 11.0, 11.0, 2.0, "#eadfce")
    pen.slab(xy(0.0, 0.0), 6.0, 6.0, 1.0, "#33282a")
  })
}

// Like one on an old chart, the lighthouse is seen from the side. `lamp` is its top.
fn paint_lighthouse(pen: Pen, lamp: Vector) {
  pen.placed(lamp, 0.0, () => {
    pen.oval(xy(6.0, 46.0), 38.0, 13.0, shadow)
    for i in 0..4 {
      (top, width) = (6.0 + 10.0 * F64(i), 7.0 + F64(i))
      band = [
        xy(-width, top),
        xy(width, top),
        xy(width + 1.0, top + 10.5),
        xy(-width - 1.0, top + 10.5),
      ]
      pen.polygon(band, if i % 2 == 0 { "#fffaf0" } else { "#d9493c" })
    }

    pen.slab(Vector {}, 11.0, 11.0, 1.0, "#ffe9a0")
    pen.slab(xy(0.0, 6.0), 20.0, 3.5, 1.0, "#3a3f4a")
    pen.polygon([xy(-9.0, -4.5), xy(0.0, -13.0), xy(9.0, -4.5)], "#3a3f4a")
  })
}
