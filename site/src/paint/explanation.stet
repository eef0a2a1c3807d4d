// The triangle of arrows, on a compass that compares the player's call with the answer.
import browser
import ../compass { Point, degrees_per_point, turn_between }
import ../triangle { Triangle }
import ../vector { Streak, Vector, angle_of }
import ../voyage { Outcome }
import ../words { caption_of, guess_color, wind_color }
import ./compass_rose { direction_of, paint_wedge }
import ./names { Name, place_names }
import ./pen { Pen, ink }

const inner_rim = 296.0
const outer_rim = 346.0

pub fn paint_explanation(pen: Pen, triangle: Triangle, outcome: Outcome) {
  pen.faded(triangle.darkness(), () => pen.wash(ink))
  pen.faded(triangle.darkness() * 2.0, () => paint_compass(pen, outcome.guess))
  pen.faded(triangle.closing(), () => paint_answer(pen, outcome))
  paint_arrows(pen, triangle)
  paint_names(pen, triangle)
}

fn paint_compass(pen: Pen, guess: Point) {
  for point in Point.all { paint_point(pen, point, "rgb(30 62 92 / 0.8)", "#b9cddd") }
  paint_wedge(pen, Vector {}, guess, 0.0, inner_rim, "rgb(255 210 63 / 0.14)")
  paint_point(pen, guess, guess_color, ink)
}

fn paint_point(pen: Pen, point: Point, color: Str, text_color: Str) {
  paint_wedge(pen, Vector {}, point, inner_rim, outer_rim, color)

  // The labels follow the rim, and those in the lower half are turned over to be read.
  at = direction_of(point) * ((inner_rim + outer_rim) / 2.0)
  tilt = if at.y > 1.0 { point.opposite() } else { point }
  pen.placed(at, tilt.bearing().to_radians(), () => {
    pen.write(point.label, Vector {}, pen.text_size() * 1.2, text_color)
  })
}

// An arc runs the short way round from the answer to the call.
fn paint_answer(pen: Pen, outcome: Outcome) {
  turn = turn_between(outcome.answer, outcome.guess)
  if turn == 0 { return }

  paint_point(pen, outcome.answer, wind_color, ink)
  from = angle_of(outcome.answer.bearing())
  to = from + (F64(turn) * degrees_per_point).to_radians()
  radius = inner_rim - 13.0
  pen.context.begin_path()
  pen.context.arc(0, 0, radius, from, to, counterclockwise: turn < 0)
  pen.stroke(guess_color, 2.5)
  for steps in min(turn, 0)..=max(turn, 0) {
    pen.disc(direction_of(outcome.answer.turned(steps)) * radius, 4.5, guess_color)
  }
}

fn paint_arrows(pen: Pen, triangle: Triangle) {
  pen.faded(triangle.closing(), () => {
    pen.polygon([Vector {}, triangle.elbow(), triangle.wind().head], "rgb(255 255 255 / 0.1)")
  })

  if triangle.route.shortcut() is some(clue) {
    pen.context.set_line_dash([1.0, 10.0])
    pen.faded(triangle.flight(1), () => {
      pen.line([Vector {}, triangle.elbow()], caption_of(clue).color, 5.0)
    })

    pen.context.set_line_dash(List<F64>())
  }

  for i, leg in triangle.route.legs() {
    pen.arrow(triangle.leg(i), caption_of(leg.clue).color, 6.0 - 2.5 * triangle.retirement(i))
  }

  pen.arrow(triangle.wind(), wind_color, 9.0)
}

// Every arrow has a name, which fades in as the arrow arrives, and then stays.
fn names_of(triangle: Triangle) -> List<Name> {
  finished = triangle.finished()
  var names = List<Name>()
  for i, leg in triangle.route.legs() {
    arrow = finished.leg(i)
    names.push(Name {
      text: words.name_of(leg),
      color: caption_of(leg.clue).color,
      arrow,
      shift: triangle.leg(i).middle() - arrow.middle(),
      opacity: triangle.flight(i),
    })
  }

  if triangle.route.shortcut() is some(clue) {
    names.push(Name {
      text: if clue == :foam { "Current" } else { "Course" },
      color: caption_of(clue).color,
      arrow: Streak { tail: Vector {}, head: triangle.elbow() },
      opacity: triangle.retirement(0),
    })
  }

  wind = finished.wind()
  shift = triangle.wind().middle() - wind.middle()
  names
    + [Name { text: "Wind", color: wind_color, arrow: wind, shift, opacity: triangle.closing() }]
}

fn paint_names(pen: Pen, triangle: Triangle) {
  names = place_names(pen, names_of(triangle), inner_rim)

  // Among five arrows, a name may have to stand on the far side of another, so each gets a leader.
  // Among fewer, only a name that has strayed does.
  is_crowded = triangle.route.shortcut() is not none
  pen.faded(0.6 * triangle.closing(), () => {
    for placed in names {
      if is_crowded or placed.has_strayed { placed.paint_leader(pen, placed.name.color, pen.pixel) }
    }
  })

  for placed in names {
    name = placed.name
    pen.faded(name.opacity, () => pen.tag(name.text, placed.middle, name.color))
  }
}
