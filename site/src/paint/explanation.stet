// The triangle of arrows, on a compass that compares the player's call with the answer.
import browser
import ../compass { Point, degrees_per_point, turn_between }
import ../labels { Label, places_for }
import ../triangle { Triangle }
import ../vector { Streak, Vector, angle_of }
import ../voyage { Outcome }
import ../words { caption_of, guess_color, wind_color }
import ./compass_rose { direction_of, paint_wedge }
import ./pen { Pen }

const inner_rim = 296.0
const outer_rim = 346.0
const ink = "#08182a"

pub fn paint_explanation(pen: Pen, triangle: Triangle, outcome: Outcome) {
  pen.faded(triangle.darkness(), () => pen.wash(ink))
  pen.faded(triangle.darkness() * 2.0, () => paint_compass(pen, outcome.guess))
  pen.faded(triangle.closing(), () => paint_answer(pen, outcome))
  paint_arrows(pen, triangle)
  paint_names(pen, triangle)
}

fn paint_compass(pen: Pen, guess: Point) {
  for point in Point.all { paint_point(pen, point, "rgb(30 62 92 / 0.8)", "#b9cddd") }
  paint_wedge(pen, Vector {}, guess, 0.0, inner_rim, "rgb(255 210 63 / 0.14)")
  paint_point(pen, guess, guess_color, ink)
}

fn paint_point(pen: Pen, point: Point, color: Str, text_color: Str) {
  paint_wedge(pen, Vector {}, point, inner_rim, outer_rim, color)

  // The labels follow the rim, and those in the lower half are turned over to be read.
  at = direction_of(point) * ((inner_rim + outer_rim) / 2.0)
  tilt = if at.y > 1.0 { point.opposite() } else { point }
  pen.placed(at, tilt.bearing().to_radians(), () => {
    pen.write(point.label, Vector {}, pen.text_size() * 1.2, text_color)
  })
}

// An arc runs the short way round from the answer to the call.
fn paint_answer(pen: Pen, outcome: Outcome) {
  turn = turn_between(outcome.answer, outcome.guess)
  if turn == 0 { return }

  paint_point(pen, outcome.answer, wind_color, ink)
  from = angle_of(outcome.answer.bearing())
  to = from + (F64(turn) * degrees_per_point).to_radians()
  radius = inner_rim - 13.0
  pen.context.begin_path()
  pen.context.arc(0, 0, radius, from, to, counterclockwise: turn < 0)
  pen.stroke(guess_color, 2.5)
  for steps in min(turn, 0)..=max(turn, 0) {
    pen.disc(direction_of(outcome.answer.turned(steps)) * radius, 4.5, guess_color)
  }
}

fn paint_arrows(pen: Pen, triangle: Triangle) {
  pen.faded(triangle.closing(), () => {
    pen.polygon([Vector {}, triangle.elbow(), triangle.wind().head], "rgb(255 255 255 / 0.1)")
  })

  if triangle.route.shortcut() is some(clue) {
    pen.context.set_line_dash([1.0, 10.0])
    pen.faded(triangle.flight(1), () => {
      pen.line([Vector {}, triangle.elbow()], caption_of(clue).color, 5.0)
    })

    pen.context.set_line_dash(List<F64>())
  }

  for i, leg in triangle.route.legs() {
    pen.arrow(triangle.leg(i), caption_of(leg.clue).color, 6.0 - 2.5 * triangle.retirement(i))
  }

  pen.arrow(triangle.wind(), wind_color, 9.0)
}

data Name { text: Text, color: Literal, arrow: Streak, opacity: F64 }

// Every arrow has a name, which fades in as the arrow arrives, and then stays.
fn names_of(triangle: Triangle) -> List<Name> {
  var names = List<Name>()
  for i, leg in triangle.route.legs() {
    color = caption_of(leg.clue).color
    names.push(Name {
      text: words.name_of(leg),
      color,
      arrow: triangle.leg(i),
      opacity: triangle.flight(i),
    })
  }

  if triangle.route.shortcut() is some(clue) {
    names.push(Name {
      text: if clue == :foam { "Current" } else { "Course" },
      color: caption_of(clue).color,
      arrow: Streak { tail: Vector {}, head: triangle.elbow() },
      opacity: triangle.retirement(0),
    })
  }

  names + [
    Name { text: "Wind", color: wind_color, arrow: triangle.wind(), opacity: triangle.closing() },
  ]
}

// The names are laid out for the finished picture, so that none jumps as its arrow moves.
fn paint_names(pen: Pen, triangle: Triangle) {
  labels = names_of(triangle.finished())
    .map(name => Label { arrow: name.arrow, half: pen.half_tag(name.text) })
  places = places_for(labels, pen.corner, inner_rim)
  names = names_of(triangle)
  shifts = List.filled_by(names.size, i => names[i].arrow.middle() - labels[i].arrow.middle())

  // Among five arrows, a name may have to stand on the far side of another, so each gets a leader.
  // Among fewer, only a name that has strayed does.
  pen.faded(0.6 * triangle.closing(), () => {
    for i, name in names {
      if triangle.route.shortcut() is none and not labels[i].has_strayed(places[i], labels) {
        continue
      }

      leader = labels[i].leader(places[i])
      pen.line([leader.tail + shifts[i], leader.head + shifts[i]], name.color, pen.pixel)
    }
  })

  for i, name in names {
    pen.faded(name.opacity, () => pen.tag(name.text, places[i] + shifts[i], name.color))
  }
}
