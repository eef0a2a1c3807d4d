// Finds a place for each name of an explanation or a chain, beside its arrow and clear of the
// others.
import ./vector { Streak, Vector }

// A name that's wanted for an arrow. `half` is half of the name's width and height.
pub data Label { arrow: Streak, half: Vector }

// The room that's left between a name and its arrow.
const gap = 9.0

// The middle of each name. They stay on a canvas whose bottom right is `corner`, and within `rim`
// of its middle if they can.
pub fn places_for(labels: [Label], corner: Vector, rim: F64) -> List<Vector> {
  var places = labels.map(label => label.arrow.middle())

  // Each name in turn takes the best place that the others leave it, and then gets a second try.
  for _ in 0..2 {
    for i, label in labels {
      var choices = label.choices(corner)
      if choices.all(place => covers_a_name(labels, places, i, place)) {
        choices += label.rows(corner)
      }

      best = choices.min_by(place => trouble(labels, places, i, place, rim))
      places[i] = best else panic("a label has choices")
    }
  }

  places
}

// A line to the middle part of a name's arrow. It starts on the oval that fits inside the name's
// lozenge, so there's no gap at a rounded corner.
pub fn Label.leader(self, place: Vector) -> Streak {
  foot = @foot(place, 0.3, 0.7)
  way = foot - place
  Streak { tail: place + way / max((way.x / @half.x).hypot(way.y / @half.y), 1.0), head: foot }
}

// Whether the name is nearer to another's arrow than to its own. The smoke and the wind share one,
// apart from rounding.
pub fn Label.has_strayed(self, place: Vector, labels: [Label]) -> Bool {
  labels.any(other => other.distance_from(place) < @distance_from(place) - 0.001)
}

fn Label.distance_from(self, place: Vector) -> F64 { (place - @foot(place, 0.0, 1.0)).length() }

// The nearest spot on the arrow, between these shares of its length.
fn Label.foot(self, place: Vector, from: F64, to: F64) -> Vector {
  span = @arrow.span()
  share = (place - @arrow.tail).along(span) / span.along(span)
  @arrow.at(share.clamp(from, to))
}

// Places along both sides of the arrow, and farther off for when those are taken.
fn Label.choices(self, corner: Vector) -> List<Vector> {
  across = square_to(@arrow)
  var places = List<Vector>()
  for rows in [0.0, 1.0, 2.0, 3.5, 5.0, 7.0, 10.0] {
    for side in [across, across * -1.0] {
      offset = side * (@extent(side) + gap + rows * @half.y)
      for share in [0.5, 0.3, 0.7, 0.1, 0.9, -0.2, 1.2] {
        places.push((@arrow.tail.mixed(@arrow.head, share) + offset).within(corner - @half))
      }
    }
  }

  places
}

// As a last resort, seven places from the top of the canvas to the bottom. Another name can block
// only two of them, so each of a chain's three names finds room.
fn Label.rows(self, corner: Vector) -> List<Vector> {
  List.filled_by(7, row => {
    Vector { x: @arrow.middle().x, y: corner.y * F64(row - 3) / 3.5 }.within(corner - @half)
  })
}

fn covers_a_name(labels: [Label], places: [Vector], index: Int, place: Vector) -> Bool {
  for i, other in labels {
    if i != index and overlap(place - places[i], labels[index].half + other.half) > 0.0 {
      return true
    }
  }

  false
}

fn square_to(arrow: Streak) -> Vector { arrow.span().rightward() / arrow.span().length() }

// How far the name reaches from its middle in this direction.
fn Label.extent(self, direction: Vector) -> F64 {
  direction.x.abs() * @half.x + direction.y.abs() * @half.y
}

// How far the name would have to move to stop covering an arrow.
fn Label.depth_over(self, place: Vector, arrow: Streak) -> F64 {
  (offset, span) = (place - arrow.middle(), arrow.span())
  across = square_to(arrow)
  sideways = @extent(across) - offset.along(across).abs()
  boxed = overlap(offset, @half + Vector { x: span.x.abs(), y: span.y.abs() } / 2.0)
  max(min(sideways, boxed) + gap, 0.0)
}

// How deep two boxes overlap, given the sum of their halves. It's negative if they're apart.
fn overlap(offset: Vector, halves: Vector) -> F64 {
  min(halves.x - offset.x.abs(), halves.y - offset.y.abs())
}

// How bad a place is. Covering a name is far the worst, then an arrow, and then the compass. All
// else being equal, a name goes by the middle of its arrow, on the outside of the figure.
fn trouble(labels: [Label], places: [Vector], index: Int, place: Vector, rim: F64) -> Int {
  label = labels[index]
  farthest = Vector { x: place.x.abs(), y: place.y.abs() } + label.half
  var total =
    2.0 * max(farthest.length() - rim, 0.0) + 0.4 * (place - label.arrow.middle()).length()
  for i, other in labels {
    total += 100.0 * label.depth_over(place, other.arrow)
    if i == index { continue }
    total -= 0.05 * (place - other.arrow.middle()).length()
    depth = overlap(place - places[i], label.half + other.half)
    if depth > 0.0 { total += 100_000.0 + depth }
  }

  total.to_int_clamped()
}
