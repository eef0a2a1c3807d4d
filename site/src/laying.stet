// Where a chain's arrows lie in the bay.
import ./chain { Chain }
import ./clues { Conditions, corners_of }
import ./scene { reach, span_of }
import ./vector { Streak, Vector }

// This leaves room for an arrowhead's barbs.
const margin = 24.0

// The chain starts from the middle, as an arrow that's made with the keys does, and slides only as
// far as it must to stay on the canvas. Three clues of 14 knots are shorter than that is wide.
pub fn arrows_of(chain: Chain, day: Conditions) -> List<Streak> {
  corners = corners_of(chain.legs, day).map(corner => span_of(corner))
  room = Vector { x: reach - margin, y: reach - margin }
  var start = Vector {}
  for corner in corners { start = (start + corner).within(room) - corner }

  List.filled_by(chain.legs.size, i => Streak {
    tail: start + corners[i],
    head: start + corners[i + 1],
  })
}
