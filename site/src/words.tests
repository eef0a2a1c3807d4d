// Adds up the clues from their words alone, as someone who can't see the picture has to.
import ./compass { Point }

// The velocity that a phrase such as "7 knots toward east" gives, a hundred times over so that
// rounding adds no error of its own. A bearing in brackets is more exact than the point's name.
fn heard(phrase: Str) -> Arrow {
  parts = phrase.words().list()
  knots = parts[0].to_float() else panic("there's no speed")
  point = Point.all.first_where(named => named.title == parts[3]) else panic("there's no point")
  bearing = parts.get(4)?.strip_prefix("(")?.strip_suffix("°)")?.to_float() else point.bearing()
  Arrow.toward(bearing, knots * 100.0)
}

fn heard_in(description: Str, clue: Clue) -> Arrow {
  rest = description.cut_text("{caption_of(clue).name}: ").1 else panic("it isn't described")
  heard("{rest} ".cut_text(". ").0)
}

test "on voyage 1's second crossing, the track and the flag as described add up to the wind" {
  crossing = Crossing(1, :chimney)
  description = describe(crossing)
  sum = heard_in(description, :track).plus(heard_in(description, :flag))
  expect point_of(sum) == crossing.answer()
}
