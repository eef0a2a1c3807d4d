// The chain of clues that the player has laid over the bay.
import ../chain { Chain }
import ../clues { Conditions }
import ../labels { Label, places_for }
import ../laying { arrows_of }
import ../scene { reach }
import ../words { caption_of, name_of }
import ./pen { Pen }

const ink = "#08182a"

// The arrows have dark edges, and their names are dark on light, to tell them from the bay's own.
pub fn paint_chain(pen: Pen, chain: Chain, day: Conditions) {
  if chain.legs.is_empty() { return }

  arrows = arrows_of(chain, day)
  labels = List.filled_by(arrows.size, i => Label {
    arrow: arrows[i],
    half: pen.half_tag(name_of(chain.legs[i])),
  })

  // A name may have to stand nearer to another arrow than to its own, so each has a leader.
  places = places_for(labels, pen.corner, reach)
  leaders = List.filled_by(arrows.size, i => labels[i].leader(places[i]))
  for i, arrow in arrows {
    pen.line([arrow.tail, arrow.head - arrow.span().unit() * 24.0], ink, 13.0)
    pen.line([leaders[i].tail, leaders[i].head], ink, 3.5 * pen.pixel)
  }

  for i, leg in chain.legs { pen.arrow(arrows[i], caption_of(leg.clue).color, 7.0) }
  for i, leg in chain.legs {
    pen.line([leaders[i].tail, leaders[i].head], caption_of(leg.clue).color, 1.5 * pen.pixel)
  }

  if arrows.first() is some(first) {
    pen.disc(first.tail, 9.0, ink)
    pen.disc(first.tail, 6.0, "white")
  }

  for i, place in places {
    (leg, half) = (chain.legs[i], labels[i].half)
    pen.slab(place, half.x * 2.0, half.y * 2.0, half.y, caption_of(leg.clue).color)
    pen.write(name_of(leg), place, pen.text_size(), ink)
  }
}
