// The chain of clues that the player has laid over the bay.
import ../chain { Chain }
import ../clues { Conditions }
import ../laying { arrows_of }
import ../scene { reach }
import ../words { caption_of, name_of }
import ./names { Name, place_names }
import ./pen { Pen, ink }

// The arrows have dark edges, and their names are dark on light, to tell them from the bay's own. A
// name may have to stand nearer to another arrow than to its own, so each has a leader.
pub fn paint_chain(pen: Pen, chain: Chain, day: Conditions) {
  if chain.legs.is_empty() { return }

  laid = place_names(pen, names_of(chain, day), reach)
  for placed in laid {
    arrow = placed.name.arrow
    pen.line([arrow.tail, arrow.head - arrow.span().unit() * 24.0], ink, 13.0)
    placed.paint_leader(pen, ink, 3.5 * pen.pixel)
  }

  for placed in laid { pen.arrow(placed.name.arrow, placed.name.color, 7.0) }
  for placed in laid { placed.paint_leader(pen, placed.name.color, 1.5 * pen.pixel) }

  first_tail = laid[0].name.arrow.tail
  pen.disc(first_tail, 9.0, ink)
  pen.disc(first_tail, 6.0, "white")

  for placed in laid {
    pen.lozenge(placed.name.text, placed.middle, placed.half, placed.name.color, ink)
  }
}

fn names_of(chain: Chain, day: Conditions) -> List<Name> {
  arrows = arrows_of(chain, day)
  List.filled_by(arrows.size, i => {
    leg = chain.legs[i]
    Name { text: name_of(leg), color: caption_of(leg.clue).color, arrow: arrows[i] }
  })
}
