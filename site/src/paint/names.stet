// Measures and places the names of an explanation's or a chain's arrows.
import ../labels { Label, places_for }
import ../vector { Streak, Vector }
import ./pen { Pen }

// A name is placed by where its `arrow` comes to rest, so that it never jumps. Until then it
// follows the arrow, which is `shift` away, and fades in.
pub data Name {
  text: Text,
  color: Literal,
  arrow: Streak,
  shift: Vector = Vector {},
  opacity: F64 = 1.0,
}

// The `leader` is a line to its arrow. It has strayed if it stands nearer to another.
pub data PlacedName { name: Name, middle: Vector, half: Vector, leader: Streak, has_strayed: Bool }

// The names keep within `rim` of the canvas's middle if they can.
pub fn place_names(pen: Pen, names: [Name], rim: F64) -> List<PlacedName> {
  labels = names.map(name => Label { arrow: name.arrow, half: pen.half_tag(name.text) })
  places = places_for(labels, pen.corner, rim)
  List.filled_by(names.size, i => {
    (name, label, place) = (names[i], labels[i], places[i])
    leader = label.leader(place)
    PlacedName {
      name,
      middle: place + name.shift,
      half: label.half,
      leader: Streak { tail: leader.tail + name.shift, head: leader.head + name.shift },
      has_strayed: label.has_strayed(place, labels),
    }
  })
}

pub fn PlacedName.paint_leader(self, pen: Pen, color: Str, width: F64) {
  pen.line([@leader.tail, @leader.head], color, width)
}
