// The seven crossings of a voyage, and the puzzle that each one sets.
import random
import ./clues { Clue, Clues, Conditions, easiest_first }
import ./compass { Point, point_of, points_apart }
import ./kite { Sway }
import ./scene { has_room }
import ./weather

pub table Passage | title: Str {
  breakfast       | "Breakfast Bay"
  chimney         | "Cold Chimney"
  oil             | "Bath Oil Reach"
  gull            | "Gull Narrows"
  deeps           | "The Deeps"
  clear           | "Clearwater Race"
  night           | "The Long Way Home"
}

// The clues that a passage tries to take away, beginning with the easiest to read. The night tries
// for all of them, and is refused the last three.
fn Passage.threats(self) -> List<Clue> {
  match self {
    :breakfast => []
    :chimney => [:smoke]
    :oil => [:smoke, :ripples]
    :gull => [:smoke, :flag]
    :deeps => [:smoke, :flag, :track]
    :clear => [:smoke, :flag, :foam]
    :night => easiest_first
  }
}

// Where a puzzle is set.
pub type Place = passage(Passage) | pond

pub type Crossing {
  pub readonly place: Place,
  pub readonly conditions: Conditions,
  pub readonly clues: Clues,
  pub readonly has_fog: Bool = false,
}
  // Every clue points somewhere, and none but the smoke points within one point of the wind.
  claim point_of(@conditions.wind) is some(wind) and every clue: Clue {
    point_of(@conditions.reading(clue)) is some(point)
      and (clue == :smoke or points_apart(point, wind) >= 2)
  }
  // The kite never flies into the wind that the tub feels, or pulls against the bow.
  claim every sway: Sway { kite.is_towing(@conditions, sway) }
  // No crossing escapes the check that its clues fit the bay.
  claim has_room(@conditions)

// The same seed always gives the same crossings, and no two of them have the same answer.
pub fn Crossing.new(seed: Int, passage: Passage) -> Crossing {
  claim result.place == :passage(passage)

  var shuffler = random.new(seed)
  answer = shuffler.sample(Point.all, Passage.all.size)[Int(passage)]
  var rng = random.stream(seed, Int(passage) + 1)

  var clues = Clues.all()
  for clue in passage.threats() { _ = clues.remove(clue) }

  Crossing { place: :passage(passage), conditions: weather.conditions_for(answer, edit rng), clues }
}

// A round at the Practice Pond. Its random numbers come from a stream that the voyage of the same
// number doesn't use.
pub fn Crossing.at_pond(number: Int, clues: Clues, has_fog: Bool = false) -> Crossing {
  claim result.place == :pond and result.clues == clues and result.has_fog == has_fog

  var rng = random.stream(number, Passage.all.size + 1)
  answer = Point.all[rng.below(Point.all.size)]
  conditions = weather.conditions_for(answer, edit rng)
  Crossing { place: :pond, conditions, clues, has_fog }
}

// The same weather, with other clues in sight.
pub fn Crossing.showing(self, clues: Clues) -> Crossing { Crossing { ..self, clues } }

// The point that the true wind blows toward.
pub fn Crossing.answer(self) -> Point {
  claim result == point_of(@conditions.wind)

  point_of(@conditions.wind) else panic("the weather is never calm")
}
