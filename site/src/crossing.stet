// The seven crossings of a voyage, and the puzzle that each one sets.
import random
import ./clues { Clue, Clues, Conditions }
import ./compass { Point, point_of }
import ./weather

pub table Passage | title: Str {
  breakfast       | "Breakfast Bay"
  chimney         | "Cold Chimney"
  oil             | "Bath Oil Reach"
  gull            | "Gull Narrows"
  deeps           | "The Deeps"
  clear           | "Clearwater Race"
  night           | "The Long Way Home"
}

// The clues that a passage tries to take away, beginning with the easiest to read. The night tries
// for all of them, and is refused the last three.
fn Passage.threats(self) -> List<Clue> {
  match self {
    :breakfast => []
    :chimney => [:smoke]
    :oil => [:smoke, :ripples]
    :gull => [:smoke, :flag]
    :deeps => [:smoke, :flag, :track]
    :clear => [:smoke, :flag, :foam]
    :night => [:smoke, :track, :ripples, :flag, :foam, :spray]
  }
}

pub data Crossing { passage: Passage, conditions: Conditions, clues: Clues }

// The same seed always gives the same crossings, and no two of them have the same answer.
pub fn Crossing.new(seed: Int, passage: Passage) -> Crossing {
  var shuffler = random.new(seed)
  answer = shuffler.sample(Point.all, Passage.all.size)[Int(passage)]
  var rng = random.stream(seed, Int(passage) + 1)

  var clues = Clues.all()
  for clue in passage.threats() { _ = clues.remove(clue) }

  Crossing { passage, conditions: weather.conditions_for(answer, edit rng), clues }
}

// The point that the true wind blows toward.
pub fn Crossing.answer(self) -> Point {
  point_of(@conditions.wind) else panic("the weather is never calm")
}
