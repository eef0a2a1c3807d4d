import ./clues { Clues }
import ./crossing { Crossing }
import ./helpers { every_chain }
import ./numbering { PuzzleNumber }
import ./scene { Scene }

test "every chain lies head to tail, to the bay's scale, and wholly on the canvas" (
  number: PuzzleNumber,
) {
  scene = Scene(Crossing.at_pond(number, Clues.all()), 0.0)
  for laid in every_chain() {
    arrows = arrows_of(laid, scene.conditions)
    expect arrows.size == laid.legs.size
    for i, leg in laid.legs {
      shown = scene.streak(leg.clue).span() * if leg.is_reversed { -1.0 } else { 1.0 }
      expect (arrows[i].span() - shown).length() < 0.001
      expect i == 0 or arrows[i].tail == arrows[i - 1].head
      for end in [arrows[i].tail, arrows[i].head] { expect max(end.x.abs(), end.y.abs()) < 340.0 }
    }
  }
}
